#!/bin/sh
# Runs test/week.sh and test/recording.sh on the longest files that are allowed. It takes about
# 15 minutes and about 4 GB.
# Start it in an empty folder, with the built program's path in PROGRAM.
set -eu
DAYS=366 sh "$(dirname "$0")/../test/week.sh"
DAYS=366 sh "$(dirname "$0")/../test/recording.sh"
