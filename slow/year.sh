#!/bin/sh
# Runs test/week.sh on the longest trace that's allowed. It takes a few minutes and about 4 GB.
# Start it in an empty folder, with the built program's path in PROGRAM.
set -eu
DAYS=366 sh "$(dirname "$0")/../test/week.sh"
