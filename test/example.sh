#!/bin/sh
# Checks that README.md shows what the built program, $PROGRAM, prints for the example.
set -eu
top=$(dirname "$0")/..

"$PROGRAM" "$top/example" > report
sed -n '/^== Hill round ==$/,/^  City 1.0: /p' report > printed
sed -n '/^== Hill round ==$/,/^  City 1.0: /p' "$top/README.md" > shown
test -s shown
diff shown printed

# The log's command runs as it's shown too.
grep -qxF '    tmp/main example --log "SUV 2.0" --on "Hill round"' "$top/README.md"
"$PROGRAM" "$top/example" --log "SUV 2.0" --on "Hill round" > log
test -s log
