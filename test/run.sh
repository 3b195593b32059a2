#!/bin/sh
# Tests the output and exit codes of the built program, $PROGRAM. It runs in an empty folder.
set -eu
cp "$(dirname "$0")/../examples/kalpana.json" mission.json

"$PROGRAM" replay mission.json 3 > replay
grep -q 'touchdown$' replay

code=0
"$PROGRAM" replay missing.json 1 2> err || code=$?
test "$code" = 2
grep -q 'no such file or folder' err
