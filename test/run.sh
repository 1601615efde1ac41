#!/bin/sh
# Tests the output and exit codes of the built program, $PROGRAM. It runs in an empty folder.
set -eu

"$PROGRAM" --help | grep -q usage

echo '{}' > empty.json
code=0
"$PROGRAM" empty.json > out 2> err || code=$?
[ "$code" = 1 ]
[ ! -s out ]
grep -q hours err
