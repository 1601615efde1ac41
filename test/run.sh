#!/bin/sh
# Tests the output and exit codes of the built program, $PROGRAM. It runs in an empty folder.
set -eu
station="$(dirname "$0")/../examples/station.json"

"$PROGRAM" --help | grep -q usage

# The README's station is the small example, and gives just the report that it shows.
top="$(dirname "$0")/.."
readme_block() { awk -v start="\`\`\`$1" '/^```/ { inside = $0 == start; next } inside' "$top/README.md"; }
readme_block json | cmp - "$top/examples/small.json"
"$PROGRAM" "$top/examples/small.json" > small
readme_block text | cmp - small

# In the example, the survivors cover for Brolga, and all the damage is found.
"$PROGRAM" "$station" > first
grep -q 'gives up on Brolga' first
grep '^day' first | tail -n 1 | grep -Eq '^day . ..:..  [ABD]{48} '
[ "$(grep -c 'not found' first)" = 0 ]

# A seed repeats a run exactly, and another seed gives another run.
"$PROGRAM" "$station" --seed 1 | cmp - first
"$PROGRAM" "$station" --seed 2 > second
if cmp -s first second; then exit 1; fi

# The reports are pinned, so that they don't change by accident.
[ "$(cksum < first)" = '4015776438 4350' ]
[ "$(cksum < second)" = '547548114 4350' ]

# In the example with stops, that all still happens, but nothing is found or missed in the dark or
# during the muster, which ends at 16:00 on day 2.
"$PROGRAM" "$(dirname "$0")/../examples/muster.json" > muster
grep -q 'longest unchecked  in flying time' muster
grep '^day' muster | tail -n 1 | grep -Eq '^day . ..:..  [ABD]{48} '
grep -Eo 'day . ..:..  (Kestrel|Galah|Brolga|Wedgie) ' muster > times
[ "$(wc -l < times)" -eq 4 ]
grep -E "gives up on|doesn't hear" muster >> times
if grep -E '^day (. (0[0-5]|1[89]|2.)|2 (0.|1[0-5])):' times; then exit 1; fi
[ "$(cksum < muster)" = '4141831347 4599' ]

echo '{}' > empty.json
code=0
"$PROGRAM" empty.json > out 2> err || code=$?
[ "$code" = 1 ]
[ ! -s out ]
grep -q hours err
