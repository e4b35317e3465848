#!/bin/sh
# A disc 400 mm across, filled by one fine spiral, has to open in viewers that are built on libxml2.
# That refuses a file with an attribute of more than 10,000,000 bytes.
set -eu

"$PROGRAM" draw - -o disc.svg 2> /dev/null <<'END'
curve disc x=01 y=02 at=2000,0 sweeps=150000000
01 0E 7F 82 83 000000
02 0E 7F 01 84 0007D0
03 0C 01 00 00 000001
04 0C 02 00 00 000001
END

test "$(wc -c < disc.svg)" -gt 20000000
longest=$(tr '\n"' ' \n' < disc.svg | wc -L)
echo "the longest attribute has $longest bytes"
test "$longest" -lt 10000000
