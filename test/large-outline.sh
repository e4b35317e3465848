#!/bin/sh
# The largest pieces close exactly, and the deck that `wire` prints takes the same pen steps.
set -eu

cat > large.dda <<'END'
outline camber closed
arc to=280000,-40000 around=0,-1000000 cw
line to=-720000,-3
line to=0,0

# A full turn of the largest circle, most of which is beyond the range of a card's `at`.
outline rim at=2146883647,2146683647 closed
arc to=2147483647,2146483650 around=2147483647,2147483647 cw
arc to=2146883647,2146683647 around=2147483647,2147483647 cw

outline spoke closed
line to=1000000,-999999
line to=0,0
END

"$PROGRAM" draw large.dda -o direct.svg 2> reports
sed 's/, after .*//' reports > closings
diff - closings <<'END'
large.dda:1: camber: closes exactly
large.dda:7: rim: closes exactly
large.dda:11: spoke: closes exactly
END

"$PROGRAM" wire large.dda > wired.dda
"$PROGRAM" draw wired.dda -o wired.svg 2> /dev/null

# Prints each place where the pen sets off in a new direction, however the paths are divided.
corners() {
  tr ' ' '\n' < "$1" | awk -F , '
    /^d="M/ { x = substr($1, 5) + 0; y = $2 + 0 }
    /^-?[0-9]+,/ {
      dx = $1 + 0; dy = $2 + 0
      heading = 3 * ((dx > 0) - (dx < 0)) + (dy > 0) - (dy < 0)
      if (heading != before) printf "%.0f %.0f %d\n", x, y, heading
      before = heading; x += dx; y += dy
    }'
}

direct=$(corners direct.svg | cksum)
test "${direct#* }" -gt 1000000
test "$direct" = "$(corners wired.svg | cksum)"
