#!/bin/sh
# Runs the example decks through the built program, $PROGRAM.
set -eu

cp "$(dirname "$0")"/../examples/*.dda .

for name in circle clothoid cycloid link plate rosette spiral tab; do
  "$PROGRAM" draw $name.dda -o $name.svg 2>> reports
  test "$(tail -n 1 $name.svg)" = '</svg>'
  "$PROGRAM" show $name.dda > sketch 2> /dev/null
  test -s sketch
done

code=0
"$PROGRAM" draw runaway.dda -o runaway.svg 2>> reports || code=$?
test $code = 1
test ! -e runaway.svg

diff - reports <<'END'
circle.dda:3: rim: misses closing by 2.00 steps (x +2, y 0), after 5,183 pen steps
link.dda:16: left-hole: misses closing by 1.00 steps (x +1, y 0), after 1,671 pen steps
link.dda:20: right-hole: misses closing by 3.00 steps (x +3, y 0), after 1,395 pen steps
plate.dda:2: plate: closes exactly, after 4,702 pen steps
rosette.dda:2: rosette: closes exactly, after 16,286 pen steps
tab.dda:1: tab: closes exactly, after 151 pen steps
runaway.dda:2: spiral: integrator 01 overflowed on sweep 27130: Y reached -1024, but its 10-bit register holds up to ±1023
END
