#!/bin/sh
# A wheel and two rolls drive the motors for a long run. No pulse may be lost, and swapping the
# sources may change nothing.
set -eu

draw() {
  "$PROGRAM" draw - <<END
curve loops x=$1 y=$2 sweeps=6588397 closed
01 14 7F 02 00 0C3500
02 14 7F 81 00 000000
03 01 7F 00 00 000001
END
}

draw 7F+81 03+82 > given.svg 2> given.log
draw 81+7F 82+03 > swapped.svg 2> swapped.log
cmp given.svg swapped.svg
cmp given.log swapped.log

# The wheel makes one turn, and its radius grows by π × 800,000 / 2^20 steps, which is 2.4. The rest
# is the rolls: a step in x for every sweep, and in y for every other one.
cat given.log
grep -q '(x +6588397, y +3294197)' given.log
