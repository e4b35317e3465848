#!/bin/sh
# Runs all 126 integrators for a whole turn, forward and then with their words in reverse order.
set -eu

# Prints 63 circles, each with a larger radius than the one before.
words() {
  for pair in $(seq 1 63); do
    x=$((2 * pair - 1))
    y=$((2 * pair))
    printf '%02X 12 7F %02X 00 000000\n' $x $((y + 128))
    printf '%02X 12 7F %02X 00 %06X\n' $y $x $((100000 + 2000 * pair))
  done
}

card='curve largest x=7D y=7E sweeps=1647099 closed'
{ echo "$card"; words; } | "$PROGRAM" draw - > forward.svg 2> forward.log
{ echo "$card"; words | sort -r; } | "$PROGRAM" draw - > backward.svg 2> backward.log
cmp forward.svg backward.svg
cmp forward.log backward.log

# The radius grows by π × 226,000 / 2^18 steps in a turn, which is 2.7.
cat forward.log
grep -q '^-:1: largest: misses closing by 3.00 steps (x +3, y 0)' forward.log
