# dda

An emulator for a digital differential analyzer: a drafting computer that draws arcs and spirals without ever multiplying. It decodes a deck of instruction words, runs the integrators that they describe, and turns two pulse streams into pen steps. It warns of poor scaling, and measures how far closed curves miss closing.

## Running it
Build it with `stet build -o tmp/dda`. Then:

    tmp/dda draw examples/link.dda -o tmp/link.svg   # the drawing, at full size
    tmp/dda show examples/rosette.dda                # a sketch of it in the terminal
    tmp/dda list examples/spiral.dda                 # what the words mean
    tmp/dda draw examples/runaway.dda                # an overflow

A deck named `-` is read from standard input, and without `-o` the SVG goes to standard output. Warnings and measurements go to standard error:

    $ tmp/dda draw examples/circle.dda > tmp/circle.svg
    examples/circle.dda:3: rim: misses closing by 2.00 steps (x +2, y 0), after 5,183 pen steps

It exits with 0 if it drew, even with warnings, 1 after an overflow, 2 for a bad deck or command line, and 3 if the output couldn't be written.

## The machine
An integrator has two registers, Y and R, of a length n. Y holds up to ±(2ⁿ − 1). R holds 0 to 2ⁿ − 1, and starts half full. In each *sweep*, every integrator:

1. adds the pulses of its two dy sources to Y. If Y no longer fits, the run stops.
2. adds Y to R if its dx source pulsed +1, or subtracts it if that pulsed −1.
3. emits +1 if R carried, or −1 if it borrowed.

So its pulses are Y/2ⁿ times dx. Other integrators hear them on the next sweep. At the end of each sweep, the pen moves 0.1 mm for each pulse of its x and y sources, with y upward.

## Decks
A deck is one or more curves, each of which is a card and then its words, in any order. `#` begins a comment. This is a circle of radius 800:

    curve rim x=01 y=02 at=800,0 sweeps=6434 closed
    01 0A 7F 82 00 000000
    02 0A 7F 01 00 000320

The card has the curve's name, the pen's two sources, where the pen goes down (0,0 by default) and how many sweeps to run, in decimal. `closed` asks for the miss to be measured. Each curve has its own integrators.

A word is 64 bits in hexadecimal, `NN LL XX AA BB YYYYYY`, and the spaces are optional.

| Field | Meaning |
|-|-|
| NN | The integrator's number, from 01 to 7E |
| LL | Its length n, from 01 to 17 (23 bits) |
| XX | Its dx source |
| AA, BB | Its dy sources |
| YYYYYY | Y's starting magnitude, plus 800000 if it's negative |

A source is an integrator's number, 00 for none, or 7F for the clock, which pulses +1 in every sweep. Add 80 to reverse its sign.

## Scaling
| Warning | When | What to try |
|-|-|-|
| nearly overflowed | Y's peak was at least 31/32 of 2ⁿ | A longer register, or a smaller curve |
| never used its top bits | Y left its top three or more bits unused | A shorter register, which takes fewer sweeps, or a larger curve |
| never emitted a pulse | All that it integrated stayed in R | A shorter register, or a look at its dx |

A Y with no dy source is a constant ratio, and gets only the last. A little spare length is worth having: because pulses arrive a sweep late, a circle's radius r grows by about πr/2ⁿ steps in each turn.

## What's proved
- Each integrator's pulses and remainder account exactly for everything that was added to it.
- In a sweep, each integrator's Y, and what's added to its R, depend only on its own Y and the pulses of the sweep before.
- A curve's instructions load as the very same machine in any order.
- A sweep stops exactly when some Y would outgrow its register, and it names an integrator whose Y would.
- When an integrator drives the pen, the pen's net travel is exactly that integrator's net pulses.
- A word is accepted exactly when its fields are in range, and decodes to what they say. A curve's words are accepted together exactly when their numbers differ, and they only name integrators that are among them.
- Decoding a word, wiring a network and sweeping it can't panic.

## What's only tested
- Whole runs are compared step by step with a plain machine that keeps no remainders, on generated networks in shuffled orders. That covers the first sweep, the number of sweeps, the pen's path and which of several overflows is named.
- Reading a deck's text, the warnings, the measured miss, the SVG, the sketch, the listing and the exit codes.

Sums of pen positions are checked for overflow at run time.

## Speed and size
A sweep takes about 3 ns for each integrator, and the longest example runs in 0.02 s. A drawing is held in memory until it's finished, at two bytes for each pen step. The longest run that a card allows takes 35 s with two integrators, and 8 GB if the pen moves in every sweep.
