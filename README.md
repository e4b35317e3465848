# dda

dda emulates a drafting computer that draws lines, arcs and spirals without ever multiplying. That computer is a digital differential analyzer, whose *integrators* add up numbers and send each other a pulse when a sum carries. Two streams of those pulses move a plotter's pen, in steps of 0.1 mm.

You describe a drawing in a text file, which is called a *deck*, and dda writes it as an SVG. A deck can give a shape by its dimensions, or wire the integrators by hand. dda warns you if their registers are poorly scaled, and measures how far a shape misses closing.

## A first drawing
Build the program with `stet build -o tmp/dda`. This deck is a tab with one round end:

    $ cat examples/tab.dda
    outline tab closed
    line to=40,0
    arc to=40,24 around=40,12 ccw
    line to=0,24
    line to=0,0

`draw` writes it as an SVG, at full size. Since the deck says `closed`, it also reports the *miss*, which is how far the pen ended from where it began:

    $ tmp/dda draw examples/tab.dda -o tmp/tab.svg
    examples/tab.dda:1: tab: closes exactly, after 151 pen steps

Open tmp/tab.svg in a browser, or have `show` sketch the drawing in the terminal:

    $ tmp/dda show examples/tab.dda
    examples/tab.dda:1: tab: closes exactly, after 151 pen steps
    ⡏⠉⠉⠉⠉⠉⠉⠉⠉⠉⠉⠉⠉⠉⠉⠉⠉⠉⠉⠉⠉⠉⠓⢦⣀
    ⡇                       ⠘⢦
    ⡇                        ⠈⡇
    ⡇                         ⡇
    ⡇                       ⢀⡼⠁
    ⡇                     ⣀⡴⠚
    ⠉⠉⠉⠉⠉⠉⠉⠉⠉⠉⠉⠉⠉⠉⠉⠉⠉⠉⠉⠉⠉⠉

There are more decks in examples/. Try plate.dda for a larger outline, spiral.dda and rosette.dda for curves that are wired by hand, and runaway.dda for one that overflows.

## Outlines
A deck is one or more outlines and curves, in any mixture, and `#` begins a comment. Each of them starts with a line that's called its *card*, and is drawn as one stroke.

An outline is the easiest way to draw, since the program wires the integrators for you. It's a card and then its *pieces*, which are lines and arcs. This is a plate with round ends:

    outline plate at=-400,400 closed
    line to=400,400
    arc to=400,-400 around=400,0 cw
    line to=-400,-400
    arc to=-400,400 around=-400,0 cw

The card has a name, and `at` says where the pen goes down, which is 0,0 by default. `closed` asks for the miss to be measured, so it can't be a card's name. It adds no closing line.

The first piece starts at `at`, and each of the others starts where the last one ended. `to` and the centre, `around`, are places on the paper, counted in steps. Settings come in any order. Every piece ends exactly on its `to`.

- **A line** has some length, and goes up to 1,000,000 steps in x and in y. The pen stays within 1 step of it. Level, upright and 45° lines are exactly straight.
- **An arc** goes `cw` or `ccw`, with y upward. If its end is in the same direction from the centre as its start, it's a full turn. It starts within 1,000,000 steps of the centre, and neither end is on it. The ends' distances from the centre may differ by up to 3 steps, and the pen stays within 2 steps of the band between them.

## The machine
An integrator has two registers, Y and R, of a length n. Y holds up to ±(2ⁿ − 1). R holds 0 to 2ⁿ − 1, and starts half full. In each *sweep*, every integrator:

1. adds the pulses of its two dy sources to Y. If Y no longer fits, the run stops.
2. adds Y to R if its dx source pulsed +1, or subtracts it if that pulsed −1.
3. emits +1 if R carried, or −1 if it borrowed.

So its pulses are Y/2ⁿ times dx. Other integrators hear them on the next sweep. At the end of each sweep, the pen moves 0.1 mm for each pulse of its x and y motors' sources, with y upward. A motor has one source or two. A +1 and a −1 in the same sweep cancel, and that motor stands still. Two like pulses are two steps, so none is lost.

## Curves
A curve wires the machine by hand. It's a card and then one instruction word for each of its integrators, in any order. This is a circle of radius 800:

    curve rim x=01 y=02 at=800,0 sweeps=6434 closed
    01 0A 7F 82 00 000000
    02 0A 7F 01 00 000320

The card has the curve's name, the sources of the pen's two motors, and how many sweeps to run, in decimal. `at` and `closed` are as for an outline. Each curve has its own integrators.

A word is 64 bits in hexadecimal, `NN LL XX AA BB YYYYYY`, and the spaces are optional.

| Field | Meaning |
|-|-|
| NN | The integrator's number, from 01 to 7E |
| LL | Its length n, from 01 to 17 (23 bits) |
| XX | Its dx source |
| AA, BB | Its dy sources |
| YYYYYY | Y's starting magnitude, plus 800000 if it's negative |

A source is an integrator's number, 00 for none, or 7F for the clock, which pulses +1 in every sweep. Add 80 to reverse its sign.

Either motor, or both, may follow two sources, joined by `+` with no spaces. Their order makes no difference to the drawing. This is one arch of a cycloid, whose x is a steady roll, 03, less a turning wheel, 01:

    curve arch x=03+81 y=82 sweeps=6434
    01 0A 7F 02 00 0000C8
    02 0A 7F 81 00 000000
    03 0A 7F 00 00 0000C8

`dda list` shows that as `pen x +03 -01, y -02`, and `dda wire` prints both sources in the card's order, even if one is none. examples/cycloid.dda has three arches.

## Scaling
After a curve has run, dda warns of each integrator whose register didn't suit its values.

| Warning | When | What to try |
|-|-|-|
| nearly overflowed | Y's peak was at least 31/32 of 2ⁿ | A longer register, or a smaller curve |
| never used its top bits | Y left its top three or more bits unused | A shorter register, which takes fewer sweeps, or a larger curve |
| never emitted a pulse | All that it integrated stayed in R | A shorter register, or a look at its dx |

A Y with no dy source is a constant ratio, and gets only the last. A little spare length is worth having: because pulses arrive a sweep late, a circle's radius r grows by about πr/2ⁿ steps in each turn.

## Commands
| Command | What it does |
|-|-|
| `dda draw DECK -o FILE` | It runs the deck and writes the drawing as an SVG. Without `-o`, that goes to standard output. |
| `dda show DECK` | It runs the deck and sketches the drawing in the terminal. |
| `dda list DECK` | It says what the deck's words mean. |
| `dda wire DECK` | It prints the deck with its outlines turned into curves and words. |

A deck named `-` is read from standard input. Warnings and measurements go to standard error:

    $ tmp/dda draw examples/circle.dda > tmp/circle.svg
    examples/circle.dda:3: rim: misses closing by 2.00 steps (x +2, y 0), after 5,183 pen steps

dda exits with 0 if it did its job, even with warnings, and with 1 after an overflow. It exits with 2 for a bad deck or command line, or if the drawing would replace a deck, and with 3 if the output couldn't be written. Running out of memory is 102, and a closed pipe, as with `| head`, is 141.

### What `-o` won't replace
`-o` never replaces an ordinary file that `dda list` would accept as a deck, whatever it's called, even through a link. That includes a deck that would overflow. **A deck with a mistake in it isn't protected,** and is replaced like any other file. Nor is one that you lack permission to read, or that the shell's `>` empties.

### What `wire` prints, and what it drops
`dda wire` prints a deck of only curves and words that takes the pen along the same path, to study or adjust by hand, and `dda list` describes that deck. Neither runs a hand-wired curve. Each piece becomes one or more curves, which are named for the outline and the piece's number:

    $ tmp/dda wire examples/plate.dda | head -n 4
    curve plate-1 x=7F y=00 at=-400,400 sweeps=800
    curve plate-2 x=01 y=82 at=400,400 sweeps=12863
    01 0C 7F 82 00 000190
    02 0C 7F 01 00 000000

An outline's `closed` is dropped, so drawing the printed deck doesn't measure that outline's miss. Each printed curve has its own `at`, and doesn't follow on from the one before. If you adjust one by hand, you must check that they still meet.

A line is the clock, with one integrator unless it's level, upright or at 45°. An arc is a circle of two integrators, and then a line of a few steps if the circle doesn't land on `to`.

Pieces get no scaling warnings. A printed deck's circles do get "never used its top bits", since their registers are long on purpose, to keep them round.

## What's proved
A proof covers every input, where a test tries only some. The proofs here begin once a deck's text has been read into words, settings and dimensions. They compare a run with src/equations.stet, which restates "The machine" as equations. They leave out the SVG, the sketch and most of the messages' wording.

These hold for every curve that a deck can hold, and any number of sweeps:

- **The run.** It makes just the card's number of sweeps, from fresh registers and with no integrator's pulse waiting. Each pulse takes effect on the next sweep.
- **The accounts.** Each integrator's pulses and remainder account exactly for everything that was added to it.
- **Overflow.** The run stops exactly when some Y outgrows its register. It gives the first such sweep, the lowest-numbered integrator that overflowed in it, and the value that its Y reached.
- **The pen.** Its steps are the pulses of its motors' sources, sweep by sweep and in order, whether those are integrators, the clock or none. A motor's opposite pulses in one sweep cancel, and its like ones are two steps.
- **The miss.** Its x and y are the net pulses of each motor's sources, added together. The message has those numbers, and says "closes exactly" when both are 0, and never otherwise.
- **The warnings.** An integrator's peak is the largest magnitude that its Y really had, and the run records truly whether it ever pulsed. The warning that's chosen from those is the one that "Scaling" gives, or none, with the right number of unused bits.
- **Order.** A curve's instructions load as the very same machine in any order. Swapping a motor's two sources changes neither the pen's path nor the miss.
- **Words.** A word is accepted exactly when its fields are in range, and decodes to what they say. A curve's words are accepted together exactly when their numbers differ, and they only name integrators that are among them. If not, the word that's blamed really has that fault.
- **The command.** The SVG writer and the sketch are given each curve's or outline's stroke once, in the deck's order. No drawing is written until the whole deck has been accepted and its last curve has run, and none after an overflow. Nor is one written to `-o`'s file before that has been checked for a deck. Recognizing a deck there is only tested.
- **Control characters.** No mistake, warning, miss or overflow is printed with a character below a space in it, such as the escape that begins a colour code. Other control characters, and errors about files or the command line, are left to the library.
- **Exit codes.** Given a valid command line, it exits with 2 if the deck is refused or can't be read. It exits with 1 exactly when a curve overflowed, and with 0 only if its output was written.
- **No crashes.** Decoding a word, connecting a curve's integrators and running them can't panic, and a run always ends. It can still run out of memory (see "Speed and size").

These hold for outlines, provided that wiring each piece finishes without a panic:

- **Dimensions.** A line or an arc is accepted exactly when its dimensions are within the limits of "Outlines".
- **The ends.** Each piece starts where the last ended, its curves join end to end, and the pen ends exactly on its `to`. None of those curves overflows.
- **Lines.** The curve that's wired for a line keeps within 1 step of it, and exactly on a level, upright or 45° one.
- **An arc's circle.** The circle that's wired for an arc never steps backward, and its radius stays within 2 steps of what it was at first.

The last two are proved of those curves alone. Of the outline that's drawn from them, only the ends are proved, and its shape between them is tested.

## What's only tested
The rest is checked on many inputs, but not proved.

- **Reading a deck's text.** The reader is compared with a plain one on random decks, on damaged ones, and on a sample with each of its characters dropped or mistyped. Each has to be read as it says, or refused for a mistake that's really on that line. That covers which words, pieces and settings each curve or outline gets, and that the pen's sources exist.
- **The messages.** On random decks, all that `draw` prints is compared with a plain machine that shares only the SVG writer with the program, and nothing with the equations. That covers the wording, the miss's distance, that each warning is chosen from the finished run, and that every warning and miss is printed.
- **Escaping.** Each control character is tried in a deck and in its file's name, for each kind of message about a deck, and for a missing file.
- **An outline's shape.** Every piece of random outlines is measured against its true line or arc. That checks that each piece is wired with the dimensions and the direction that it was given, and that the stroke has just those curves' steps, in order. That wiring a piece always finishes, without a panic, is only tested too.
- **The rest of an arc's accuracy.** Every point is measured by trigonometry, on all the smallest arcs and on random ones, and again in each corner of the 32-bit range. That checks that the circle starts at the right distance and goes the right part of the way round, and that the short lines at its ends stay within 2 steps of the true arc.
- **What `wire` prints.** On random decks, it's read by the plain reader and run on the plain machine. That has to draw every piece truly, and give the drawing that `draw` does. A script compares the two drawings for the largest pieces.
- **The SVG and the sketch.** Both are read back and compared with the pen's path. A large SVG is checked against the limits of libxml2, which many viewers use.
- **Which files `-o` spares.** On random decks, whole and damaged, it has to spare just those that `list` accepts. Scripts try links, pipes and a deck that's saved during the run.
- **The listing.** It's checked on two decks that were worked by hand. On random decks, it has to equal the listing of what `wire` prints.

Sums of pen positions, for the miss and the outputs, are checked for overflow at run time.

`stet prove` checks the proofs, and `stet test --scripts` runs the tests.

## Speed and size
A sweep takes about 3 ns for each integrator, and the longest example runs in 0.02 s. A drawing is held in memory until it's finished, at two bytes for each pen step. The longest run that a card allows takes 35 s with two integrators, and 8 GB if the pen moves in every sweep, or 16 GB if two sources move it twice in each.

A full turn of the largest arc takes 0.7 s to draw, and 0.1 s to wire or list.
