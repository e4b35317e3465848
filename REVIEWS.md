# Reviews

## 2027-01-09, after "Let a motor follow two sources"
**No bug was found.**

### What was tried
- **The machine.** 5,000 random decks, against a model in Python that was written for this review. They had one or two sources for each motor, registers of 1 to 10 bits and of 23, starts at the ends of the 32-bit range, and each kind of line end. Every pen step, warning, miss, overflow and listing agreed. Swapping sources, shuffling words and drawing what `wire` printed changed nothing.
- **Outlines.** 36,000 arcs with radii from 1 to about 2,800, half of them against the edge of the 32-bit range, and 100 arcs and 40 lines of up to a million steps. They included slivers, full turns and ends whose distances differ by nearly 3. All ended exactly, and each arc turned through the right angle. The worst arc was 1.37 steps outside its band, and the worst line 0.56 off.
- **Old decks.** 916 runs of accepted examples and damaged copies gave the same output, messages and exit code as the build from before the ticket.
- **Odd text.** Misplaced and repeated `+`, malformed numbers, bytes that aren't UTF-8, control characters, Unicode spaces, joined decks, and an SVG given as a deck. Each was read as it says, or refused with its line.
- **Files.** `-o` to the deck, links, a named pipe, a folder, a device and an existing drawing during an overflow. Full and closed outputs exit with 3.
- **Size.** 200,000 curves, a million lines and 100,000 arcs each took under 3 s, and libxml2 opened their SVGs and one of 71 MB. The longest run, with both motors doubled, gave the exact miss in 63 s.
- **What's called proved.** In a scratch copy, all 95 claims still held with every arc reversed, every sloping line drawn as two sides of a box, and the warnings judged on the registers from before the run. The committed program does none of those. README.md now says that those links are only tested.

### For the owner to decide
None of these breaks a written rule of the project, but each could hurt a user.

1. **`-o` can destroy a deck without a word.** `dda wire p.dda | dda draw - -o p.dda` leaves an SVG in p.dda. So does `sed s/6434/3217/ part.dda | dda draw - -o part.dda`, which exits with 0. NOTES.md names this gap. Should `-o` refuse to replace any file that reads as a deck?
2. **Two like pulses in one sweep are two steps.** `curve a x=7F+7F y=00 sweeps=10` moves 20 steps, where the ticket's words ("a step forward if either of its sources pulsed +1") give 10. This is NOTES.md's open question. Two steps is what keeps rule 5, but decks that are written now will change size if the answer is one.
3. **A forgotten name swallows `closed`.** `outline closed` and then `line to=3,4` is an outline named "closed". It's drawn, and its miss of 5 steps isn't reported. Should a setting's name be refused as a name? That would refuse decks that are accepted today.
4. **`wire` drops an outline's `closed`.** `dda draw examples/plate.dda` measures the plate's miss, but the deck that `wire` prints for it measures none, although README.md calls that deck equivalent. Someone who adjusts it by hand isn't told if it no longer closes.

## 2027-01-09, a second review, of what the first left out
**No bug was found.** What README.md calls proved wasn't checked again.

### What was tried
- **Every small arc.** All 5.8 million that start within 16 steps of their centre: each end, both ways round, in open paper and against each side and corner of the 32-bit range.
- **The hardest larger arcs.** 1.25 million, with radii up to a million. Most had ends near an axis or a diagonal, or the largest radius for their registers, or nearly a full turn that ends on the edge of the range. Of these and the small ones, each ended exactly, turned through the right angle, and had the same points as the deck that `wire` printed. The worst was 1.54 steps outside its band, where 2 are allowed, and none leaned back by more than 0.73.
- **The oldest decks.** 4,000 random and damaged decks, against the build from before there were outlines. They had up to 126 integrators, and names such as `line` and `outline`. The 3,089 that are accepted gave the same `draw`, `show` and `list`, and wiring them twice changed nothing.
- **The sketch.** Its dots matched the SVG's points on 2,245 of those decks, and on lines and circles at the sizes where its scale changes.
- **Interruptions.** Ctrl-C, three other signals, a file size limit and running out of memory (exit code 102) each left the old drawing whole. Eight runs with one `-o` at once left one whole drawing. Replacing the deck during a run changed nothing, and nor did slow or non-blocking pipes. Four examples, cut short at every byte, were each drawn or refused.
- **The command line.** Empty, repeated and misplaced options, names that begin with `-`, have 255 bytes or aren't UTF-8, a dangling link, and roundabout names for the deck. A deck with a byte order mark is spared by `-o` too.
- **Size.** One outline of 310 million steps took 20 s and 609 MB, which is README.md's two bytes a step.

### For the owner to decide
Neither breaks a written rule. The first review's points 2 to 4 still stand. Its point 1 asks what the ticket "Draw outlines from lines and arcs" has already settled, in favour of today's `-o`.

1. **A refusal can seem to contradict itself.** `outline a at=100,0` and then `arc to=103,1 around=0,0 ccw` gives "the arc starts 100.00 steps from its centre and ends 103.00 from it, but those may differ by at most 3". The refusal is right, since the end is at 103.005, and that ticket asked for two decimals. But exactly 3 is allowed, so the user can't see what's wrong. Should the message say so when rounding hides the excess?
2. **A deck's colour codes reach the terminal.** An unknown setting is quoted with any colour code that it holds. So `line to=5,0 ` followed by the bytes `ESC [ 8 m` is refused with a message that turns on hidden text, and never turns it off. A code that clears the screen is escaped. This matters only for decks from strangers.
