# Reviews

## 2027-01-09, after "Let a motor follow two sources"
**No bug was found.**

### What was tried
- **The machine.** 5,000 random decks, against a model in Python that was written for this review. They had one or two sources for each motor, registers of 1 to 10 bits and of 23, starts at the ends of the 32-bit range, and each kind of line end. Every pen step, warning, miss, overflow and listing agreed. Swapping sources, shuffling words and drawing what `wire` printed changed nothing.
- **Outlines.** 36,000 arcs with radii from 1 to about 2,800, half of them against the edge of the 32-bit range, and 100 arcs and 40 lines of up to a million steps. They included slivers, full turns and ends whose distances differ by nearly 3. All ended exactly, and each arc turned through the right angle. The worst arc was 1.37 steps outside its band, and the worst line 0.56 off.
- **Old decks.** 916 runs of accepted examples and damaged copies gave the same output, messages and exit code as the build from before the ticket.
- **Odd text.** Misplaced and repeated `+`, malformed numbers, bytes that aren't UTF-8, control characters, Unicode spaces, joined decks, and an SVG given as a deck. Each was read as it says, or refused with its line.
- **Files.** `-o` to the deck, links, a named pipe, a folder, a device and an existing drawing during an overflow. Full and closed outputs exit with 3.
- **Size.** 200,000 curves, a million lines and 100,000 arcs each took under 3 s, and libxml2 opened their SVGs and one of 71 MB. The longest run, with both motors doubled, gave the exact miss in 63 s.
- **What's called proved.** In a scratch copy, all 95 claims still held with every arc reversed, every sloping line drawn as two sides of a box, and the warnings judged on the registers from before the run. The committed program does none of those. README.md now says that those links are only tested.

### For the owner to decide
None of these breaks a written rule of the project, but each could hurt a user.

1. **`-o` can destroy a deck without a word.** `dda wire p.dda | dda draw - -o p.dda` leaves an SVG in p.dda. So does `sed s/6434/3217/ part.dda | dda draw - -o part.dda`, which exits with 0. NOTES.md names this gap. Should `-o` refuse to replace any file that reads as a deck?
2. **Two like pulses in one sweep are two steps.** `curve a x=7F+7F y=00 sweeps=10` moves 20 steps, where the ticket's words ("a step forward if either of its sources pulsed +1") give 10. This is NOTES.md's open question. Two steps is what keeps rule 5, but decks that are written now will change size if the answer is one.
3. **A forgotten name swallows `closed`.** `outline closed` and then `line to=3,4` is an outline named "closed". It's drawn, and its miss of 5 steps isn't reported. Should a setting's name be refused as a name? That would refuse decks that are accepted today.
4. **`wire` drops an outline's `closed`.** `dda draw examples/plate.dda` measures the plate's miss, but the deck that `wire` prints for it measures none, although README.md calls that deck equivalent. Someone who adjusts it by hand isn't told if it no longer closes.
