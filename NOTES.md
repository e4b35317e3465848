# Notes

## Rules that must always hold
1. Nothing that's added to an integrator is lost or made up: its pulses and its remainder account for all of it, exactly.
2. A pulse takes effect on the next sweep, never sooner or later.
3. Order doesn't matter. Shuffling a curve's instructions never changes the drawing, the warnings or which integrator is blamed for an overflow, and swapping a motor's two sources never changes the drawing or the miss.
4. A value that outgrows its register stops the run and names the integrator. It never wraps or sticks, and a value that fits never stops the run.
5. The pen takes one step for each pulse of its motors' sources, so the drawing and the reported miss are what the machine really did. Only a +1 and a −1 that reach one motor in the same sweep cancel. Two like pulses are two steps, so giving a motor the same source twice doubles its travel. In a sweep, the motors take their first steps together, and then any second steps, and steps that are taken together count as one pen step. So 2 in x and 1 in y is a diagonal step and then a level one. A pen that never moves leaves a dot.
6. A word means just what its fields say. The whole deck is checked before any curve runs. A deck with a mistake is refused, one mistake is reported with its line, and nothing is drawn.
7. Every accepted piece of an outline ends exactly on its `to` and never overflows, so errors never add up. The pen stays within 1 step of a line, and a level, upright or 45° line has every step alike. On an arc it goes round the stated way, within 2 steps of the band between the distances of the arc's ends from its centre.
8. The integrators draw every step of an outline: the deck that `wire` prints takes the pen through the same points, in the same order.
9. A drawing never replaces a file that the program accepts as a deck. `-o`'s file is checked once the deck being drawn is accepted, before any curve runs. It's checked again just before the finished drawing is synced and takes its place, so a deck that's saved there during the run is spared too. The file is read whole, as `list` would read it, unless its first 4 KB or so show that it doesn't begin with a card, as an old drawing's do. If reading it fails, for any reason but permission, it's left alone and the exit code is 3.
10. No control character from a deck, or from its file's name, reaches the terminal unescaped. A message shows each of its bytes as `\xhh`, as in `\x1b[8m`. That includes a tab or a line break in a file's name.

## Other rules
### Decks
- A line ends with LF, CR LF or CR, in any mixture. A tab or a form feed counts as a space, and a byte order mark at the start of a deck is ignored.
- A curve's or an outline's name is ASCII letters, digits, `-` and `_`, and needn't be unique, since messages give its line too.
- Hexadecimal digits may be in either case, but `curve`, `outline`, `line`, `arc` and the settings' names are in lower case.
- The panel's registers have 32 bits. `sweeps` is from 0 to 4,294,967,295, and has no sign. Each part of `at`, `to` and `around` is a signed 32-bit number, which may have a `+` or a `-`. The paper has no edge, so a curve or an arc may swing out past those numbers.
- It's a mistake for a motor, as it is for a word, to name an integrator that its curve doesn't have.
- A negative zero for Y is zero, and the source 80 is none. `wire` prints the first as 000000, and leaves the second as it is.

### Arcs
- An arc keeps its start's distance from the centre, and makes up any difference in its last few steps. Those may lean backward, by less than a step. An arc is just a line if its circle's first step would pass its end.
- If an arc's last line would start where `at` can't reach, the arc begins with a line of a few steps towards its centre, and goes round from there.
- When an arc is refused because its ends' distances differ, but as printed they differ by 3.00 or less, the message ends with ", and before rounding they differ by a little more".

### Runs and drawings
- The miss is the distance from where the pen went down to where it was lifted, so a wrong number of sweeps adds to it.
- An integrator gets at most one warning, and "never emitted a pulse" comes first. A register of four bits or fewer never gets "nearly overflowed", since 15 is below 31/32 of 16.
- After an overflow, later curves aren't run, and the warnings and misses of earlier ones are still reported.
- A drawing has no size limit. If memory runs out, nothing is drawn.
- In the SVG, a stroke of more than 65,536 straight runs is several paths, end to end, and there's a line of spaces after each megabyte or so. Some viewers refuse a large file otherwise.
