# Notes

## Open questions about the spec
None.

## Rules that must always hold
1. Nothing that's added to an integrator is lost or made up: its pulses and its remainder account for all of it, exactly.
2. A pulse takes effect on the next sweep, never sooner or later.
3. Shuffling a curve's instructions never changes the drawing, the warnings or which integrator is blamed for an overflow.
4. A value that outgrows its register stops the run and names the integrator. It never wraps or sticks, and a value that fits never stops the run.
5. The pen takes one step for each pulse of its motors' sources, so the drawing and the reported miss are what the machine really did. Only a +1 and a −1 that reach one motor in the same sweep cancel, and two like pulses are two steps.
6. A word means just what its fields say. A deck with a mistake is refused, with its line, and nothing is drawn.
7. Every accepted piece of an outline ends exactly on its `to` and never overflows, so errors never add up. The pen stays within 1 step of a line, and a level, upright or 45° line has every step alike. On an arc it goes round the stated way, within 2 steps of the band between the distances of the arc's ends from its centre.
8. The integrators draw every step of an outline: the deck that `wire` prints takes the pen through the same points, in the same order.
9. A deck that was accepted before there were outlines, or before a motor could have two sources, gives the same drawing, listing, messages and exit code, unless it has a card named `closed`, or rule 11 or 12 applies.
10. Swapping a motor's two sources never changes the drawing or the miss.
11. A drawing never replaces a file that the program accepts as a deck.
12. No control character from a deck, or from its file's name, reaches the terminal unescaped.

## Other rules
- The miss is the distance from where the pen went down to where it was lifted, so a wrong number of sweeps adds to it.
- A drawing has no size limit. If memory runs out, nothing is drawn.
- A register of four bits or fewer never gets "nearly overflowed", since 15 is below 31/32 of 16.
- If several integrators overflow in one sweep, the one with the lowest number is named. Later curves aren't run, and the warnings and misses of earlier ones are still reported.
- The whole deck is checked before any curve runs, and one mistake is reported. It's a mistake to use a number twice in a curve, or to name an integrator that the curve doesn't have.
- A curve's or an outline's name is ASCII letters, digits, `-` and `_`, and needn't be unique, since messages give its line too.
- The panel's registers have 32 bits: `sweeps` is from 0 to 4,294,967,295, and each part of `at`, `to` and `around` is a signed 32-bit number. The paper has no edge, so a curve or an arc may swing out past those numbers.
- Each part of a place may have a `+` or a `-`, and `sweeps` has no sign. Hexadecimal digits may be in either case, but `curve`, `outline`, `line`, `arc` and the settings' names are in lower case.
- A line ends with LF, CR LF or CR, in any mixture. A tab or a form feed counts as a space, and a byte order mark at the start of a deck is ignored.
- A negative zero for Y is zero, and the source 80 is none. `wire` prints the first as 000000, and leaves the second as it is.
- When an arc is refused because its ends' distances differ, but as printed they differ by 3.00 or less, the message ends with ", and before rounding they differ by a little more".
- An arc keeps its start's distance from the centre, and makes up any difference in its last few steps. Those may lean backward, by less than a step. An arc is just a line if its circle's first step would pass its end.
- If an arc's last line would start where `at` can't reach, the arc begins with a line of a few steps towards its centre, and goes round from there.
- An integrator gets at most one warning, and "never emitted a pulse" comes first.
- When both motors move together, that counts as one pen step. In a sweep, they take their first steps together, and then any second steps, so 2 in x and 1 in y is a diagonal step and then a level one. A pen that never moves leaves a dot.
- A motor may be given the same source twice, which doubles its travel.
- In the SVG, a stroke of more than 65,536 straight runs is several paths, end to end, and there's a line of spaces after each megabyte or so. Some viewers refuse a large file otherwise.
- A message shows each byte of a control character as `\xhh`, as in `\x1b[8m`. That includes a tab or a line break in a file's name.
- `-o`'s file is checked for a deck once the deck being drawn is accepted, before any curve runs. It's checked again just before the finished drawing is synced and takes its place, so a deck that's saved there during the run is spared too. If reading it fails, for any reason but permission, it's left alone and the exit code is 3.
- Only the first 4 KB or so of `-o`'s file are read if they show that it doesn't begin with a card, as an old drawing's do. Otherwise it's read whole, as `list` would.
