# Reviews

## 2027-01-07, at ed4c8f4

No bug found.

### What I tried
- 40,000 random maps through a built program that imports the package, against a separate version in Python. They had dark and lookalike zeros, half digits, digits of up to 35 segments, letters outside ASCII, odd overflow marks and legends, icons of up to nine parts, and bad wiring. The two accepted the same 14,356 maps. They agreed on every image, changed word and reading, on noisy and damaged images too, and on nearly ten million disguises and their order.
- Constant plans with no fields, with 292 digits and the largest `max`, with 1,024 icons of two parts, and with 10,000 legends. A bad map in a constant stops the build, and says why.
- Releasing README.md's example and a program with only icons, `stet prove deps` in an importer, the demo and the benchmark.
- Images that are too short, and changed words that are kept in a `var` or a field and used twice. Those need `copy`, which the compiler asks for, and no word is lost.

### For the owner to decide
The program does what README.md and NOTES.md say in each of these, but a rider or a caller could be misled. Digits have the usual shapes.

1. **A legend can look like a number that the field would draw differently.** A three-digit field with a `max` of 999 refuses the legend "SO", as it looks like 50. With a `min_digits` of 3 it accepts it, and the glass shows " 50". A two-digit field refuses "S" with a `min_digits` of 1, and accepts it with 2. "S " is accepted with either, and shows as "5 ". Should a legend be refused if it's a number with fewer leading zeros, or with dark digits after it?
2. **Disguises have the same gap.** A two-digit field with a `max` of 99 and the legend "-5" lists `with n[0].g dead, "-5" reads as 5`. With a `min_digits` of 2 the glass shows the same " 5", and nothing is listed for that legend.
3. **A dead decimal point doesn't count as disguising the number.** README.md says to map it as an icon. When it's dead, a trip of 12.5 shows as 125, and the only entry is `with point dead, on reads as off`.
4. **A dead part of an icon is never listed,** if the icon has several (NOTES.md). That's right so long as a rider knows the icon by what's left. An arrow that has lost its head may be just a bar, and the map can't say so.
5. **`icon.read` now returns a `Bool?`.** Maps need no edit, as the ticket for parts asked, but firmware with `if icon.read(image) { … }` no longer compiles, even on a glass whose icons have one part each.

An earlier ticket settled that a number above the `max` is no disguise, so I only confirmed it: with a `max` of 85, 85 showing as "95" isn't listed.

### Also seen
- Legends that end alike are slower to search on a wide field. On eight digits of 14 segments, the disguises of "0000 Err" to "9999 Err" took 16 s, and those of "Err 0000" to "Err 9999" took 2 s. A hundred legends took under 3 ms either way, so I don't count it as a bug.
- An icon may be named "left[1]" beside an icon "left" in two parts, and a refusal can then say `left[1] and left[1] are both wired to word 1 bit 0`.
