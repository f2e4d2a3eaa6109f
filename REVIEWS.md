# Reviews

## 2027-01-07, at ed4c8f4

No bug found.

### What I tried
- 40,000 random maps through a built program that imports the package, against a separate version in Python. They had dark and lookalike zeros, half digits, digits of up to 35 segments, letters outside ASCII, odd overflow marks and legends, icons of up to nine parts, and bad wiring. The two accepted the same 14,356 maps. They agreed on every image, changed word and reading, on noisy and damaged images too, and on nearly ten million disguises and their order.
- Constant plans with no fields, with 292 digits and the largest `max`, with 1,024 icons of two parts, and with 10,000 legends. A bad map in a constant stops the build, and says why.
- Releasing README.md's example and a program with only icons, `stet prove deps` in an importer, the demo and the benchmark.
- Images that are too short, and changed words that are kept in a `var` or a field and used twice. Those need `copy`, which the compiler asks for, and no word is lost.

### For the owner to decide
The program does what README.md and NOTES.md say in each of these, but a rider or a caller could be misled. Digits have the usual shapes.

1. **A legend can look like a number that the field would draw differently.** A three-digit field with a `max` of 999 refuses the legend "SO", as it looks like 50. With a `min_digits` of 3 it accepts it, and the glass shows " 50". A two-digit field refuses "S" with a `min_digits` of 1, and accepts it with 2. "S " is accepted with either, and shows as "5 ". Should a legend be refused if it's a number with fewer leading zeros, or with dark digits after it?
2. **Disguises have the same gap.** A two-digit field with a `max` of 99 and the legend "-5" lists `with n[0].g dead, "-5" reads as 5`. With a `min_digits` of 2 the glass shows the same " 5", and nothing is listed for that legend.
3. **A dead decimal point doesn't count as disguising the number.** README.md says to map it as an icon. When it's dead, a trip of 12.5 shows as 125, and the only entry is `with point dead, on reads as off`.
4. **A dead part of an icon is never listed,** if the icon has several (NOTES.md). That's right so long as a rider knows the icon by what's left. An arrow that has lost its head may be just a bar, and the map can't say so.
5. **`icon.read` now returns a `Bool?`.** Maps need no edit, as the ticket for parts asked, but firmware with `if icon.read(image) { … }` no longer compiles, even on a glass whose icons have one part each.

An earlier ticket settled that a number above the `max` is no disguise, so I only confirmed it: with a `max` of 85, 85 showing as "95" isn't listed.

### Also seen
- Legends that end alike are slower to search on a wide field. On eight digits of 14 segments, the disguises of "0000 Err" to "9999 Err" took 16 s, and those of "Err 0000" to "Err 9999" took 2 s. A hundred legends took under 3 ms either way, so I don't count it as a bug.
- An icon may be named "left[1]" beside an icon "left" in two parts, and a refusal can then say `left[1] and left[1] are both wired to word 1 bit 0`.

## 2027-01-08, at 711e7fb

No bug found. This review looked where the one above didn't.

### What I tried
- **Refusals.** 30,000 random maps, many with several faults at once, through a released program that imports the package. A checker in Python tested what each refusal says against its map. All 17,784 were true, and they covered all 20 reasons.
- **The ends of an Int.** The other 12,216 maps had fields of up to 21 digits, with a `max` up to the largest Int. Their images, changed words and readings were right, also for the largest and smallest Int.
- **Other targets.** Built for JavaScript and for Wasm, that program printed the same as the native one on 6,000 of the maps, disguises included. It builds for arm64 too, which I couldn't run.
- **Firmware in C.** A constant plan, released with `--lib c --freestanding`, links to no allocator, and its calls' own frames take at most 432 bytes of stack. Four threads shared it for 20 million updates, and each sent only the changed words to a second image, which always read back as shown. Valgrind found no fault or leak, in a shorter run of that or in planning.
- **Disguises as data.** They can be counted and printed in a constant, compared across two plans of one map, and kept in a Set. `each_disguise` can be called from its own `visit`, and stopped early on a field of 20 digits.
- **Changing one argument.** A disguise takes about 55 ns on six digits, whatever the `max` and `min_digits` were, and 300 ns on 64 digits. A single digit with 65,536 numerals is planned in 0.1 s and searched in 1.6 s.
- `stet release` of the package itself, which the gate doesn't run, passes.

### For the owner to decide
The five above are still open. The program does what README.md and NOTES.md say in these too.

1. **The overflow mark can look like a number that the field would draw differently.** This is the first gap above, but README.md gives it only for legends and disguises. Take two digits with a `max` of 99, whose mark is a dark digit and then "abcdef". With a `min_digits` of 2 the map is accepted, and showing 100 gives " 0", which a rider takes for 0. With a `min_digits` of 1 that's just how 0 looks, so it isn't allowed. Rule 3 of NOTES.md says "never a wrong number". An earlier ticket accepts "00" as a mark, so this may be wanted, and the usual dashes are safe.
2. **Listing a long odometer's disguises can use up the memory.** With the usual shapes, `plan.disguises()` took 162 MB for six digits, and 1.9 GB and 4 s for seven. By those, eight would take over 20 GB, which I didn't run. README.md warns of this and offers `each_disguise`, but only a number has that. To cover a whole glass without the list, a caller has to loop over its numbers, and work out its icons' entries itself.

An earlier ticket settled that the search may be slow with contrived shapes, so I only confirmed it: nine such digits took 5 s to find their one disguise.
