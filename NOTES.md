# Notes

## Open questions
None.

## Rules that must always hold
1. Updating one field never changes another field's segments, or a bit that isn't wired.
2. A healthy image reads back as the values that were shown, legends included.
3. A number too large for its field shows the overflow mark, and never a wrong number.
4. A map that gives two segments one bit is refused.
5. An update names every word that it changed, and no other.
6. An update allocates nothing.
7. Every value that one dead segment would make pass for another valid value is both listed and visited, legends included, and nothing else is.
8. A map is refused only for a fault that README.md or these notes give.
9. An update is never left half made.
10. An image reads as a value only if an update could have drawn it.
11. On a healthy glass, neither the overflow mark nor a legend looks like a number of its field, with any count of leading zeros. Nor does a legend look like the mark, or another of the field's legends.
12. A text that a field doesn't list as a legend shows the overflow mark, so an old value is never left standing.
13. After an icon's update, its parts are all lit or all dark, as was asked.
14. Firmware switches an icon in the same way, however many parts a glass gives it.

## Other rules
- A field's `max` decides what's too large, and not its count of digits. A charge of 101 overflows on a "188".
- A negative number shows the overflow mark.
- A dead segment is stuck dark, and one is dead at a time.
- Each part of an icon is a segment, so two parts of one icon can't share a bit either.
- An icon with some parts lit and some dark reads as neither on nor off, since no update draws that (rule 10).
- One dead part doesn't make an icon of several look off, so such an icon has no disguises (rule 7).
- The overflow mark is a valid value, so a dead segment that makes it pass for a number, or a number for it, is listed.
- The memory has up to 64 words of up to 32 bits.
- The search for disguises may be slow on long fields with contrived shapes.
- A stray or missing leading zero, a gap or a number above the `max` is unreadable. Of those, only a wrong count of zeros is a disguise.
- A number that still passes for itself has no entry, even if a dark numeral lets a smaller number fit the look too.
- A stray zero has the digit's own shape for 0, whatever that is. If that shape is dark, the digit counts as a zero and not as a gap.
- A field that's all dark is unreadable, unless that's the shape of one of its numbers, as with an empty gauge, or it lists a dark legend.
- The overflow mark has to light something.
- A digit needs shapes and wires only for the numerals that it can be asked for, and for its part of the overflow mark and of each legend. A wire that no shape uses is kept dark.
- A digit whose leading zero is dark has to light something for each other numeral, even if the values could still be told apart. So a map that would show 100 as "00" is refused.
- Every wire, and every part of an icon, has to be on a bit that the memory has. A `max` can't be negative, and `min_digits` is from 1 to the count of digits.
- Every field has its own name, and a digit has one wire for each letter.
- An image may be shorter than the memory, so long as it has each word that the field is wired to.
- A legend's characters are Unicode code points, so "°C" takes two digits. Its spaces count, even at the left.
- A shape that a digit gives to a space, or to one of 0 to 9, among its other characters is never used.
- A mark or a legend that's refused as a number is said to look like the one that the field draws just so, or else the largest that fits the look. The mark's look is checked before the legends'.
- Of two legends that look alike, the later is refused, and is said to look like the earlier.
- An entry's text puts a legend in double quotes just as the map gives it, and escapes nothing.
- Messages count digits from 0 on the left, so `speed[1].g` is the middle bar of the second digit. They count an icon's parts from 0 too, as in `left[1]`, and write an icon of one part by its name alone.
- A field may be named like a segment of another. If two segments of different fields share a bit and would be written alike, the refusal follows each with its field's name, as in `left[1] of the field "left"`.
