# Notes

## Open questions
None.

## Rules that must always hold
1. Updating one field never changes another field's segments, or a bit that isn't wired.
2. A healthy image reads back as the values that were shown, legends included. For an icon, the same call leaves its parts all lit or all dark, as was asked, however many a glass gives it.
3. A number too large for its field, or a text that the field doesn't list as a legend, shows the overflow mark, and never a wrong number or an old value.
4. An update names every word that it changed, and no other.
5. An update allocates nothing, and is never left half made.
6. An image reads as a value only if an update could have drawn it.
7. Every value that one dead segment would make pass for another valid value is both listed and visited, legends included, and nothing else is.
8. On a healthy glass, neither the overflow mark nor a legend looks like a number of its field, with any count of leading zeros. Nor does a legend look like the mark, or another of the field's legends.
9. A map that gives two segments one bit is refused.
10. A map is refused only for a fault that README.md or these notes give.

## Other rules
What a map needs:
- Every field has its own name, and a digit has one wire for each letter.
- Every wire, and every part of an icon, has to be on a bit that the memory has.
- A `max` can't be negative, and `min_digits` is from 1 to the count of digits.
- The overflow mark has to light something.
- A digit needs shapes and wires only for the numerals that it can be asked for, and for its part of the overflow mark and of each legend. A wire that no shape uses is kept dark.
- A digit whose leading zero is dark has to light something for each other numeral, even if the values could still be told apart. So a map that would show 100 as "00" is refused.

Showing, reading and disguises:
- A legend's characters are Unicode code points, so "°C" takes two digits. Its spaces count, even at the left.
- A shape that a digit gives to a space, or to one of 0 to 9, among its other characters is never used.
- An image may be shorter than the memory, so long as it has each word that the field is wired to.
- A field that's all dark is unreadable, unless that's the shape of one of its numbers, as with an empty gauge, or it lists a dark legend.
- A stray zero has the digit's own shape for 0, whatever that is. If that shape is dark, the digit counts as a zero and not as a gap.
- A dark numeral may let a smaller number fit the look of one that has lost a leading zero. That one still passes for itself, and has no entry.

Messages:
- A mark or a legend that's refused as a number is said to look like the one that the field draws just so, or else the largest that fits the look. The mark's look is checked before the legends'. Of two legends that look alike, the later is refused, and is said to look like the earlier.
- An entry's text puts a legend in double quotes just as the map gives it, and escapes nothing.
- A field may be named like a segment of another. If two segments of different fields share a bit and would be written alike, the refusal follows each with its field's name, as in `left[1] of the field "left"`.
