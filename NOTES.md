# Notes

## Open questions
- **Is a stray leading zero a disguise?** With the middle bar of the tens dead, 85 looks like "05", which a rider would take for 5. No update draws that, so it's taken to be unreadable, and isn't listed. The alternative is to list it as 85 reading as 5.
- **Can a dead segment be stuck on?** It's taken to be stuck dark, and only one is dead at a time. The list for a segment that's stuck on would be the same one, with `shown` and `seen` swapped.
- **Is the overflow mark a valid value?** It's taken to be one, so a dead segment that turns it into a number, or a number into it, is listed.
- **What does a negative number show?** The spec only speaks of numbers that are too large. A negative one doesn't fit either, so it shows the overflow mark too.
- **How many are "a few words"?** Up to 64, of up to 32 bits each, so that the changed ones can be named in one register.

## Rules that must always hold
1. Updating one field never changes another field's segments, or a bit that isn't wired.
2. A healthy image reads back as the values that were shown.
3. A number too large for its field shows the overflow mark, and never a wrong number.
4. A map that gives two segments one bit is refused.
5. An update names every word that it changed, and no other.
6. An update allocates nothing.
7. Every value that one dead segment would turn into another valid value is listed, and nothing else is.
8. A map is refused only for a fault that README.md or these notes give.
9. An update is never left half made.

## Other rules
- A field's `max` decides what's too large, and not its count of digits. A charge of 101 overflows on a "188".
- Only what an update could have drawn reads as a value. A stray leading zero, a gap or a number above the `max` is unreadable, and so isn't a disguise.
- A field that's all dark is unreadable, unless that's the shape of one of its numbers, as with an empty gauge.
- The overflow mark has to light something, and mustn't look like any number of its field.
- A digit needs shapes and wires only for the numerals that it can be asked for, and for its part of the overflow mark. A wire that no shape uses is kept dark.
- A digit whose leading zero is dark has to light something for each other numeral, even if the values could still be told apart. So 100 can't be shown as "00".
- Every wire and icon has to be on a bit that the memory has. A `max` can't be negative, and `min_digits` is from 1 to the count of digits.
- Every field has its own name, and a digit has one wire for each letter.
- An image may be shorter than the memory, so long as it has each word that the field is wired to.
- Messages count digits from 0 on the left, so `speed[1].g` is the middle bar of the second digit.
