# Notes

## Open questions
- **Can a dead segment be stuck on?** It's taken to be stuck dark, and only one is dead at a time.
- **Is the overflow mark a valid value?** It's taken to be one, so a dead segment that turns it into a number, or a number into it, is listed.
- **What does a negative number show?** The spec only speaks of numbers that are too large. A negative one doesn't fit either, so it shows the overflow mark too.
- **How many are "a few words"?** Up to 64, of up to 32 bits each, so that the changed ones can be named in one register.

## Rules that must always hold
1. Updating one field never changes another field's segments, or a bit that isn't wired.
2. A healthy image reads back as the values that were shown.
3. A number too large for its field shows the overflow mark, and never a wrong number.
4. A map that gives two segments one bit is refused.
5. An update names every word that it changed, and no other.
6. An update allocates nothing.
7. Every value that one dead segment would turn into another valid value is listed, and nothing else is.
