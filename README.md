# segments

This Stet package drives a segment display, such as a scooter's dashboard, whose wiring changes from one version to the next. You tell it which bit of the display's memory lights each little bar. It then puts numbers, short texts and icons into that memory, and tells you which words changed, so that you send only those. An update allocates nothing. The package also reads the memory back, and lists the values that a rider would misread if one bar failed.

## The words that it uses

- A **glass** is one version of the display, with its own wiring. You describe it in a **map**, which the package checks and turns into a **plan**.
- A **segment** is one bar or shape on the glass, which one bit of the display's memory lights. A **dead** segment is stuck dark.
- A **field** is a named group of segments that shows one thing. It's either a **number**, which has one or more digits, or an **icon**, which is on or off.
- An **image** is your program's copy of the display's memory, with a u32 for each word. An **update** draws one field on an image.
- The **overflow mark** is what a number shows when it's given a value that doesn't fit. It's usually a row of dashes.
- A **legend** is a text that a number's digits can show instead, such as "Err".
- A **disguise** is a value that one dead segment would make pass for another. For example, an 8 that has lost its middle bar passes for 0.

## Describing a glass

Add the package to a program with `stet add PATH/TO/THIS/FOLDER dash/segments`. Your first `stet prove` or release then proves again just the claims that your program relies on, and `stet prove deps` proves them all. Either can take most of a minute.

Write a map that gives the size of the memory and each field. A number lists its digits from left to right, and each digit has a wire for each of its segments. Unless you give it others, a digit has the usual seven-segment shapes, with these letters, and a dash for its part of the overflow mark:

     aaa
    f   b
     ggg
    e   c
     ddd

Then plan the map, find its fields by name, and draw them on an image. This program does that for a two-digit speed and an arrow, and prints the text below it:

```stet
import dash/segments { DigitMap, Glass, IconMap, NumberMap, Plan, Wire }

// A Wire is a segment's letter, its word and its bit.
const tens = DigitMap {
  wires: [
    Wire('a', 0, 4), Wire('b', 1, 6), Wire('c', 0, 0), Wire('d', 0, 5),
    Wire('e', 1, 1), Wire('f', 0, 3), Wire('g', 0, 6),
  ],
}

const ones = DigitMap {
  wires: [
    Wire('a', 1, 7), Wire('b', 2, 0), Wire('c', 1, 2), Wire('d', 1, 5),
    Wire('e', 2, 3), Wire('f', 1, 0), Wire('g', 1, 4),
  ],
}

// As a constant, the plan needs no heap, and a bad map stops the build.
const plan: Plan = segments.plan(Glass {
  word_count: 3,
  word_bits: 8,
  numbers: [NumberMap { name: "speed", max: 99, digits: [tens, ones], legends: ["E1", ""] }],
  icons: [IconMap { name: "left", word: 2, bit: 7 }],
})

fn main() {
  speed = plan.number("speed") else panic("it's in the map")
  left = plan.icon("left") else panic("it's in the map")

  // Your copy of the display's memory. Send all of it once, at power-up.
  var image = [u32(0); 3]

  changed = speed.show(47, edit image).union(left.show(true, edit image))
  for word in changed { Console.print("write {image[word].hex(2)} to word {word}") }

  Console.print("48 changes words {speed.show(48, edit image).list()}")
  Console.print("it reads as {speed.read(image)}")
  Console.print("{plan.disguises()[0]}")

  Console.print("E1 changes words {speed.show_legend("E1", edit image).list()}")
  if speed.read(image) is :legend(index) { Console.print("it reads as {speed.legends[index]}") }
}
```
```text
write 49 to word 0
write c4 to word 1
write 81 to word 2
48 changes words [1, 2]
it reads as number(48)
with speed[0].a dead, 70 reads as 10
E1 changes words [0, 1, 2]
it reads as E1
```

A message counts digits from 0 on the left, so `speed[0].a` is the top bar of the tens.

The memory has up to 64 words of up to 32 bits, and a digit has up to 64 segments. Within those limits, a map can describe other kinds of field:

- **For other glyphs,** set a digit's `shapes` to `Shapes { numerals: ["abcdef", "bc", …], overflow: "g" }`, with any letters that it has wires for.
- **For the 1 of a "188",** use `shapes: segments.half_digit`, and wire b and c. If the glass joins them, they're one segment, so give it one wire, such as k, and `Shapes { numerals: ["", "k"], overflow: "" }`.
- **For a bar gauge,** use one digit with a numeral for each level, as in `Shapes { numerals: ["", "a", "ab", "abc"], overflow: "ac" }`.
- **For leading zeros,** set the number's `min_digits`. They're lit in that many digits at the right, and dark in the others.
- **For a decimal point,** use an icon.

A map is refused if two segments share a bit, if a field couldn't show every number up to its `max`, or if two of its values would look the same. The overflow mark can't look like a number from 0 to `max` with any count of leading zeros, so " 0" and "00" are both refused, whatever the `min_digits`. The reasons that concern legends are given below, and NOTES.md has the others.

demo/main.stet draws a short ride on two versions of the glass, whose maps are in demo/glasses.stet. Build it with `stet build demo/main.stet -o tmp/demo`.

## Calls

| Call | What it does |
|-|-|
| `segments.plan(glass)` | Checks a map and plans it, or fails with a `Refusal` that says what's wrong and where. |
| `plan.number(name)`, `plan.icon(name)` | Finds a field. |
| `plan.blank_image()` | Makes an image. Any array or list with a u32 for each word will do. If it lacks one of a field's words, that field's `show`, `show_legend` and `read` panic before they touch it. |
| `number.show(value, edit image)` | Draws 0 to `max`, or the overflow mark for any other value, even a negative one or one that the digits have room for. Returns the changed words. |
| `number.show_legend(text, edit image)` | Draws the legend that has just this text, or the overflow mark for any other text. Returns the changed words. |
| `icon.show(is_on, edit image)` | Turns an icon on or off, with all of its parts. Returns the changed words. |
| `changed.union(other)` | Combines the changed words of a frame. If you update one field twice in it, a word may have changed back. |
| `number.read(image)` | Returns `:number(n)`, `:overflow`, `:legend(index)` or `:unreadable`. A legend's text is `number.legends[index]`. |
| `icon.read(image)` | Returns a `Bool?`: true if it's on, false if it's off, and none if only some of its parts are lit. |
| `plan.disguises()`, `number.disguises()` | Lists each `dead` segment, value `shown` and value `seen` instead. A dead icon of one part always passes for one that's off, and an icon of several has no disguises. |
| `plan.each_disguise(visit)`, `number.each_disguise(visit)` | Visits them in the same order, without storing them. To stop early, have `visit` fail, and the call fails with that. A six-digit odometer has four million, which take 160 MB as a list, and each further digit has about twelve times as many. |

## Legends

List a number's legends in its map, as in `legends: ["Err", "Lo", "P  ", ""]`, and show one by exactly that text. It's an update like any other. A text that isn't listed shows the overflow mark, so an old speed is never left standing.

A legend has one character for each digit. A shorter one stands at the right, so "" makes the field dark. A space is a dark digit, and 0 to 9 are the digit's own numerals. Any other character needs a shape in that digit's `shapes.characters`, and case matters. The usual shapes have these:

    A b C c d E F H h I L n O o P r S t U u -

Other shapes, `half_digit` among them, have none. Give them your own, as in `characters: Map.of_pairs([('°', "abfg")])`, or borrow the usual ones with `characters: segments.seven_segment.characters`.

A map is refused if a legend:
- has more characters than the field has digits;
- needs a shape or a wire that its digit lacks;
- looks like a number from 0 to `max`, with any count of leading zeros, or like the overflow mark, or like another of the field's legends. So "SO" is refused with a `max` of 99, as it looks like 50, and accepted with a `max` of 45.

## Icons in several parts

A large icon may be cut into parts, such as an arrow's head and tail. Its `word` and `bit` are part 0, and it can list any count of further parts, in any words and in any order. A `Part` is a word and a bit:

    IconMap { name: "left", word: 0, bit: 1, further_parts: [Part(2, 7)] }

It's still one field with one name. `icon.show` lights or darkens all of its parts in one update, so firmware switches it in the same way on every glass. The demo's second glass has a left arrow in two parts.

Each part needs a bit of its own. A message counts them from 0, as in `left[1] is wired to word 3 bit 0, which the memory doesn't have`, and a `Segment` has that count as its `part`. An icon of one part is written by its name alone, and its `part` is none. `icon.segment` is always part 0.

No update leaves an icon partly lit, so `read` returns none for that, and the next update mends it. To ask whether an icon is on, write `icon.read(image) == true`. A rider doesn't take half an arrow for one that's off either, so one dead part of several is no disguise.

## Readings and disguises

A reading is strict, so that firmware can check its own image: a field reads as a value only if an update could have drawn it. So a wrong count of leading zeros, a gap or a number above the `max` is unreadable, unless it's just how the overflow mark or a legend looks.

A disguise is about what a rider would make of the glass when one segment at a time is dead. With a lit segment dead, a field passes for a value in either of two ways:

1. It looks exactly like that value, which may be the overflow mark or a legend.
2. It looks like no value, but looks as the field would draw a number from 0 to `max` with another `min_digits`, from 1 to its count of digits. If odd shapes leave a choice of numbers, it passes for the largest.

So with the middle bar of the tens dead, 85 shows as "05". That's listed as "with speed[0].g dead, 85 reads as 5", though `read` calls the image `:unreadable`. In the same way, a field that draws 5 as "05" passes for 5 when the legend "-5" loses its dash. A number that loses a leading zero and still passes for itself isn't listed.

A legend can be the value shown, the one seen or both, as in `with speed[0].c dead, 61 reads as "E1"`. In an entry it's `:legend(text)`. Each segment's entries with a legend follow its others, in order of the value shown: numbers rising, then the overflow mark, then legends in the map's order.

A digit that lacks the shape or a wire for its zero never looks like a zero. A gap between lit digits, or a number above the `max`, passes for nothing unless it's just how the overflow mark or a legend looks. A digit that's dark as the shape of a numeral is no gap.

## Limits

A rider could still be misled in these ways, which are neither refused nor listed:
- **Digits with a gap between them or dark digits after them,** such as "5 ", aren't a number, unless dark is a numeral's own shape there. So the legend "S " and the overflow mark "1 " are accepted.
- **A decimal point is an icon,** and the map doesn't tie it to a number. A dead one is listed only as reading off, so 12.5 isn't listed as reading 125.
- **An icon of several parts has no disguises,** whatever is left of it.

## Speed

The plan arranges each field's glyphs to match its wiring, so an update is one table lookup for each digit, and usually one masked shift for each word. Six or more digits that are scattered over wide words may take a few more. These times are from bench/main.stet, with random values on an x86-64 server.

| Field | An update | One that sets a segment at a time |
|-|-|-|
| Speed, 2½ digits | 11 ns | 34 ns |
| Odometer, 6 digits | 15 ns | 80 ns |

An icon's update is one masked write for part 0, which takes about 3 ns, and one for each word that has further parts.

Visiting the odometer's 4,200,000 disguises takes about a quarter of a second. One with a stray zero takes about half as long again as the others. With unusual shapes the search may try most values for each segment, even if it finds few.

A dozen legends make no difference to those times, and showing one of them on the odometer takes 24 ns. A field's legends are searched in order, so planning them and finding their disguises take time by the square of their count, whatever the `max` is. Ten thousand take about a second in all, whichever of their characters differ (test/fault_codes.stet, test/alike_legends.stet).

## What's proved, and what's tested

The compiler proves the package's claims, which are stated in terms of the map alone. meaning.stet says which maps are valid, what a value looks like and what a disguise is. A rule about one call is a claim on that function. A rule that spans several calls is a law in proved.stet, and is named in parentheses below.

These are proved for every map, value and image:
- **Planning.** Every valid map is accepted, and no other, without a panic. A map that gives two segments one bit is refused, even if they're parts of one icon. A refusal blames a shared bit only if there is one.
- **Names.** A name finds the field that the map gives it, and any other name finds none (`only_mapped_names_are_found`).
- **Showing.** A number's update lights the segments of the map's shapes for that value, or of the overflow mark if it doesn't fit, and darkens the field's others. A legend's does the same for its characters, and any other text shows the overflow mark. An icon's leaves its parts all lit or all dark, as was asked, however many it has.
- **Other fields.** An update changes only bits that the map wires to that field, and never a segment of another field (`show_number`, `show_legend`, `show_icon`).
- **Changed words.** An update names every word that it changed, and no other. `changed.union` and a `for` loop lose none of those words.
- **Reading.** A field reads back as it was shown, even after updates of other fields (`number_reads_back`, `legend_reads_back`, `icon_reads_back`). A number that didn't fit, or a text that isn't one of its legends, reads as overflow. An image reads as a number, as overflow or as a legend only if the field's segments look exactly like that. An icon reads as on just when all of its parts are lit, and as off just when all are dark.
- **The overflow mark.** On a healthy glass, it never looks like a number from 0 to `max`, as the field would draw it with any `min_digits` (`overflow_is_unmistakable`, `padding_is_another_min_digits`).
- **Legends.** On a healthy glass, a legend never looks like its field's overflow mark, another of its legends, or a number as the field would draw it with any `min_digits` (`legend_is_unmistakable`).
- **Disguises.** `number.each_disguise` finds every disguise, legends included, unless your `visit` stops it, and finds nothing else. `plan.each_disguise` does so for every number and icon (`search_a_plan`). A disguise is a value that, with one segment dark, passes for another in one of the two ways under "Readings and disguises" (`read_with_a_dead_segment`). One dead segment never makes a value pass for two others (`a_value_has_one_disguise`). A dead part makes an icon read as off only if it's the icon's one part, and that's an icon's only disguise (`read_with_a_dead_part`).
- **No panics.** `show`, `show_legend` and `read` never panic on an image that has the plan's `word_count` words, and nor does `disguises` on any plan. Running out of memory isn't covered, and a long field can have more disguises than fit.
- **No allocation.** `show`, `show_legend` and `read` allocate nothing, and nor does finding a field by name, `changed.union`, or a `for` loop over the changed words.

The rules for the overflow mark, legends and disguises leave out the looks under "Limits".

One rule is checked on every call. `show`, `show_legend` and `read` first test that the image has the field's words, and panic if it doesn't, with nothing written. A number or an icon needs its `min_image_size` words.

These are only tested, with examples and against a plain version of the package (tests/model.tests):
- Each disguise that's found reaches your `visit`, or the list that `number.disguises` or `plan.disguises` returns. That goes for an icon's too.
- Disguises come in order, and each comes once. Whole lists are compared on random fields of up to four digits, some with odd zeros, dark numerals, overflow marks and legends, and on a six-digit odometer (test/odometer.stet).
- A refusal gives the right reason and place. The texts of refusals and disguises are right.
- `seven_segment` and `half_digit` are the usual shapes, and only the first has the characters listed under "Legends".
- An update takes few shifts.
- Visiting a plan's disguises takes no more memory for a longer odometer (test/whole_glass.stet).
- A program that adds the package can be released, and the example above prints what it says (test/readme.sh, test/every_call.sh).
- An icon with all 2,048 bits of the largest memory can be planned as a constant (test/one_big_icon.stet).
