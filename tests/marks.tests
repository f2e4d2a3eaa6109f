// An overflow mark that looked like a number would show the rider a wrong one.
import segments { Number }
import ./helpers { field, field_refusal, listed, marked_digits, number_of }

fn speed(mark: Str, min_digits: Int, max: Int = 99) -> Number {
  number_of(field("speed", max, marked_digits(mark), min_digits))
}

test "a mark that looks like a number is refused, with any count of leading zeros" {
  (mark, number) = each((" 0", 0), ("00", 0), ("08", 8))
  expect field_refusal(field("speed", 99, marked_digits(mark), each(1, 2)))
    == "the overflow mark of speed looks like {number}"
}

test "a mark may end in a dark digit" {
  number = speed("1 ", each(1, 2))
  var image = [u32(0); 2]
  _ = number.show(100, edit image)
  expect image == [0x06, 0x00] and number.read(image) == :overflow
}

test "a mark may look like a number above the max, and be left as one with a stray zero" {
  expect listed(speed("08", 1, max: 7)) == [
    "with speed[1].a dead, 7 reads as 1",
    "with speed[1].b dead, overflow reads as 6",
    "with speed[1].e dead, 6 reads as 5",
    "with speed[1].g dead, overflow reads as 0",
  ]
}
