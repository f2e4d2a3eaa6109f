#!/bin/sh
# A release proves the claims of whichever calls its program makes, so this releases a program that
# makes them all, on a constant plan and on one made at run time.
set -eu

package=$PWD
program=$(mktemp -d)
trap 'rm -rf "$program"' EXIT

cd "$program"
stet new . tool empty
stet add "$package" dash/segments
sed 's#^import segments#import dash/segments#' "$package/demo/glasses.stet" > src/glasses.stet
cat > src/main.stet <<'END'
import dash/segments { Plan }
import ./glasses { mark_1, mark_2 }

const built_in: Plan = segments.plan(mark_1)

// Firmware can prove that a whole frame needs no heap, and ends.
fn draw_frame(kmh: Int, is_turning: Bool, edit image: [u32], edit sent: [u32]) {
  claim never allocates
  claim terminates

  speed = built_in.number("speed") else panic("it's in the map")
  charge = built_in.number("charge") else panic("it's in the map")
  left = built_in.icon("left") else panic("it's in the map")
  changed = speed.show(kmh, edit image).union(left.show(is_turning, edit image))
    .union(charge.show_legend("Lo", edit image))
  if changed.is_empty() { return }
  for word in changed { sent[word] = image[word] }
}

data Found { text: Text }

fn main() {
  var image = built_in.blank_image(), sent = built_in.blank_image()
  draw_frame(47, true, edit image, edit sent)
  is_on = built_in.icons[0].read(sent) else panic("it was just shown")
  Console.print("{built_in.numbers[0].read(sent)} {is_on}")
  charge = built_in.numbers[1]
  if charge.read(sent) is :legend(index) { Console.print(charge.legends[index]) }

  plan = segments.plan(mark_2)
  Console.print("{plan.disguises().size} {plan.numbers[0].disguises().size}")
  plan.numbers[0].each_disguise(each => { fail Found { text: "{each}" } }) catch found {
    Console.print(found.text)
  }

  plan.each_disguise(each => {
    if each.shown is :on { fail Found { text: "{each}" } }
  }) catch found {
    Console.print(found.text)
  }
}
END
stet release -o out/every_call

out/every_call > printed
diff - printed <<'END'
number(47) true
Lo
423 281
with speed[1].a dead, 70 reads as 10
with right dead, on reads as off
END
