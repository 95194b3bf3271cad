import test_tabs { open_tab }

import ./rules/drop { Drop, Lean }
import ./rules/stack { Stack }
import ./rules/tale { Tale }

// Each line of the rubber-band ball's tale, with how many notes it gets.
fn accompanied(lean: Lean) -> List<(Text, Int)> {
  Tale.of(Drop(Stack.of([:rubber_bands]), lean)).lines
    .map(line => (line.text, notes_for(line).size))
}

test "a target's line gets a note, a ring's a chord of three, and a place's or a near miss's none" {
  expect accompanied(14) == [
    ("Up went the pea, higher than the porch roof, whistling as it went.", 1),
    ("It rose higher than the barn, and the hens laid square eggs for a week.", 1),
    ("It went past the pump, and didn't stop for a drink.", 0),
    (
      "It missed the rooster's ring on the barn by 3 feet, and he's been crowing about it ever since.",
      0,
    ),
  ]
  expect accompanied(17).last()
    == ("It spun the rooster on the barn so fast that we had four winds at once.", 3)
}

test "muting is remembered" with test_tabs {
  tab = open_tab("/")
  tab.click("Turn the sound off")
  tab.reload()
  tab.click("Turn the sound on")
  expect tab.is_visible("Turn the sound off")
}
