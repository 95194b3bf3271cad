import test_tabs { css, open_tab, wait }

import ../helpers {
  altimeter, build, drop_and_skip, drop_linked, link_to, named, open_still, pick, press_drop,
  tall_balls, tall_stack,
}
import ../rules/landmarks { Target }
import ../rules/wording { Voice }

with test_tabs

test "she greets the player until there's a drop to tell of" {
  tab = open_tab("/")
  expect tab.texts(css(".tale p")).map(text => text.cut('.').0)
    == ["Pull up a chair", "You do the dropping, child, and I'll tell folks what the pea did"]
  press_drop(tab)
  expect not tab.has_text(css(".tale"), "Pull up a chair")
}

test "the example in README.md is told as it's shown there" {
  tab = open_tab("/?stack=basketball-baseball&lean=20")
  drop_and_skip(tab)
  expect tab.is_visible("10.0° east")
  expect tab.texts(css(".tale p")) == [
    "I once saw a pea on a baseball on a basketball, and down they all came.",
    "Up went the pea, higher than the porch roof, whistling as it went.",
    "It went past the pump, and didn't stop for a drink.",
    "It rose higher than the barn, and the hens laid square eggs for a week.",
    "It got 37 feet up, and came down 35 feet to the east. And that's the honest truth.",
  ]
}

test "she names a landmark only once the pea has passed it" {
  set_time_limit(2m)
  tab = open_tab("/")
  tab.set_frame_rate(20)
  tab.type("Lean", "0")
  expect named(tab) == ""
  press_drop(tab)
  for _ in 0..45 {
    wait(100ms)
    height = (altimeter(tab).first() else "0").cut(' ').0.to_int() else panic("not a height")
    expect named(tab) == if height < 16 { "" } else if height < 35 { "porch" } else { "porch barn" }
    expect tab.count(css(".ending")) == 0
  }

  wait(1s)
  expect tab.has_text(css(".ending"), "It got 40 feet up")
  expect tab.has_text(css(".tip"), "The baseball soaks up the bounce.")
}

// At 5°, the pea goes about 11 feet up for each foot east. So it's past the pump at 95 feet, the
// scarecrow at 660 and the railroad at 3,700, and it peaks inside the clouds' ring.
test "the whole way to the clouds" {
  tab = open_tab("/")
  build(tab, tall_balls)
  tab.type("Lean", "10")
  drop_and_skip(tab)
  expect named(tab)
    == "porch barn windmill pump pine steeple kite scarecrow geese mountain"
      + " balloon railroad clouds clouds"
  expect tab.texts(css(".ringer"))
    == ["It poked a hole in the clouds, and it rained pea soup till Thursday."]
}

test "a tale stays while the next stack is built, and goes when that's dropped" {
  tab = open_tab("/")
  tab.type("Lean", "20")
  drop_and_skip(tab)
  pick(tab, ["Basketball", "Baseball"])
  expect named(tab) == "porch pump barn"
  drop_and_skip(tab)
  expect named(tab) == ""
}

// The windmill is to the west, so this pea only gets higher than it.
test "a pea goes past what's on its way, and only gets higher than the rest" {
  tab = open_tab("/?stack=basketball-ping_pong&lean=20")
  drop_and_skip(tab)
  expect named(tab) == "porch barn pump windmill scarecrow"
  expect tab.texts(css(".tale .line")) == [
    "That pea got higher than the porch roof without so much as a good morning.",
    "It got higher than the barn, and the cows all quit chewing.",
    "It went past the pump, and didn't stop for a drink.",
    "It climbed higher than the windmill like it was late for supper.",
    "It went past the scarecrow, and scared him for a change.",
  ]
  expect tab.texts(css(".ending"))
    == ["It got 118 feet up, and came down 101 feet to the east. And that's the honest truth."]
}

// rules/wording.tests checks that each of these twenty lines speaks only of height.
test "a pea that comes near no target is told as getting as high as each, in either voice" {
  (lean, voice, feet, landmarks): (Int, Voice, Str, Str) = each(
    (
      -10,
      :dry,
      "5,536",
      "porch barn windmill pine steeple kite geese haystack mountain balloon bridge clouds",
    ),
    (0, :grand, "5,623", "porch barn windmill pine steeple kite geese mountain balloon clouds"),
  )

  tab = open_tab(link_to(tall_stack, lean))
  drop_and_skip(tab)
  expect named(tab) == landmarks and tab.has_text(css(".ending"), "It got {feet} feet up")
  expect tab.texts(css(".tale .line")).filter(line => not line.starts_with("It went past"))
    == Target.all.map(target => "{wording.sentence(:rose_past(target), voice)}")
  expect tab.texts(css(".score")) == ["10 cleared · 0 ribbons"]
}

test "a pea that's dropped by itself gets only an opening and an ending, and sets a record" {
  tab = open_tab(link_to("", 3))
  drop_and_skip(tab)
  expect tab.texts(css(".tale p")) == [
    "I once saw a pea dropped all by its lonesome.",
    "It got 5 feet up, and came down 1 foot to the east. Even I can't stretch that.",
  ]
  expect tab.is_visible("Record: 5 ft")
}

test "she names the county line only if the pea gets that far" {
  tab = open_still()
  drop_linked(tab, tall_stack, -13)
  expect tab.texts(css(".tale .line")).last()
    == "It crossed the county line, where the sheriff had to let it go."
  expect tab.has_text(css(".ending"), "5,476 feet up")
  expect tab.has_text(css(".ending"), "2,576 feet to the west")
  drop_linked(tab, tall_stack, -12)
  expect tab.has_text(css(".ending"), "2,386 feet to the west")
    and not named(tab).contains("county")
}

test "a pea that peaks half a foot under the clouds doesn't get them" {
  tab = open_tab(link_to(tall_stack, -20))
  drop_and_skip(tab)
  expect tab.has_text(css(".ending"), "5,279 feet up") and not named(tab).contains("clouds")
  expect tab.texts(css(".score")) == ["9 cleared · 0 ribbons"]
}
