import test_tabs { BrowserTab, css, open_tab, wait }

import ../helpers {
  altimeter, build, drop_and_skip, drop_linked, dud_stack, link_to, listed, pick, press_drop,
  skip_ahead, take_dare, tall_balls, tall_stack, verdict,
}
import ../rules/landmarks { Target }
import ../rules/wording { Voice }

with test_tabs

const landmark_words = "porch barn windmill pine steeple kite geese mountain balloon clouds"
  + " county bridge haystack pump scarecrow railroad"

// The landmarks that are named anywhere in her panel, in the order that they're read.
fn named(tab: BrowserTab) -> Text {
  var words = List<Text>()
  for text in tab.texts(css(".storyteller p")) {
    for word in landmark_words.words() {
      if text.lower_ascii().contains(word) { words.push(word) }
    }
  }

  words.join(" ")
}

test "she names a landmark only once the pea has passed it" {
  set_time_limit(2m)
  tab = open_tab("/")
  tab.set_frame_rate(20)
  tab.type("Lean", "0")
  expect named(tab) == ""
  press_drop(tab)
  for _ in 0..45 {
    wait(100ms)
    height = (altimeter(tab).first() else "0").cut(' ').0.to_int() else panic("not a height")
    expect named(tab) == if height < 16 { "" } else if height < 35 { "porch" } else { "porch barn" }
    expect tab.count(css(".ending")) == 0
  }

  wait(1s)
  expect tab.has_text(css(".ending"), "It got 40 feet up")
  expect tab.has_text(css(".tip"), "The baseball soaks up the bounce.")
}

// At 5°, the pea goes about 11 feet up for each foot east. So it's past the pump at 95 feet, the
// scarecrow at 660 and the railroad at 3,700, and it peaks inside the clouds' ring.
test "the whole way to the clouds" {
  tab = open_tab("/")
  build(tab, tall_balls)
  tab.type("Lean", "10")
  drop_and_skip(tab)
  expect named(tab)
    == "porch barn windmill pump pine steeple kite scarecrow geese mountain"
      + " balloon railroad clouds clouds"
  expect tab.texts(css(".ringer"))
    == ["It poked a hole in the clouds, and it rained pea soup till Thursday."]
}

test "a tale stays while the next stack is built, and goes when that's dropped" {
  tab = open_tab("/")
  tab.type("Lean", "20")
  drop_and_skip(tab)
  pick(tab, ["Basketball", "Baseball"])
  expect named(tab) == "porch pump barn"
  drop_and_skip(tab)
  expect named(tab) == ""
}

// The windmill is to the west, so this pea only gets higher than it.
test "a pea goes past what's on its way, and only gets higher than the rest" {
  tab = open_tab("/?stack=basketball-ping_pong&lean=20")
  drop_and_skip(tab)
  expect named(tab) == "porch barn pump windmill scarecrow"
  expect tab.texts(css(".tale .line")) == [
    "That pea got higher than the porch roof without so much as a good morning.",
    "It got higher than the barn, and the cows all quit chewing.",
    "It went past the pump, and didn't stop for a drink.",
    "It climbed higher than the windmill like it was late for supper.",
    "It went past the scarecrow, and scared him for a change.",
  ]
  expect tab.texts(css(".ending"))
    == ["It got 118 feet up, and came down 101 feet to the east. And that's the honest truth."]
}

// rules/tale.tests checks that each of these twenty lines speaks only of height.
test "a pea that comes near no target is told as getting as high as each, in either voice" {
  (lean, voice, feet, landmarks): (Int, Voice, Str, Str) = each(
    (
      -10,
      :dry,
      "5,536",
      "porch barn windmill pine steeple kite geese haystack mountain balloon bridge clouds",
    ),
    (0, :grand, "5,623", "porch barn windmill pine steeple kite geese mountain balloon clouds"),
  )

  tab = open_tab(link_to(tall_stack, lean))
  drop_and_skip(tab)
  expect named(tab) == landmarks and tab.has_text(css(".ending"), "It got {feet} feet up")
  expect tab.texts(css(".tale .line")).filter(line => not line.starts_with("It went past"))
    == Target.all.map(target => "{wording.sentence(:rose_past(target), voice)}")
  expect tab.texts(css(".score")) == ["10 cleared · 0 ribbons"]
}

test "the tip says to lean a stack only if it was dropped upright, and still stands so" {
  (dropped, since, advice): (Int, Str, Str) = each(
    (0, "0", "Now lean it, and go for the rings."),
    (0, "1", "Now go for the rings."),
    (-1, "-1", "Now go for the rings."),
    (10, "0", "Now go for the rings."),
  )

  tab = open_tab(link_to(tall_stack, dropped))
  drop_and_skip(tab)
  tab.type("Lean", since)
  expect tab.texts(css(".tip"))
    == ["Almanac tip: That's about as fine a stack as this chest can make. {advice}"]
}

fn soaks(ball: Str) -> Text { "The {ball} soaks up the bounce. Try something livelier." }

fn outweighs(upper: Str, lower: Str) -> Text {
  "The {upper} outweighs the {lower} beneath it. Heavy goes at the bottom."
}

// Upright, as they are and sorted, these get 244 and 15 feet, 14 and 14, 434 and 409, 7 and 40, and
// a dud and 104.
test "the tip says that heavy goes at the bottom only if that would help, whatever the lean" {
  set_time_limit(2m)
  (stack, expected): (Str, Text) = each(
    ("croquet-yarn-pumpkin-basketball-golf", soaks("ball of yarn")),
    ("yarn-pumpkin-golf", soaks("ball of yarn")),
    ("basketball-baseball-rubber_bands-croquet-golf", soaks("baseball")),
    ("baseball-basketball", outweighs("basketball", "baseball")),
    (dud_stack, outweighs("cannonball", "croquet ball")),
  )

  tab = open_tab("/")
  for lean in [0, 10] {
    drop_linked(tab, stack, lean)
    skip_ahead(tab)
    expect tab.texts(css(".tip")) == ["Almanac tip: {expected}"]
  }
}

fn near_misses(tab: BrowserTab) -> List<Text> { tab.texts(css(".tale .near-miss")) }

fn by_the_barn(figure: Str) -> Text {
  "It missed the rooster's ring on the barn by {figure}, and he's been crowing about it ever since."
}

test "she tells of a pea that's 3 feet off the barn's ring, and not of one that's 4.9 off" {
  tab = open_tab("/")
  drop_linked(tab, "rubber_bands", 14)
  skip_ahead(tab)
  expect named(tab) == "porch barn pump barn" and near_misses(tab) == [by_the_barn("3 feet")]
  expect tab.texts(css(".tale p"))[4..] == [
    by_the_barn("3 feet"),
    "It got 47 feet up, and came down 30 feet to the east. And that's the honest truth.",
  ]
  expect tab.count(css(".tip")) == 1 and tab.count(css(".ringer")) == 0
  expect tab.texts(css(".score")) == ["2 cleared · 0 ribbons"]
  drop_linked(tab, "rubber_bands", 13)
  skip_ahead(tab)
  expect named(tab) == "porch barn pump" and near_misses(tab) == []
}

test "a hit is no near miss, and having its ribbon doesn't keep her from telling one" {
  tab = open_tab("/")
  drop_linked(tab, "rubber_bands", 17)
  skip_ahead(tab)
  expect near_misses(tab) == [] and tab.texts(css(".score")) == ["2 cleared · 1 ribbon"]
  saved = tab.stored(:local, "record")
  drop_linked(tab, "bowling", 20)
  skip_ahead(tab)
  expect near_misses(tab) == [by_the_barn("1 foot")]
  expect tab.texts(css(".score")) == ["2 cleared · 1 ribbon"]
  expect tab.stored(:local, "record") == saved and tab.stored_keys(:local).size == 1
}

// These are 3.88 and 4.14 feet off.
test "a near miss goes by the distance before a verdict rounds it" {
  (stack, lean, told): (Str, Int, List<Text>) =
    each(("bowling", 16, [by_the_barn("4 feet")]), ("marble", 18, []))
  tab = open_tab("/?stack={stack}&lean={lean}")
  take_dare(tab, "Lone hand")
  drop_and_skip(tab)
  expect near_misses(tab) == told and verdict(tab) == "Missed the ring by 4 ft"
}

test "a pea may nearly hit two rings, or hit one and nearly hit another" {
  tab = open_tab("/")
  drop_linked(tab, tall_stack, 5)
  skip_ahead(tab)
  expect named(tab).ends_with("railroad clouds mountain")
  expect near_misses(tab) == [
    "It missed the topmost ring up in the clouds by 63 feet, and we had no rain for a month.",
    "It missed the goat's ring on Bald Mountain by 100 feet, and he went right on chewing.",
  ]
  expect tab.texts(css(".score")) == ["10 cleared · 0 ribbons"]
  drop_linked(tab, tall_stack, 7)
  skip_ahead(tab)
  expect tab.texts(css(".ringer + .near-miss:not(.ringer)"))
    == ["It missed the goat's ring on Bald Mountain by 15 feet, and he went right on chewing."]
  expect near_misses(tab).size == 1 and tab.texts(css(".score")) == ["10 cleared · 1 ribbon"]
}

test "a near miss wins no dare, and has the figure of its verdict and its best try" {
  tab = open_tab("/?stack=rubber_bands-cannonball-croquet-jacks-marble&lean=22")
  take_dare(tab, "Big gun")
  drop_and_skip(tab)
  expect tab.texts(css(".tale .line")).last()
    == "It missed the goat's ring on Bald Mountain by 8 feet, and he went right on chewing."
  expect verdict(tab) == "Missed the ring by 8 ft" and tab.has_text(css(".score"), " 0 ribbons")
  expect listed(tab) == ["0 of 8 won", "Big gun: Missed the ring by 8 ft"]
}
