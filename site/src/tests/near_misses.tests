// What the page makes of a near miss. Its turn at the foot of the picture is in
// views/foot.tests.
import test_tabs { BrowserTab, css, open_tab }

import ../helpers {
  drop_and_skip, drop_linked, listed, named, skip_ahead, take_dare, tall_stack, verdict,
}

with test_tabs

fn near_misses(tab: BrowserTab) -> List<Text> { tab.texts(css(".tale .near-miss")) }

fn by_the_barn(figure: Str) -> Text {
  "It missed the rooster's ring on the barn by {figure}, and he's been crowing about it ever since."
}

test "she tells of a pea that's 3 feet off the barn's ring, and not of one that's 4.9 off" {
  tab = open_tab("/")
  drop_linked(tab, "rubber_bands", 14)
  skip_ahead(tab)
  expect named(tab) == "porch barn pump barn" and near_misses(tab) == [by_the_barn("3 feet")]
  expect tab.texts(css(".tale p"))[4..] == [
    by_the_barn("3 feet"),
    "It got 47 feet up, and came down 30 feet to the east. And that's the honest truth.",
  ]
  expect tab.count(css(".tip")) == 1 and tab.count(css(".ringer")) == 0
  expect tab.texts(css(".score")) == ["2 cleared · 0 ribbons"]
  drop_linked(tab, "rubber_bands", 13)
  skip_ahead(tab)
  expect named(tab) == "porch barn pump" and near_misses(tab) == []
}

test "a hit is no near miss, and having its ribbon doesn't keep her from telling one" {
  tab = open_tab("/")
  drop_linked(tab, "rubber_bands", 17)
  skip_ahead(tab)
  expect near_misses(tab) == [] and tab.texts(css(".score")) == ["2 cleared · 1 ribbon"]
  saved = tab.stored(:local, "record")
  drop_linked(tab, "bowling", 20)
  skip_ahead(tab)
  expect near_misses(tab) == [by_the_barn("1 foot")]
  expect tab.texts(css(".score")) == ["2 cleared · 1 ribbon"]
  expect tab.stored(:local, "record") == saved and tab.stored_keys(:local).size == 1
}

// These are 3.88 and 4.14 feet off.
test "a near miss goes by the distance before a verdict rounds it" {
  (stack, lean, told): (Str, Int, List<Text>) =
    each(("bowling", 16, [by_the_barn("4 feet")]), ("marble", 18, []))
  tab = open_tab("/?stack={stack}&lean={lean}")
  take_dare(tab, "Lone hand")
  drop_and_skip(tab)
  expect near_misses(tab) == told and verdict(tab) == "Missed the ring by 4 ft"
}

test "a pea may nearly hit two rings, or hit one and nearly hit another" {
  tab = open_tab("/")
  drop_linked(tab, tall_stack, 5)
  skip_ahead(tab)
  expect named(tab).ends_with("railroad clouds mountain")
  expect near_misses(tab) == [
    "It missed the topmost ring up in the clouds by 63 feet, and we had no rain for a month.",
    "It missed the goat's ring on Bald Mountain by 100 feet, and he went right on chewing.",
  ]
  expect tab.texts(css(".score")) == ["10 cleared · 0 ribbons"]
  drop_linked(tab, tall_stack, 7)
  skip_ahead(tab)
  expect tab.texts(css(".ringer + .near-miss:not(.ringer)"))
    == ["It missed the goat's ring on Bald Mountain by 15 feet, and he went right on chewing."]
  expect near_misses(tab).size == 1 and tab.texts(css(".score")) == ["10 cleared · 1 ribbon"]
}

test "a near miss wins no dare, and has the figure of its verdict and its best try" {
  tab = open_tab("/?stack=rubber_bands-cannonball-croquet-jacks-marble&lean=22")
  take_dare(tab, "Big gun")
  drop_and_skip(tab)
  expect tab.texts(css(".tale .line")).last()
    == "It missed the goat's ring on Bald Mountain by 8 feet, and he went right on chewing."
  expect verdict(tab) == "Missed the ring by 8 ft" and tab.has_text(css(".score"), " 0 ribbons")
  expect listed(tab) == ["0 of 8 won", "Big gun: Missed the ring by 8 ft"]
}
