// A drop whose pea rises less than an inch.
import test_tabs { css, open_tab, wait }

import ../helpers {
  altimeter, build, drop_and_skip, dud_stack, link_to, press_drop, score, stacked,
}

with test_tabs

const thud = "Thud. That pea never rose an inch, and I won't say it did."

test "a dud has no height and sets no record, but keeps its trail, its tip and its replay" {
  set_time_limit(2m)
  tab = open_tab(link_to(dud_stack, each(-16, 0)))
  tab.set_frame_rate(10)
  press_drop(tab)
  while tab.is_visible("Skip ahead") {
    expect altimeter(tab) == []
    wait(100ms)
  }

  expect tab.texts(css(".ending, .subtitle")) == [thud, thud]
  expect altimeter(tab) == [] and not tab.is_visible("A new record!")
  expect score(tab) == "0 cleared · 0 ribbons"
  expect tab.count(css(".trail.latest")) == 1 and tab.has_text(css(".tip"), "outweighs")
  tab.click("Slow replay")
  wait(2s)
  expect tab.has_text(css(".caption"), "Knock ")
  tab.reload()
  expect score(tab) == "0 cleared · 0 ribbons"
}

test "a pea that rises just over an inch sets a record, which a taller dud doesn't beat" {
  tab = open_tab("/?stack=rubber_bands-bowling-pumpkin&lean=16")
  drop_and_skip(tab)
  expect tab.texts(css(".ending"))
    == ["It got 6 feet up, and came down 3 feet to the east. Even I can't stretch that."]
  expect altimeter(tab) == ["6 ft"] and tab.is_visible("A new record!")

  build(tab, [:pumpkin, :rubber_bands, :bowling, :croquet, :cannonball])
  tab.type("Lean", "0")
  drop_and_skip(tab)
  expect not tab.is_visible("A new record!") and tab.texts(css(".ending")) == [thud]
  tab.click("Record: 6 ft")
  expect stacked(tab) == ["Pea", "Prize pumpkin", "Bowling ball", "Rubber-band ball"]
  expect tab.is_visible("8.0° east")
}

// These peas rise 0.89, 0.99996, 1.00003 and 1.10 inches. No drop is nearer than the middle two.
test "whatever is saved, the tale, the picture and the record agree on whether a drop is a dud" {
  set_time_limit(3m)
  (query, is_dud): (Str, Bool) = each(
    ("stack=rubber_bands-bowling-pumpkin&lean=20", true),
    ("stack=rubber_bands-ping_pong-marble-golf-pumpkin&lean=-22", true),
    ("stack=cannonball-croquet-basketball-jacks-rubber_bands&lean=-1", false),
    ("stack=rubber_bands-bowling-pumpkin&lean=16", false),
  )

  before: Str? = each(none, some(`{"feet": 1, "ribbons": ["kite", "barn"]}`), some("unreadable"))
  tab = open_tab("/?{query}")
  tab.store(:local, "record", before)
  drop_and_skip(tab)
  expect tab.has_text(css(".ending"), thud) == is_dud and altimeter(tab).is_empty() == is_dud
  expect tab.is_visible("A new record!") == not is_dud
  expect (tab.stored(:local, "record") == before) == is_dud
}

test "a record that's already saved is kept, even though its stack is a dud" {
  tab = open_tab("/")
  balls = `["pumpkin", "rubber_bands", "bowling", "croquet", "cannonball"]`
  tab.store(:local, "record", "\{\"feet\": 9, \"balls\": {balls}, \"lean\": -16}")
  tab.click("Record: 9 ft")
  drop_and_skip(tab)
  expect tab.texts(css(".ending")) == [thud] and not tab.is_visible("A new record!")
  tab.reload()
  expect score(tab) == "Record: 9 ft, 0 cleared · 0 ribbons"
}
