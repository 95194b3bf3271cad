// Which almanac tip the page gives. rules/advice.tests tries the rule on every stack.
import test_tabs { css, open_tab }

import ../helpers {
  drop_and_skip, drop_linked, dud_stack, link_to, press_drop, skip_ahead, take_dare, tall_stack,
  verdict,
}

with test_tabs

fn soaks(ball: Str) -> Text { "The {ball} soaks up the bounce. Try something livelier." }

fn outweighs(upper: Str, lower: Str) -> Text {
  "The {upper} outweighs the {lower} beneath it. Heavy goes at the bottom."
}

// Upright, as they are and sorted, these get 244 and 15 feet, 14 and 14, 434 and 409, 7 and 40, and
// a dud and 104.
test "the tip says that heavy goes at the bottom only if that would help, whatever the lean" {
  set_time_limit(2m)
  (stack, expected): (Str, Text) = each(
    ("croquet-yarn-pumpkin-basketball-golf", soaks("ball of yarn")),
    ("yarn-pumpkin-golf", soaks("ball of yarn")),
    ("basketball-baseball-rubber_bands-croquet-golf", soaks("baseball")),
    ("baseball-basketball", outweighs("basketball", "baseball")),
    (dud_stack, outweighs("cannonball", "croquet ball")),
  )

  tab = open_tab("/")
  for lean in [0, 10] {
    drop_linked(tab, stack, lean)
    skip_ahead(tab)
    expect tab.texts(css(".tip")) == ["Almanac tip: {expected}"]
  }
}

test "the tip says to lean a stack only if it was dropped upright, and still stands so" {
  (dropped, since, advice): (Int, Str, Str) = each(
    (0, "0", "Now lean it, and go for the rings."),
    (0, "1", "Now go for the rings."),
    (-1, "-1", "Now go for the rings."),
    (10, "0", "Now go for the rings."),
  )

  tab = open_tab(link_to(tall_stack, dropped))
  drop_and_skip(tab)
  tab.type("Lean", since)
  expect tab.texts(css(".tip"))
    == ["Almanac tip: That's about as fine a stack as this chest can make. {advice}"]
}

test "a drop that was let go with no dare gets its tip, even if one is taken in mid-air" {
  tab = open_tab("/?stack=rubber_bands-jacks&lean=0")
  press_drop(tab)
  take_dare(tab, "Two's company")
  expect verdict(tab) == "" and tab.count(css(".tip")) == 1
}
