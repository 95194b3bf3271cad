import test_tabs { css }

import ../helpers { drop_linked, listed, open_still, take_dare, try_it, verdict }
import ../rules/dares { Dare }

with test_tabs

test "a winning drop wins only once its dare is taken, and till then gets a tip" {
  set_time_limit(2m)
  (dare, stack, lean): (Dare, Str, Int) = each(
    (:pumpkin_pie, "pumpkin-bowling-croquet-jacks-marble", 0),
    (:topsy_turvy, "ping_pong-bowling-rubber_bands-croquet-marble", 0),
    (:noon_express, "rubber_bands-basketball-jacks", 17),
    (:big_gun, "rubber_bands-cannonball-croquet-jacks-marble", 23),
  )

  tab = open_still()
  drop_linked(tab, stack, lean)
  expect verdict(tab) == "" and tab.count(css(".tip")) == 1
  take_dare(tab, dare.label)
  expect listed(tab) == ["0 of 8 won"]
  expect try_it(tab, dare, stack, lean) == "Dare won!"
  expect listed(tab) == ["1 of 8 won", "{dare.label}: Dare won!"]
}

// This pea peaks between 16 and 17 feet, so it's about √(1,150² + 1,709²) − 125 feet from the ring.
test "the dare and the list fit a phone and a tablet, even with the longest verdict" {
  tab = open_still()
  tab.resize(each(340, 720), 800)
  expect try_it(tab, :big_gun, "cannonball", 0) == "Missed the ring by 1,934 ft"
  expect not tab.overflows_horizontally(css("html"))
  expect not tab.overflows_horizontally(css(".dare-card"))
  tab.click("Dares")
  expect not tab.overflows_horizontally(css("dialog"))
}
