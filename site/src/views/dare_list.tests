import test_tabs { BrowserTab, css }

import ../helpers {
  dare_had, drop_linked, dud_stack, listed, open_still, press_drop, ribbons, stacked, take_dare,
  verdict,
}
import ../rules/dares { Dare }

with test_tabs

// The verdict that a drop gets in a still tab, which comes in place of a tip.
fn try_it(tab: BrowserTab, dare: Dare, stack: Str, lean: Int) -> Text {
  drop_linked(tab, stack, lean, dare: dare)
  expect tab.count(css(".tip")) == 0
  verdict(tab)
}

fn rebuild(tab: BrowserTab, dare: Dare) {
  tab.click("Dares")
  tab.press_in("Build your best try at {dare.label}", "enter")
}

fn tale(tab: BrowserTab) -> Text { tab.texts(css(".tale p")).join(" ") }

test "the best try at a height is the nearest miss, and then the first win" {
  set_time_limit(2m)
  tab = open_still()
  expect try_it(tab, :twos_company, "bowling-jacks", 0) == "13 ft too low"
  expect listed(tab) == ["0 of 8 won", "Two's company: 13 ft too low"]
  expect try_it(tab, :twos_company, "rubber_bands-marble", 0) == "17 ft too low"
  expect listed(tab) == ["0 of 8 won", "Two's company: 13 ft too low"]

  tab.visit("/?stack=rubber_bands-croquet-marble&lean=0&dare=twos_company")
  expect tab.texts(css(".keeping")) == ["Your stack breaks the terms."]
  press_drop(tab)
  expect verdict(tab) == "Against the terms" and tab.is_visible("Record: 854 ft")
  expect tab.count(css(".tip")) == 0
  expect listed(tab) == ["0 of 8 won", "Two's company: 13 ft too low"]

  expect try_it(tab, :twos_company, "rubber_bands-jacks", 13) == "1 ft too low"
  expect ribbons(tab) == ["Old pine"] and not tale(tab).contains("steeple")
  expect listed(tab) == ["0 of 8 won", "Two's company: 1 ft too low"]
  expect try_it(tab, :twos_company, "rubber_bands-jacks", 12) == "Dare won!"
  expect tale(tab).contains("steeple") and tale(tab).contains("It got 240 feet up")
  expect try_it(tab, :twos_company, "rubber_bands-jacks", 0) == "Dare won!"
  expect listed(tab) == ["1 of 8 won", "Two's company: Dare won!"]

  tab.visit("/")
  rebuild(tab, :twos_company)
  expect stacked(tab) == ["Pea", "Jacks ball", "Rubber-band ball"] and tab.is_visible("6.0° east")
  expect dare_had(tab) == ["Two's company"] and tab.is_focused("Dares")
}

test "a ring's dare is won along with its ribbon, and two inches off wins neither" {
  set_time_limit(2m)
  tab = open_still()
  for (lean, feet) in [(-17, 34), (0, 26), (12, 6)] {
    expect try_it(tab, :lone_hand, "rubber_bands", lean) == "Missed the ring by {feet} ft"
  }

  expect try_it(tab, :lone_hand, "bowling", 20) == "Missed the ring by 1 ft"
  expect ribbons(tab) == [] and listed(tab) == ["0 of 8 won", "Lone hand: Missed the ring by 1 ft"]
  expect try_it(tab, :lone_hand, "rubber_bands", 17) == "Dare won!" and ribbons(tab) == ["Barn"]
}

test "a landing that only ties the best try doesn't replace it, which drops again as it's listed" {
  set_time_limit(2m)
  tab = open_still()
  stack = "cannonball-basketball-yarn-marble"
  expect try_it(tab, :needle, stack, 23) == "178 ft too far east"
  expect try_it(tab, :needle, stack, -21) == "5 ft too far east"
  expect try_it(tab, :needle, stack, -24) == "1 ft too far west"
  expect try_it(tab, :needle, "rubber_bands-yarn-golf-ping_pong", -15) == "1 ft too far east"
  expect listed(tab) == ["0 of 8 won", "Needle in the haystack: 1 ft too far west"]

  rebuild(tab, :needle)
  expect verdict(tab) == ""
  press_drop(tab)
  expect verdict(tab) == "1 ft too far west"
  expect try_it(tab, :needle, "bowling-yarn-marble-ping_pong", -22) == "Dare won!"
  expect tale(tab).contains("92 feet to the west")
}

test "neither a dud nor a drop against the terms is a try" {
  set_time_limit(2m)
  tab = open_still()
  expect try_it(tab, :pumpkin_pie, dud_stack, 0) == "A dud"
  expect try_it(tab, :twos_company, dud_stack, 0) == "Against the terms"
    and tale(tab).contains("Thud")
  expect try_it(tab, :pocketful, "croquet-ping_pong", 0) == "Against the terms"
  expect listed(tab) == ["0 of 8 won"] and tab.stored(:local, "tries") is none
  expect try_it(tab, :pocketful, "croquet", 0) == "Missed the ring by 123 ft"
  expect try_it(tab, :pocketful, "jacks-marble-ping_pong", 14) == "Dare won!"
  expect listed(tab) == ["1 of 8 won", "Pocketful: Dare won!"]
}

test "a winning drop wins only once its dare is taken, and till then gets a tip" {
  set_time_limit(2m)
  (dare, stack, lean): (Dare, Str, Int) = each(
    (:pumpkin_pie, "pumpkin-bowling-croquet-jacks-marble", 0),
    (:topsy_turvy, "ping_pong-bowling-rubber_bands-croquet-marble", 0),
    (:noon_express, "rubber_bands-basketball-jacks", 17),
    (:big_gun, "rubber_bands-cannonball-croquet-jacks-marble", 23),
  )

  tab = open_still()
  drop_linked(tab, stack, lean)
  expect verdict(tab) == "" and tab.count(css(".tip")) == 1
  take_dare(tab, dare.label)
  expect listed(tab) == ["0 of 8 won"]
  expect try_it(tab, dare, stack, lean) == "Dare won!"
  expect listed(tab) == ["1 of 8 won", "{dare.label}: Dare won!"]
}

test "a best try's button, pressed in mid-air, builds the best that there is once that drop ends" {
  tab = open_still()
  _ = try_it(tab, :lone_hand, "rubber_bands", 0)
  tab.set_reduced_motion(false)
  tab.type("Lean", "17")
  press_drop(tab)
  rebuild(tab, :lone_hand)
  expect verdict(tab) == "" and tab.is_visible("8.5° east")
  expect listed(tab) == ["1 of 8 won", "Lone hand: Dare won!"]
}

// This pea peaks between 16 and 17 feet, so it's about √(1,150² + 1,709²) − 125 feet from the ring.
test "the dare and the list fit a phone and a tablet, even with the longest verdict" {
  tab = open_still()
  tab.resize(each(340, 720), 800)
  expect try_it(tab, :big_gun, "cannonball", 0) == "Missed the ring by 1,934 ft"
  expect not tab.overflows_horizontally(css("html"))
  expect not tab.overflows_horizontally(css(".dare-card"))
  tab.click("Dares")
  expect not tab.overflows_horizontally(css("dialog"))
}
