// Which try at a dare is the best, when it's saved and shown, and how it's built again.
import test_tabs { BrowserTab, css, open_tab, role, wait }

import ../helpers {
  dare_had, drawn_at, drop_and_skip, dud_stack, listed, lone_hand_win, open_still, press_drop,
  ribbons, skip_ahead, stacked, take_dare, try_it, twos_company_win, verdict,
}
import ../rules/dares { Dare }

with test_tabs

fn rebuild(tab: BrowserTab, dare: Dare) {
  tab.click("Dares")
  tab.press_in("Build your best try at {dare.label}", "enter")
}

fn tale(tab: BrowserTab) -> Text { tab.texts(css(".tale p")).join(" ") }

test "the best try at a height is the nearest miss, and then the first win" {
  set_time_limit(2m)
  tab = open_still()
  expect try_it(tab, :twos_company, "bowling-jacks", 0) == "13 ft too low"
  expect listed(tab) == ["0 of 8 won", "Two's company: 13 ft too low"]
  expect try_it(tab, :twos_company, "rubber_bands-marble", 0) == "17 ft too low"
  expect listed(tab) == ["0 of 8 won", "Two's company: 13 ft too low"]

  tab.visit("/?stack=rubber_bands-croquet-marble&lean=0&dare=twos_company")
  expect tab.texts(css(".keeping")) == ["Your stack breaks the terms."]
  press_drop(tab)
  expect verdict(tab) == "Against the terms" and tab.is_visible("Record: 854 ft")
  expect tab.count(css(".tip")) == 0
  expect listed(tab) == ["0 of 8 won", "Two's company: 13 ft too low"]

  expect try_it(tab, :twos_company, "rubber_bands-jacks", 13) == "1 ft too low"
  expect ribbons(tab) == ["Old pine"] and not tale(tab).contains("steeple")
  expect listed(tab) == ["0 of 8 won", "Two's company: 1 ft too low"]
  expect try_it(tab, :twos_company, "rubber_bands-jacks", 12) == "Dare won!"
  expect tale(tab).contains("steeple") and tale(tab).contains("It got 240 feet up")
  expect try_it(tab, :twos_company, "rubber_bands-jacks", 0) == "Dare won!"
  expect listed(tab) == ["1 of 8 won", "Two's company: Dare won!"]

  tab.visit("/")
  rebuild(tab, :twos_company)
  expect stacked(tab) == ["Pea", "Jacks ball", "Rubber-band ball"] and tab.is_visible("6.0° east")
  expect dare_had(tab) == ["Two's company"] and tab.is_focused("Dares")
}

test "a ring's dare is won along with its ribbon, and two inches off wins neither" {
  set_time_limit(2m)
  tab = open_still()
  for (lean, feet) in [(-17, 34), (0, 26), (12, 6)] {
    expect try_it(tab, :lone_hand, "rubber_bands", lean) == "Missed the ring by {feet} ft"
  }

  expect try_it(tab, :lone_hand, "bowling", 20) == "Missed the ring by 1 ft"
  expect ribbons(tab) == [] and listed(tab) == ["0 of 8 won", "Lone hand: Missed the ring by 1 ft"]
  expect try_it(tab, :lone_hand, "rubber_bands", 17) == "Dare won!" and ribbons(tab) == ["Barn"]
}

test "a landing that only ties the best try doesn't replace it, which drops again as it's listed" {
  set_time_limit(2m)
  tab = open_still()
  stack = "cannonball-basketball-yarn-marble"
  expect try_it(tab, :needle, stack, 23) == "178 ft too far east"
  expect try_it(tab, :needle, stack, -21) == "5 ft too far east"
  expect try_it(tab, :needle, stack, -24) == "1 ft too far west"
  expect try_it(tab, :needle, "rubber_bands-yarn-golf-ping_pong", -15) == "1 ft too far east"
  expect listed(tab) == ["0 of 8 won", "Needle in the haystack: 1 ft too far west"]

  rebuild(tab, :needle)
  expect verdict(tab) == ""
  press_drop(tab)
  expect verdict(tab) == "1 ft too far west"
  expect try_it(tab, :needle, "bowling-yarn-marble-ping_pong", -22) == "Dare won!"
  expect tale(tab).contains("92 feet to the west")
}

test "neither a dud nor a drop against the terms is a try" {
  set_time_limit(2m)
  tab = open_still()
  expect try_it(tab, :pumpkin_pie, dud_stack, 0) == "A dud"
  expect try_it(tab, :twos_company, dud_stack, 0) == "Against the terms"
    and tale(tab).contains("Thud")
  expect try_it(tab, :pocketful, "croquet-ping_pong", 0) == "Against the terms"
  expect listed(tab) == ["0 of 8 won"] and tab.stored(:local, "tries") is none
  expect try_it(tab, :pocketful, "croquet", 0) == "Missed the ring by 123 ft"
  expect try_it(tab, :pocketful, "jacks-marble-ping_pong", 14) == "Dare won!"
  expect listed(tab) == ["1 of 8 won", "Pocketful: Dare won!"]
}

test "a best try's button, pressed in mid-air, builds the best that there is once that drop ends" {
  tab = open_still()
  _ = try_it(tab, :lone_hand, "rubber_bands", 0)
  tab.set_reduced_motion(false)
  tab.type("Lean", "17")
  press_drop(tab)
  rebuild(tab, :lone_hand)
  expect verdict(tab) == "" and tab.is_visible("8.5° east")
  expect listed(tab) == ["1 of 8 won", "Lone hand: Dare won!"]
}

test "a best try's button shows its dare's goal, and even the quickest reload keeps what it built" {
  tab = open_still()
  _ = try_it(tab, :needle, "yarn", -3)
  tab.visit("/")
  rebuild(tab, :needle)
  mark = drawn_at(tab, ".goal-mark")
  expect 0.0 < mark.x < 700.0 and 0.0 < mark.y < 700.0
  tab.reload()
  expect stacked(tab) == ["Pea", "Ball of yarn"] and tab.is_visible("1.5° west")
  expect dare_had(tab) == ["Needle in the haystack"]
}

test "a try isn't shown in mid-air, and counts only for the dare that it was let go on" {
  tab = open_tab(twos_company_win)
  tab.set_frame_rate(10)
  take_dare(tab, "Two's company")
  press_drop(tab)
  wait(2s)
  expect verdict(tab) == "" and listed(tab) == ["0 of 8 won"]
  expect tab.texts(css("#dares small")) == ["0/8"] and tab.is_visible("Skip ahead")
  take_dare(tab, "Noon express")
  expect verdict(tab) == "" and not tab.is_visible("Skip ahead")
  expect listed(tab) == ["1 of 8 won", "Two's company: Dare won!"]
  expect tab.texts(css("#dares small")) == ["1/8"]
}

test "a dare is still won, and still had, if the page is reloaded while the pea's in the air" {
  tab = open_tab(twos_company_win)
  tab.set_frame_rate(10)
  take_dare(tab, "Two's company")
  press_drop(tab)
  wait(each(0s, 2s))
  tab.reload()
  expect listed(tab) == ["1 of 8 won", "Two's company: Dare won!"]
  expect dare_had(tab) == ["Two's company"]
}

test "no other control loses a best try" {
  set_time_limit(2m)
  tab = open_tab("{lone_hand_win}&dare=lone_hand")
  drop_and_skip(tab)
  for control in [
    "Slow replay",
    "Close",
    "Turn the sound off",
    "Copy a link to this stack",
    "Record: 46 ft",
    "Put it down",
    "Dares",
    "Big gun",
    "Dares",
    "Build your best try at Lone hand",
    "Put back the rubber-band ball",
    "Let ’er drop!",
    "Skip ahead",
  ] {
    tab.click(role(:button, control))
  }

  tab.reload()
  expect listed(tab) == ["1 of 8 won", "Lone hand: Dare won!"]
}

test "tries that are in the air in three tabs at once leave the best at each dare" {
  set_time_limit(2m)
  tabs = [
    open_tab("{twos_company_win}&dare=twos_company"),
    open_tab("{lone_hand_win}&dare=lone_hand"),
    open_tab("/?stack=bowling-jacks&lean=0&dare=twos_company"),
  ]

  for tab in tabs { press_drop(tab) }
  for tab in tabs { skip_ahead(tab) }
  expect verdict(tabs[2]) == "13 ft too low"
  for tab in tabs {
    expect listed(tab) == ["2 of 8 won", "Lone hand: Dare won!", "Two's company: Dare won!"]
  }
}

test "a try doesn't undo another tab's win that this one hasn't heard of" {
  tab = open_tab("/?stack=bowling-jacks&lean=0&dare=twos_company")
  won = `{"setups": [["twos_company", {"balls": ["rubber_bands", "jacks"], "lean": 0}]]}`
  tab.store(:local, "tries", won, is_heard: false)
  drop_and_skip(tab)
  tab.reload()
  expect listed(tab) == ["1 of 8 won", "Two's company: Dare won!"]
}
