import test_tabs { BrowserTab, css, open_tab, wait }

import ../helpers {
  altimeter, dare_had, drop_and_skip, open_still, pick, press_drop, stacked, take_dare, verdict,
}

with test_tabs

fn keeping(tab: BrowserTab) -> Text { tab.texts(css(".keeping")).join("") }

test "a dare is taken one at a time, and put down, and leaves the stack and the lean alone" {
  tab = open_tab("/")
  expect dare_had(tab) == []
  take_dare(tab, "Two's company")
  expect tab.texts(css(".dare-card :is(h2, .terms, .goal)"))
    == ["Two's company", "Terms: Two balls at most.", "Goal: Clear the steeple."]
  take_dare(tab, "Big gun")
  expect dare_had(tab) == ["Big gun"]
  tab.click("Dares")
  expect tab.texts(css(".dare-list [aria-current=true] b")) == ["Big gun"]
  tab.click("Close")
  tab.click("Put it down")
  expect dare_had(tab) == [] and keeping(tab) == ""
  expect stacked(tab) == ["Pea", "Baseball", "Basketball"] and tab.is_visible("3.0° east")
}

test "whether the stack keeps the terms is shown as it's built" {
  tab = open_tab("/?stack=croquet")
  take_dare(tab, "Pocketful")
  expect keeping(tab) == "Your stack keeps the terms."
  pick(tab, ["Ping-pong ball"])
  expect keeping(tab) == "Your stack breaks the terms."
  take_dare(tab, "Topsy-turvy")
  expect keeping(tab) == "Your stack breaks the terms."
  for key in ["space", "down", "space"] { tab.press_in("Move Ping-pong ball", key) }
  expect keeping(tab) == "Your stack keeps the terms."
}

test "taking a dare or putting it down ends a drop, but only looking at the list doesn't" {
  tab = open_tab("/")
  take_dare(tab, "Lone hand")
  press_drop(tab)
  wait(300ms)
  for button in ["Dares", "Close"] { tab.click(button) }
  expect tab.is_visible("Skip ahead")
  if each(true, false) { take_dare(tab, "Big gun") } else { tab.click("Put it down") }
  expect altimeter(tab) == ["40 ft"] and tab.is_visible("Record: 40 ft")
  expect not tab.is_visible("Skip ahead") and verdict(tab) == "" and tab.count(css(".tip")) == 0
}

test "a verdict comes once the pea has landed, in place of the tip, and a win gets a fanfare" {
  set_time_limit(2m)
  tab = open_tab("/?stack=rubber_bands&lean=12")
  tab.set_frame_rate(10)
  take_dare(tab, "Lone hand")
  for (lean, expected) in [("12", "Missed the ring by 6 ft"), ("17", "Dare won!")] {
    tab.type("Lean", lean)
    press_drop(tab)
    while tab.is_visible("Skip ahead") {
      expect verdict(tab) == ""
      wait(500ms)
    }

    expect verdict(tab) == expected and tab.count(css(".tip")) == 0
    expect tab.count(css(".fanfare")) == if expected == "Dare won!" { 1 } else { 0 }
  }
}

test "a verdict stays while the next stack is built, until a dare is taken or put down" {
  tab = open_still()
  take_dare(tab, "Lone hand")
  press_drop(tab)
  pick(tab, ["Baseball"])
  expect verdict(tab) == "Against the terms" and keeping(tab) == "Your stack keeps the terms."
  if each(true, false) { tab.click("Put it down") }
  take_dare(tab, "Lone hand")
  expect verdict(tab) == "" and tab.count(css(".tip")) == 0
}

test "on a phone, the drop's button, the verdict and the dare are all on the screen with the picture" {
  tab = open_tab("/?stack=ping_pong&lean=0")
  tab.resize(360, 660)
  take_dare(tab, "Topsy-turvy")
  drop_and_skip(tab)
  wait(1s)
  for part in [".stage", "#let-go", ".verdict", ".terms", ".goal", ".keeping"] {
    box = tab.bounding_box(css(part))
    expect -1.0 < box.y and box.y + box.height < 661.0 and box.x + box.width < 360.0
  }
}
