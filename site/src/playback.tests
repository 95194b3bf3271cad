import test_tabs { css, open_tab, wait }

import ./helpers { altimeter, drawn_at, drop_and_skip, measured, open_still, pick, press_drop }

with test_tabs

// The figures for this stack are worked out in rules/drop.tests.
test "the stack falls, knocks upward, and the pea lands where it should" {
  tab = open_tab("/")
  tab.type("Lean", "20")
  press_drop(tab)
  wait(850ms)
  first_knock = drawn_at(tab, "g:has(> .spark)")
  expect measured(tab, "pea").y.is_near(2.87, 0.02)
  wait(400ms)
  expect drawn_at(tab, "g:has(> .spark)").y < first_knock.y
  wait(5s)
  expect altimeter(tab) == ["37 ft"] and not tab.is_visible("Skip ahead")
  expect measured(tab, "pea").x.is_near(35.9, 0.1) and measured(tab, "pea").y.is_near(0.25, 0.1)
}

test "the trail peaks at the pea's height" {
  tab = open_tab("/")
  tab.type("Lean", "20")
  drop_and_skip(tab)
  path = (tab.attribute(css(".trail.latest"), "d") else "").replace("M", "").replace("Q", "")
  numbers = path.words().list().filter_map(word => word.to_float())
  (start, control, end) = (numbers[1], numbers[3], numbers[5])
  top = (start * end - control * control) / (start - 2.0 * control + end)

  // The camera hasn't moved yet, so 23 feet fill the 630 units above the ground.
  expect ((630.0 - top) * 23.0 / 630.0).is_near(37.7, 0.1)
}

test "a second press doesn't disturb a drop" {
  tab = open_tab("/")
  press_drop(tab)
  wait(2s)
  tab.press("enter")
  wait(100ms)
  expect measured(tab, "pea").y > 16.0 and tab.count(css(".trail.earlier")) == 0
  wait(4s)
  press_drop(tab)
  expect tab.count(css(".trail.earlier")) == 1
}

test "changing the stack in mid-flight ends the drop, and hoists the new stack" {
  set_time_limit(2m)
  tab = open_tab("/")
  tab.type("Lean", "0")
  press_drop(tab)
  wait(each(300ms, 1s, 2s))
  pick(tab, ["Baseball"])
  wait(2s)
  expect measured(tab, "pea").y.is_near(6.0 + 22.0 / 12.0, 0.02) and altimeter(tab).is_empty()
}

test "someone who prefers less motion gets the result at once" {
  tab = open_still()
  press_drop(tab)
  expect altimeter(tab) == ["40 ft"]
}

test "a drop that follows straight on a skipped one starts from the top" {
  tab = open_tab("/")
  press_drop(tab)
  wait(2s)
  pick(tab, ["Baseball"])
  press_drop(tab)
  wait(900ms)
  expect measured(tab, "pea").y.is_near(22.0 / 12.0, 0.02)
}
