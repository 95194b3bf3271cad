import test_tabs { css, open_tab, wait }

import ../helpers { build_the_best, drawn_at, press_drop }

with test_tabs

// In the close-up, 23 feet fill the 630 units above the ground.
test "a ring is drawn where it's judged, and at the same size" {
  tab = open_tab("/")
  radius = (tab.attribute(css("[data-target=porch] .hoop"), "r") else "").to_float()
    else panic("no radius")
  expect (radius * 23.0 / 630.0).is_near(2.0, 0.01)
  expect ((630.0 - drawn_at(tab, ".ring[data-target=porch]").y) * 23.0 / 630.0).is_near(18.0, 0.01)
}

test "a ring turns blue as the pea goes through it, and stays so" {
  set_time_limit(2m)
  tab = open_tab("/")
  tab.set_frame_rate(10)
  build_the_best(tab)
  tab.type("Lean", "10")
  press_drop(tab)
  wait(7s)
  expect tab.count(css(".won")) == 0 and tab.count(css(".subtitle")) == 0
  wait(3500ms)
  expect tab.texts(css(".won text")) == ["Clouds, 5,280 ft"]
  expect tab.has_text(css(".subtitle"), "It poked a hole in the clouds")
  wait(3s)
  expect tab.texts(css(".won text")) == ["Clouds, 5,280 ft"]
  expect tab.has_text(css(".subtitle"), "It got 5,536 feet up")
}

test "the focus goes from Skip ahead to Back to the stack, and from there to the next drop" {
  tab = open_tab("/")
  tab.press_in("Let ’er drop!", "enter")
  tab.press_in("Skip ahead", each("enter", "space"))
  expect tab.is_focused("Back to the stack")
  tab.press("enter")
  expect tab.is_focused("Let ’er drop!") and tab.count(css(".trail.earlier")) == 0
}

test "a pea that lands by itself moves the focus only if it's on Skip ahead" {
  set_time_limit(2m)
  tab = open_tab("/")
  tab.set_frame_rate(10)
  tab.press_in("Let ’er drop!", "enter")
  tab.focus("Skip ahead")
  wait(7s)
  expect tab.is_focused("Back to the stack")
  tab.press_in("Let ’er drop!", "enter")
  wait(7s)
  expect tab.is_visible("Back to the stack") and tab.is_focused("Let ’er drop!")
}

// The window is too short to show both the corner button and the one that drops the stack. There's
// a record already, since the first one makes the masthead taller, which moves the page a pixel.
test "handing the focus on never scrolls the page" {
  set_time_limit(2m)
  tab = open_tab("/")
  tab.resize(390, 300)
  tab.store(:local, "record", `{"feet": 100}`)
  tab.set_frame_rate(10)
  press_drop(tab)
  tab.focus("Skip ahead")
  tab.scroll_by(css(".picture"), 0.0, each(0.0, 2000.0))
  wait(500ms)
  top = tab.bounding_box(css("h1")).y
  if each(true, false) { tab.press("enter") }
  wait(7s)
  expect tab.is_focused("Back to the stack") and tab.bounding_box(css("h1")).y == top
  tab.press("enter")
  wait(1s)
  expect tab.is_focused("Let ’er drop!") and tab.bounding_box(css("h1")).y == top
  expect not (0.0 <= tab.bounding_box("Let ’er drop!").y < 300.0)
}
