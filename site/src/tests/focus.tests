// The keyboard always has a place, and handing it on never scrolls the page.
import test_tabs { css, open_tab, role, wait }

import ../helpers { dare_had, drop_and_skip, open_watched, press_drop, tab_stops }

with test_tabs

test "whichever button is pressed, in mid-drop or after it, the keyboard still has a place" {
  set_time_limit(5m)
  is_over = each(false, true)
  tab = open_tab("/")
  tab.set_frame_rate(4)
  if is_over { drop_and_skip(tab) } else { press_drop(tab) }
  names = tab_stops(tab, "button")
  expect names.size == tab.count(css("button"))
  var lost = List<Text>()
  for name in names {
    tab.store(:local, "record", none)
    tab.store(:local, "muted", none)
    tab.visit("/")
    if is_over { drop_and_skip(tab) } else { press_drop(tab) }
    tab.press_in(role(:button, name), "enter")
    if tab.count(css(":focus")) == 0 { lost.push(name) }
  }

  expect lost == []
}

test "the focus goes from Skip ahead to Back to the stack, and from there to the next drop" {
  tab = open_tab("/")
  tab.press_in("Let ’er drop!", "enter")
  tab.press_in("Skip ahead", each("enter", "space"))
  expect tab.is_focused("Back to the stack")
  tab.press("enter")
  expect tab.is_focused("Let ’er drop!") and tab.count(css(".trail.earlier")) == 0
}

test "a pea that lands by itself moves the focus only if it's on Skip ahead" {
  set_time_limit(2m)
  tab = open_watched()
  tab.press_in("Let ’er drop!", "enter")
  tab.focus("Skip ahead")
  wait(7s)
  expect tab.is_focused("Back to the stack")
  tab.press_in("Let ’er drop!", "enter")
  wait(7s)
  expect tab.is_visible("Back to the stack") and tab.is_focused("Let ’er drop!")
}

// The window is too short to show both the corner button and the one that drops the stack. There's
// a record already, since the first one makes the masthead taller, which moves the page a pixel.
test "handing the focus on never scrolls the page" {
  set_time_limit(2m)
  tab = open_tab("/")
  tab.resize(390, 300)
  tab.store(:local, "record", `{"feet": 100}`)
  tab.set_frame_rate(10)
  press_drop(tab)
  tab.focus("Skip ahead")
  tab.scroll_by(css(".picture"), 0.0, each(0.0, 2000.0))
  wait(500ms)
  top = tab.bounding_box(css("h1")).y
  if each(true, false) { tab.press("enter") }
  wait(7s)
  expect tab.is_focused("Back to the stack") and tab.bounding_box(css("h1")).y == top
  tab.press("enter")
  wait(1s)
  expect tab.is_focused("Let ’er drop!") and tab.bounding_box(css("h1")).y == top
  expect not (0.0 <= tab.bounding_box("Let ’er drop!").y < 300.0)
}

test "a dare is taken and put down by keyboard, which keeps its place" {
  tab = open_tab("/")
  tab.press_in("Dares", "enter")
  for key in ["tab", "tab", "enter"] { tab.press(key) }
  expect dare_had(tab) == ["Two's company"] and tab.is_focused("Dares")
  for key in ["shift+tab", "enter"] { tab.press(key) }
  expect dare_had(tab) == [] and tab.is_focused("Dares")
}

test "keeping the address up to date moves neither the focus nor the page" {
  tab = open_tab("/")
  tab.resize(390, 500)
  tab.press_in(role(:button, "Marble"), "enter")
  top = tab.bounding_box(css("h1")).y
  wait(1s)
  expect tab.address().contains("marble") and tab.is_focused(role(:button, "Marble"))
  expect top < 0.0 and tab.bounding_box(css("h1")).y == top
}
