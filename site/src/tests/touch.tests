// A touch that scrolls does nothing else, and one that doesn't still works a slider.
import test_tabs { BrowserTab, css, wait }

import ../helpers { caption, drop_linked, open_phone, press_drop, tab_stops }

with test_tabs

// The lean in words, on the slider and in the address.
fn lean(tab: BrowserTab) -> (Text, Text, Text) {
  wait(300ms)
  (tab.texts(css(".controls b")).join(""), tab.value("Lean"), tab.address().cut_last('=').1 else "")
}

test "a swipe up from the lean's slider only scrolls, but a tap or a sideways drag sets the lean" {
  set_time_limit(2m)
  is_in_mid_air = each(false, true)
  tab = open_phone(390, 800)
  if is_in_mid_air {
    press_drop(tab)
    wait(3s)
  }

  slider = tab.bounding_box("Lean")
  middle = slider.height / 2.0
  tab.finger_down("Lean", slider.width / 5.0, middle)
  tab.finger_move("Lean", slider.width / 5.0, middle - 250.0)
  tab.finger_up()
  expect tab.bounding_box("Lean").y < slider.y - 200.0
  expect lean(tab) == ("3.5° east", "7", "7") and tab.is_visible("Skip ahead") == is_in_mid_air

  tab.tap("Lean")
  expect lean(tab) == ("upright", "0", "0")
  tab.finger_down("Lean", slider.width / 2.0, middle)
  tab.finger_move("Lean", slider.width, middle)
  expect lean(tab) == ("12.0° east", "24", "24")
  tab.finger_up()
  expect lean(tab) == ("12.0° east", "24", "24")
}

// The thumb is 7 steps right of the middle, and a step is about 7 pixels.
test "a finger can nudge the lean by one step, and a drag that wanders upward is still a drag" {
  tab = open_phone(390, 800)
  slider = tab.bounding_box("Lean")
  (thumb, middle) = (slider.width / 2.0 + 48.0, slider.height / 2.0)
  tab.finger_down("Lean", thumb + 7.0, middle)
  tab.finger_move("Lean", thumb + 8.0, middle)
  tab.finger_up()
  expect lean(tab) == ("4.0° east", "8", "8")
  tab.finger_down("Lean", thumb, middle)
  tab.finger_move("Lean", thumb - 30.0, middle)
  tab.finger_move("Lean", slider.width / 2.0, middle - 200.0)
  tab.finger_up()
  expect lean(tab) == ("upright", "0", "0") and tab.bounding_box("Lean").y == slider.y
}

test "after a touch that scrolled or was interrupted, the keyboard and the mouse set the lean" {
  tab = open_phone(390, 800)
  slider = tab.bounding_box("Lean")
  tab.finger_down("Lean", 20.0, 10.0)
  if each(true, false) {
    tab.finger_move("Lean", 20.0, -100.0)
    tab.finger_up()
  } else {
    tab.cancel_touch()
  }

  tab.press_in("Lean", "right")
  expect lean(tab) == ("4.0° east", "8", "8")
  tab.point_at("Lean", slider.width / 2.0, 10.0)
  tab.pointer_down()
  expect lean(tab) == ("upright", "0", "0")
}

test "a second finger that lands on the slider during a scroll leaves the lean alone" {
  tab = open_phone(390, 800)
  tab.finger_down(css(".controls b"), 5.0, 5.0)
  tab.finger_move(css(".controls b"), 5.0, -100.0)
  tab.finger_down("Lean", 20.0, 10.0, finger: 2)
  for finger in [2, 1] { tab.finger_up(finger: finger) }
  expect lean(tab) == ("3.5° east", "7", "7")
}

test "a tap on the replay's slider while it plays goes to that moment, and stays there" {
  set_time_limit(2m)
  tab = open_phone(390, 800)
  drop_linked(tab, "basketball-baseball", 0)
  tab.click("Slow replay")
  wait(500ms)
  expect tab.is_visible("Pause")
  slider = tab.bounding_box("Moment")
  tab.finger_down("Moment", slider.width * 0.62, slider.height / 2.0)
  tab.finger_up()
  expect caption(tab).starts_with("Knock 2 of 3.")
  tapped = tab.value("Moment")
  wait(3s)
  expect tab.value("Moment") == tapped and tab.is_visible("Play")
}

// This is short enough for the replay to scroll too.
const short_screen = 400

fn heading_tops(tab: BrowserTab) -> List<F64> {
  tab.bounding_boxes(css("h1, dialog h2")).map(box => box.y)
}

fn state(tab: BrowserTab, is_slider: Bool) -> List<Text> {
  thumb = if is_slider { tab.value(css("input:focus")) } else { "" }
  tab.texts(css("main, dialog")) + [tab.address(), thumb]
}

// A ball's handle drags it, and a ball that's dragged near the screen's edge brings the page along.
// That would pass for a touch that scrolled, so a handle is swiped in the middle of the screen.
fn center_if_handle(tab: BrowserTab, control: Str) {
  if not tab.name_of(control).starts_with("Move ") { return }
  box = tab.bounding_box(control)
  tab.scroll_by(control, 0.0, box.y + (box.height - F64(short_screen)) / 2.0)
  wait(500ms)
  expect 150.0 < tab.bounding_box(control).y < 220.0
}

// Swipes from the left part of the control that has the focus, down the screen if `sign` is 1. The
// finger first wobbles some pixels to the right, and then goes `slant` pixels right for each one
// along. Returns whether that scrolled, and if so expects that it did nothing else.
fn swipe(tab: BrowserTab, sign: F64, wobble: F64, slant: F64) -> Bool {
  control = css(":focus")
  center_if_handle(tab, control)
  is_slider = tab.count(css("input:focus")) == 1
  (box, tops, was) = (tab.bounding_box(control), heading_tops(tab), state(tab, is_slider))
  (x, y, length) = (box.width / 5.0, box.height / 2.0, 32.0)
  if not (0.0 < box.y + y + sign * length < F64(short_screen)) { return false }
  tab.finger_down(control, x, y)
  if wobble > 0.0 { tab.finger_move(control, x + wobble, y) }
  tab.finger_move(control, x + wobble + slant * length, y + sign * length)
  meanwhile = state(tab, is_slider)
  tab.finger_up()
  wait(300ms)
  has_scrolled = heading_tops(tab) != tops
  if has_scrolled { expect meanwhile == was and state(tab, is_slider) == was }
  has_scrolled
}

test "whichever control a touch begins on, if it scrolls then it does nothing else" {
  set_time_limit(5m)
  (opener, slider): (Str, Str) = each(("Slow replay", "Moment"), ("Back to the stack", "Lean"))
  (wobble, slant) = each((0.0, 0.0), (0.0, 0.95), (0.0, 1.0), (9.0, 0.0))
  tab = open_phone(390, short_screen)
  tab.set_reduced_motion(true)
  press_drop(tab)
  tab.click("Dismiss")
  tab.click(opener)
  var scrolled = List<Text>()
  for name in tab_stops(tab, "button, input") {
    tab.focus(name)
    if swipe(tab, 1.0, wobble, slant) or swipe(tab, -1.0, wobble, slant) { scrolled.push(name) }
  }

  // An exact diagonal is as much a drag as a scroll, and the browser may take it for either.
  if slant < 1.0 { expect scrolled.has(slider) }
}
