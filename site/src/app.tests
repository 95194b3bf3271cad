import test_tabs { BrowserTab, css, open_tab, role, wait }

import ./helpers {
  drawn_at, drop_and_skip, measured, open_phone, pick, press_drop, stacked, tab_stops,
}

with test_tabs

test "a ball that's picked goes under the pea, and picking it again puts it back" {
  tab = open_tab("/")
  pick(tab, ["Marble"])
  expect stacked(tab) == ["Pea", "Marble", "Baseball", "Basketball"]
  expect tab.texts(css(".pile .entry small"))
    == ["0.01 oz · 96%", "0.2 oz · 95%", "5 oz · 55%", "1.4 lb · 80%"]
  pick(tab, ["Marble"])
  tab.click("Put back the basketball")
  expect stacked(tab) == ["Pea", "Baseball"]
  expect tab.texts(css(".chest [aria-pressed=true] b")) == ["Baseball"]
  expect tab.texts(css(".tally")) == ["1 of 5"]
}

test "a sixth ball is refused, with the reason" {
  tab = open_tab("/")
  pick(tab, ["Golf ball", "Jacks ball", "Marble", "Cannonball"])
  expect stacked(tab) == ["Pea", "Marble", "Jacks ball", "Golf ball", "Baseball", "Basketball"]
  expect tab.is_visible("Five balls is the limit. Put one back first.")
}

test "the stack can be reordered" {
  tab = open_tab("/")
  pick(tab, ["Cannonball"])
  tab.press_in("Move Cannonball", "space")
  for key in ["down", "down", "space"] { tab.press(key) }
  expect stacked(tab) == ["Pea", "Baseball", "Basketball", "Cannonball"]
}

// The pea's center is 35 inches along the stack, whose foot is 6 feet up.
test "the picture leans the stack as the slider says" {
  tab = open_tab("/")
  tab.type("Lean", "-24")
  expect tab.is_visible("12.0° west")
  pea = measured(tab, "pea")
  expect pea.x.is_near(-0.61, 0.02) and pea.y.is_near(8.85, 0.02)
}

test "picking a target brings its ring into the picture, and changing the stack comes back" {
  tab = open_tab("/")
  expect not tab.is_visible("Clouds, 5,280 ft")
  tab.click(css(".ladder [data-target=clouds]"))
  wait(2s)
  ring = drawn_at(tab, ".ring[data-target=clouds]")
  expect tab.is_visible("Clouds, 5,280 ft") and 0.0 < ring.x < 700.0 and 0.0 < ring.y < 700.0
  pick(tab, ["Marble"])
  wait(2s)
  expect tab.is_visible("Porch roof, 16 ft") and not tab.is_visible("Clouds, 5,280 ft")
}

test "the instructions explain dares" {
  tab = open_tab("/")
  tab.click("How to play")
  expect tab.texts(css(".help li b")) == ["Stack", "Drop", "Lean", "Replay", "Take a dare"]
}

test "the page fits a phone and a tablet" {
  tab = open_tab("/")
  tab.resize(each(340, 768), 800)
  drop_and_skip(tab)
  expect not tab.overflows_horizontally(css("html"))
  tab.click("Slow replay")
  expect not tab.overflows_horizontally(css("dialog"))
}

test "whichever button is pressed, in mid-drop or after it, the keyboard still has a place" {
  set_time_limit(5m)
  is_over = each(false, true)
  tab = open_tab("/")
  tab.set_frame_rate(4)
  if is_over { drop_and_skip(tab) } else { press_drop(tab) }
  names = tab_stops(tab, "button")
  expect names.size == tab.count(css("button"))
  var lost = List<Text>()
  for name in names {
    tab.store(:local, "record", none)
    tab.store(:local, "muted", none)
    tab.visit("/")
    if is_over { drop_and_skip(tab) } else { press_drop(tab) }
    tab.press_in(role(:button, name), "enter")
    if tab.count(css(":focus")) == 0 { lost.push(name) }
  }

  expect lost == []
}

// This is short enough for the replay to scroll too.
const short_screen = 400

// Swipes from the left part of the control that has the focus, down the screen if `sign` is 1. The
// finger first wobbles some pixels to the right, and then goes `slant` pixels right for each one
// along. Returns whether that scrolled, and if so expects that it did nothing else.
fn swipe(tab: BrowserTab, sign: F64, wobble: F64, slant: F64) -> Bool {
  control = css(":focus")
  is_slider = tab.count(css("input:focus")) == 1
  (box, tops, was) = (tab.bounding_box(control), heading_tops(tab), state(tab, is_slider))
  (x, y, length) = (box.width / 5.0, box.height / 2.0, 32.0)
  if not (0.0 < box.y + y + sign * length < F64(short_screen)) { return false }
  tab.finger_down(control, x, y)
  if wobble > 0.0 { tab.finger_move(control, x + wobble, y) }
  tab.finger_move(control, x + wobble + slant * length, y + sign * length)
  meanwhile = state(tab, is_slider)
  tab.finger_up()
  wait(300ms)
  has_scrolled = heading_tops(tab) != tops
  if has_scrolled { expect meanwhile == was and state(tab, is_slider) == was }
  has_scrolled
}

fn heading_tops(tab: BrowserTab) -> List<F64> {
  tab.bounding_boxes(css("h1, dialog h2")).map(box => box.y)
}

fn state(tab: BrowserTab, is_slider: Bool) -> List<Text> {
  thumb = if is_slider { tab.value(css("input:focus")) } else { "" }
  tab.texts(css("main, dialog")) + [tab.address(), thumb]
}

test "whichever control a touch begins on, if it scrolls then it does nothing else" {
  set_time_limit(5m)
  (opener, slider): (Str, Str) = each(("Slow replay", "Moment"), ("Back to the stack", "Lean"))
  (wobble, slant) = each((0.0, 0.0), (0.0, 0.95), (0.0, 1.0), (9.0, 0.0))
  tab = open_phone(390, short_screen)
  tab.set_reduced_motion(true)
  press_drop(tab)
  tab.click("Dismiss")
  tab.click(opener)
  var scrolled = List<Text>()
  for name in tab_stops(tab, "button, input") {
    tab.focus(name)
    if swipe(tab, 1.0, wobble, slant) or swipe(tab, -1.0, wobble, slant) { scrolled.push(name) }
  }

  // An exact diagonal is as much a drag as a scroll, and the browser may take it for either.
  if slant < 1.0 { expect scrolled.has(slider) }
}

test "nothing that's clicked at random breaks the page" {
  set_time_limit(3m)
  tab = open_tab("/")
  tab.set_frame_rate(4)
  tab.run_random_steps(60)
  expect Set.of(stacked(tab)).size == stacked(tab).size
}
