import test_tabs { BrowserTab, css, wait }

import ../helpers { open_phone, press_drop }

with test_tabs

// The lean in words, on the slider and in the address.
fn lean(tab: BrowserTab) -> (Text, Text, Text) {
  wait(300ms)
  (tab.texts(css(".controls b")).join(""), tab.value("Lean"), tab.address().cut_last('=').1 else "")
}

test "a swipe up from the lean's slider only scrolls, but a tap or a sideways drag sets the lean" {
  set_time_limit(2m)
  is_in_mid_air = each(false, true)
  tab = open_phone(390, 800)
  if is_in_mid_air {
    press_drop(tab)
    wait(3s)
  }

  slider = tab.bounding_box("Lean")
  middle = slider.height / 2.0
  tab.finger_down("Lean", slider.width / 5.0, middle)
  tab.finger_move("Lean", slider.width / 5.0, middle - 250.0)
  tab.finger_up()
  expect tab.bounding_box("Lean").y < slider.y - 200.0
  expect lean(tab) == ("3.5° east", "7", "7") and tab.is_visible("Skip ahead") == is_in_mid_air

  tab.tap("Lean")
  expect lean(tab) == ("upright", "0", "0")
  tab.finger_down("Lean", slider.width / 2.0, middle)
  tab.finger_move("Lean", slider.width, middle)
  expect lean(tab) == ("12.0° east", "24", "24")
  tab.finger_up()
  expect lean(tab) == ("12.0° east", "24", "24")
}
