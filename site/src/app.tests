import test_tabs { css, open_tab, wait }

import ./helpers { drawn_at, drop_and_skip, measured, pick, stacked }

with test_tabs

test "a ball that's picked goes under the pea, and picking it again puts it back" {
  tab = open_tab("/")
  pick(tab, ["Marble"])
  expect stacked(tab) == ["Pea", "Marble", "Baseball", "Basketball"]
  expect tab.texts(css(".pile .entry small"))
    == ["0.01 oz · 96%", "0.2 oz · 95%", "5 oz · 55%", "1.4 lb · 80%"]
  pick(tab, ["Marble"])
  tab.click("Put back the basketball")
  expect stacked(tab) == ["Pea", "Baseball"]
  expect tab.texts(css(".chest [aria-pressed=true] b")) == ["Baseball"]
  expect tab.texts(css(".tally")) == ["1 of 5"]
}

test "a sixth ball is refused, with the reason" {
  tab = open_tab("/")
  pick(tab, ["Golf ball", "Jacks ball", "Marble", "Cannonball"])
  expect stacked(tab) == ["Pea", "Marble", "Jacks ball", "Golf ball", "Baseball", "Basketball"]
  expect tab.is_visible("Five balls is the limit. Put one back first.")
}

test "the stack can be reordered" {
  tab = open_tab("/")
  pick(tab, ["Cannonball"])
  tab.press_in("Move Cannonball", "space")
  for key in ["down", "down", "space"] { tab.press(key) }
  expect stacked(tab) == ["Pea", "Baseball", "Basketball", "Cannonball"]
}

// The pea's center is 35 inches along the stack, whose foot is 6 feet up.
test "the picture leans the stack as the slider says" {
  tab = open_tab("/")
  tab.type("Lean", "-24")
  expect tab.is_visible("12.0° west")
  pea = measured(tab, "pea")
  expect pea.x.is_near(-0.61, 0.02) and pea.y.is_near(8.85, 0.02)
}

test "picking a target brings its ring into the picture, and changing the stack comes back" {
  tab = open_tab("/")
  expect not tab.is_visible("Clouds, 5,280 ft")
  tab.click(css(".ladder [data-target=clouds]"))
  wait(2s)
  ring = drawn_at(tab, ".ring[data-target=clouds]")
  expect tab.is_visible("Clouds, 5,280 ft") and 0.0 < ring.x < 700.0 and 0.0 < ring.y < 700.0
  pick(tab, ["Marble"])
  wait(2s)
  expect tab.is_visible("Porch roof, 16 ft") and not tab.is_visible("Clouds, 5,280 ft")
}

test "the instructions explain dares" {
  tab = open_tab("/")
  tab.click("How to play")
  expect tab.texts(css(".help li b")) == ["Stack", "Drop", "Lean", "Replay", "Take a dare"]
}

test "the page fits a phone and a tablet" {
  tab = open_tab("/")
  tab.resize(each(340, 768), 800)
  drop_and_skip(tab)
  expect not tab.overflows_horizontally(css("html"))
  tab.click("Slow replay")
  expect not tab.overflows_horizontally(css("dialog"))
}

test "nothing that's clicked at random breaks the page" {
  set_time_limit(3m)
  tab = open_tab("/")
  tab.set_frame_rate(4)
  tab.run_random_steps(60)
  expect Set.of(stacked(tab)).size == stacked(tab).size
}
