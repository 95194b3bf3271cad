import test_tabs { BrowserTab, css, open_tab, wait }

import ../helpers { build, drawn_at, open_still, open_watched, press_drop, take_dare, tall_balls }

with test_tabs

// In the close-up, 23 feet fill the 630 units above the ground.
test "a ring is drawn where it's judged, and at the same size" {
  tab = open_tab("/")
  radius = (tab.attribute(css("[data-target=porch] .hoop"), "r") else "").to_float()
    else panic("no radius")
  expect (radius * 23.0 / 630.0).is_near(2.0, 0.01)
  expect ((630.0 - drawn_at(tab, ".ring[data-target=porch]").y) * 23.0 / 630.0).is_near(18.0, 0.01)
}

fn number(tab: BrowserTab, selector: Str, attribute: Str) -> F64 {
  (tab.attribute(css(selector), attribute) else "").to_float() else panic("not a number")
}

// The marks are measured against the picture's own ring for a target that's in view.
test "taking a dare brings its goal into the picture, marked where it's judged" {
  set_time_limit(2m)
  (name, ruler, east, up): (Str, Target, F64, F64) = each(
    ("Lone hand", :barn, 30.0, 39.0),
    ("Two's company", :steeple, -170.0, 240.0),
    ("Pocketful", :pine, 92.0, 142.0),
    ("Pumpkin pie", :geese, -380.0, 850.0),
    ("Needle in the haystack", :windmill, -90.5, 0.0),
    ("Topsy-turvy", :kite, 230.0, 450.0),
    ("Noon express", :kite, 420.5, 0.0),
    ("Big gun", :mountain, 1_150.0, 1_725.0),
  )

  tab = open_still()
  take_dare(tab, name)
  ring = drawn_at(tab, ".ring[data-target={ruler.name}]")
  scale = number(tab, "[data-target={ruler.name}] .hoop", "r") / ruler.ring_radius
  mark = drawn_at(tab, ".goal-mark")
  expect 50.0 < mark.x < 650.0 and 50.0 < mark.y < 650.0
  expect ((mark.x - ring.x) / scale + ruler.east).is_near(east, 0.2 / scale)
  expect ((630.0 - mark.y) / scale).is_near(up, 0.2 / scale)
  tab.click("Put it down")
  expect tab.count(css(".goal-mark")) == 0
}

// She calls 92.7 feet 92, so 88 to 92 feet is a strip that's five feet wide.
test "a landing's mark covers just the ground that wins" {
  tab = open_still()
  take_dare(tab, "Needle in the haystack")
  scale = number(tab, "[data-target=windmill] .hoop", "r") / 7.0
  expect (number(tab, ".goal-mark rect", "width") / scale).is_near(5.0, 0.01)
}

test "her ending doesn't hide a landing's mark" {
  tab = open_tab("/?stack=cannonball-basketball-yarn-marble&lean=-21&dare=needle")
  tab.set_reduced_motion(true)
  tab.resize(each(360, 768, 1280), 700)
  press_drop(tab)
  strip = tab.bounding_box(css(".goal-mark rect"))
  expect strip.y + strip.height / 2.0 < tab.bounding_box(css(".subtitle")).y
}

test "on a phone, taking a dare brings the picture back onto the screen" {
  tab = open_tab("/")
  tab.resize(360, 660)
  tab.scroll_by(css(".picture"), 0.0, 500.0)
  wait(500ms)
  expect tab.bounding_box(css(".stage")).y < -100.0
  take_dare(tab, "Big gun")
  wait(1s)
  expect tab.bounding_box(css(".stage")).y > -1.0
}

test "a ring turns blue as the pea goes through it, and stays so" {
  set_time_limit(2m)
  tab = open_watched()
  build(tab, tall_balls)
  tab.type("Lean", "10")
  press_drop(tab)
  wait(7s)
  expect tab.count(css(".won")) == 0 and tab.count(css(".subtitle")) == 0
  wait(3500ms)
  expect tab.texts(css(".won text")) == ["Clouds, 5,280 ft"]
  expect tab.has_text(css(".subtitle"), "It poked a hole in the clouds")
  wait(3s)
  expect tab.texts(css(".won text")) == ["Clouds, 5,280 ft"]
  wait(1s)
  expect tab.has_text(css(".subtitle"), "It got 5,536 feet up")
}
