import random
import test_tabs { BrowserTab, becomes_true, css, open_tab, wait }

import ../helpers {
  altimeter, build, drawn_at, drop_and_skip, drop_linked, open_still, open_watched, pick,
  press_drop, start_over, take_dare, tall_balls, tall_stack,
}
import ../rules/balls { chest }
import ../rules/drop { Drop }
import ../rules/stack { Stack }
import ../rules/tale { Tale }

with test_tabs

// In the close-up, 23 feet fill the 630 units above the ground.
test "a ring is drawn where it's judged, and at the same size" {
  tab = open_tab("/")
  radius = (tab.attribute(css("[data-target=porch] .hoop"), "r") else "").to_float()
    else panic("no radius")
  expect (radius * 23.0 / 630.0).is_near(2.0, 0.01)
  expect ((630.0 - drawn_at(tab, ".ring[data-target=porch]").y) * 23.0 / 630.0).is_near(18.0, 0.01)
}

fn number(tab: BrowserTab, selector: Str, attribute: Str) -> F64 {
  (tab.attribute(css(selector), attribute) else "").to_float() else panic("not a number")
}

// The marks are measured against the picture's own ring for a target that's in view.
test "taking a dare brings its goal into the picture, marked where it's judged" {
  set_time_limit(2m)
  (name, ruler, east, up): (Str, Target, F64, F64) = each(
    ("Lone hand", :barn, 30.0, 39.0),
    ("Two's company", :steeple, -170.0, 240.0),
    ("Pocketful", :pine, 92.0, 142.0),
    ("Pumpkin pie", :geese, -380.0, 850.0),
    ("Needle in the haystack", :windmill, -90.5, 0.0),
    ("Topsy-turvy", :kite, 230.0, 450.0),
    ("Noon express", :kite, 420.5, 0.0),
    ("Big gun", :mountain, 1_150.0, 1_725.0),
  )

  tab = open_still()
  take_dare(tab, name)
  ring = drawn_at(tab, ".ring[data-target={ruler.name}]")
  scale = number(tab, "[data-target={ruler.name}] .hoop", "r") / ruler.ring_radius
  mark = drawn_at(tab, ".goal-mark")
  expect 50.0 < mark.x < 650.0 and 50.0 < mark.y < 650.0
  expect ((mark.x - ring.x) / scale + ruler.east).is_near(east, 0.2 / scale)
  expect ((630.0 - mark.y) / scale).is_near(up, 0.2 / scale)
  tab.click("Put it down")
  expect tab.count(css(".goal-mark")) == 0
}

// She calls 92.7 feet 92, so 88 to 92 feet is a strip that's five feet wide.
test "a landing's mark covers just the ground that wins" {
  tab = open_still()
  take_dare(tab, "Needle in the haystack")
  scale = number(tab, "[data-target=windmill] .hoop", "r") / 7.0
  expect (number(tab, ".goal-mark rect", "width") / scale).is_near(5.0, 0.01)
}

test "her ending doesn't hide a landing's mark" {
  tab = open_tab("/?stack=cannonball-basketball-yarn-marble&lean=-21&dare=needle")
  tab.set_reduced_motion(true)
  tab.resize(each(360, 768, 1280), 700)
  press_drop(tab)
  strip = tab.bounding_box(css(".goal-mark rect"))
  expect strip.y + strip.height / 2.0 < tab.bounding_box(css(".subtitle")).y
}

test "on a phone, taking a dare brings the picture back onto the screen" {
  tab = open_tab("/")
  tab.resize(360, 660)
  tab.scroll_by(css(".picture"), 0.0, 500.0)
  wait(500ms)
  expect tab.bounding_box(css(".stage")).y < -100.0
  take_dare(tab, "Big gun")
  wait(1s)
  expect tab.bounding_box(css(".stage")).y > -1.0
}

test "a ring turns blue as the pea goes through it, and stays so" {
  set_time_limit(2m)
  tab = open_watched()
  build(tab, tall_balls)
  tab.type("Lean", "10")
  press_drop(tab)
  wait(7s)
  expect tab.count(css(".won")) == 0 and tab.count(css(".subtitle")) == 0
  wait(3500ms)
  expect tab.texts(css(".won text")) == ["Clouds, 5,280 ft"]
  expect tab.has_text(css(".subtitle"), "It poked a hole in the clouds")
  wait(3s)
  expect tab.texts(css(".won text")) == ["Clouds, 5,280 ft"]
  wait(1s)
  expect tab.has_text(css(".subtitle"), "It got 5,536 feet up")
}

test "the focus goes from Skip ahead to Back to the stack, and from there to the next drop" {
  tab = open_tab("/")
  tab.press_in("Let ’er drop!", "enter")
  tab.press_in("Skip ahead", each("enter", "space"))
  expect tab.is_focused("Back to the stack")
  tab.press("enter")
  expect tab.is_focused("Let ’er drop!") and tab.count(css(".trail.earlier")) == 0
}

test "a pea that lands by itself moves the focus only if it's on Skip ahead" {
  set_time_limit(2m)
  tab = open_watched()
  tab.press_in("Let ’er drop!", "enter")
  tab.focus("Skip ahead")
  wait(7s)
  expect tab.is_focused("Back to the stack")
  tab.press_in("Let ’er drop!", "enter")
  wait(7s)
  expect tab.is_visible("Back to the stack") and tab.is_focused("Let ’er drop!")
}

// The window is too short to show both the corner button and the one that drops the stack. There's
// a record already, since the first one makes the masthead taller, which moves the page a pixel.
test "handing the focus on never scrolls the page" {
  set_time_limit(2m)
  tab = open_tab("/")
  tab.resize(390, 300)
  tab.store(:local, "record", `{"feet": 100}`)
  tab.set_frame_rate(10)
  press_drop(tab)
  tab.focus("Skip ahead")
  tab.scroll_by(css(".picture"), 0.0, each(0.0, 2000.0))
  wait(500ms)
  top = tab.bounding_box(css("h1")).y
  if each(true, false) { tab.press("enter") }
  wait(7s)
  expect tab.is_focused("Back to the stack") and tab.bounding_box(css("h1")).y == top
  tab.press("enter")
  wait(1s)
  expect tab.is_focused("Let ’er drop!") and tab.bounding_box(css("h1")).y == top
  expect not (0.0 <= tab.bounding_box("Let ’er drop!").y < 300.0)
}

// The pea peaks at 86 feet after 2.3 seconds, and is closest to the ring after 2.6.
test "a near miss is at the foot of the picture from when it's told until her ending" {
  set_time_limit(2m)
  line = "It missed the owl's ring on the windmill by 2 feet, and he didn't give a hoot."
  tab = open_tab("/?stack=cannonball-jacks&lean=-24")
  tab.set_frame_rate(20)
  press_drop(tab)
  expect becomes_true(10s, () => altimeter(tab) == ["86 ft"])
  expect tab.count(css(".near-miss, .subtitle")) == 0
  expect becomes_true(2s, () => tab.count(css(".tale .near-miss")) == 1)
  for _ in 0..40 {
    expect tab.texts(css(".subtitle.near-miss")) == [line] and tab.count(css(".won, .burst")) == 0
    wait(100ms)
  }

  // The four seconds are counted from the frame after the one that drew the line.
  wait(60ms)
  expect tab.has_text(css(".subtitle:not(.near-miss)"), "It got 86 feet up")
  watched = tab.texts(css(".tale p"))
  drop_and_skip(tab)
  expect tab.texts(css(".tale p")) == watched and watched[4] == line
}

test "a near miss takes a hit's place at the foot of the picture, and doesn't look like it" {
  set_time_limit(2m)
  tab = open_watched()
  drop_linked(tab, tall_stack, 7)
  expect becomes_true(12s, () => tab.count(css(".subtitle")) == 1)
  expect tab.has_text(css(".subtitle:not(.near-miss)"), "It poked a hole in the clouds")
  expect becomes_true(5s, () => tab.count(css(".subtitle.near-miss")) == 1)
  expect tab.has_text(css(".subtitle"), "on Bald Mountain by 15 feet")
}

fn foot(tab: BrowserTab) -> Text { tab.texts(css(".subtitle")).join("") }

fn wait_for_landing(tab: BrowserTab) {
  expect becomes_true(13s, () => not tab.is_visible("Skip ahead"))
}

fn drop_on_the_cat(tab: BrowserTab) { drop_linked(tab, "basketball-baseball", -8) }

const cats_line = "It parted the fur of the cat on the porch, who has not spoken to me since."

const cats_ending =
  "It got 40 feet up, and came down 15 feet to the west. And that's the honest truth."

test "a ring's line outstays the landing, which her tale and the ribbon don't wait for" {
  set_time_limit(2m)
  tab = open_watched()
  drop_on_the_cat(tab)
  expect becomes_true(10s, () => tab.count(css(".tale .ringer")) == 1)
  expect foot(tab) == cats_line
  wait(500ms)
  expect tab.texts(css(".ending, .score")) == [cats_ending, "2 cleared · 1 ribbon"]
  wait(3300ms)
  expect foot(tab) == cats_line
  wait(300ms)
  expect foot(tab) == cats_ending
  drop_and_skip(tab)
  expect foot(tab) == cats_ending
}

test "a second ring's line waits its turn, and her ending waits for that" {
  set_time_limit(2m)
  hit = "It poked a hole in the clouds, and it rained pea soup till Thursday."
  miss = "It missed the goat's ring on Bald Mountain by 15 feet, and he went right on chewing."
  tab = open_watched()
  drop_linked(tab, tall_stack, 7)
  expect becomes_true(12s, () => foot(tab) == hit)
  wait(3800ms)
  expect tab.texts(css(".subtitle:not(.near-miss)")) == [hit]
  expect tab.is_visible("A blue ribbon for the clouds!")
  for pause in [300ms, 3700ms] {
    wait(pause)
    expect tab.texts(css(".subtitle.near-miss")) == [miss]
  }

  wait(300ms)
  expect tab.has_text(css(".subtitle:not(.near-miss)"), "It got 5,580 feet up")
}

test "a line doesn't use up its turn in a hidden tab" {
  set_time_limit(2m)
  tab = open_watched()
  drop_on_the_cat(tab)
  expect becomes_true(10s, () => foot(tab) == cats_line)
  wait(1s)
  tab.hide()
  wait(10s)
  tab.show()
  wait(2800ms)
  expect foot(tab) == cats_line
  wait(300ms)
  expect foot(tab) == cats_ending
}

test "changing the lean clears a line that's outstaying its drop, and the next drop doesn't get it" {
  set_time_limit(2m)
  tab = open_watched()
  drop_linked(tab, "croquet-golf-marble", 2)
  wait_for_landing(tab)
  wait(1s)
  expect foot(tab)
    == "It missed the rooster's ring on the barn by 2 feet,"
      + " and he's been crowing about it ever since."
  tab.type("Lean", "0")
  expect foot(tab) == ""
  press_drop(tab)
  while tab.is_visible("Skip ahead") {
    expect foot(tab) == ""
    wait(100ms)
  }

  expect foot(tab).contains("right where it started")
}

// What should be at the foot, going only by what her panel shows. Time is in tenths of a second.
type Timetable { now: Int = 0, free_at: Int = 0, heard: Size = 0, turns: List<(Int, Text)> = [] }

fn high_points(tab: BrowserTab) -> List<Text> {
  tab.texts(css(".tale :is(.ringer, .near-miss, .ending)"))
}

fn Timetable.watch(edit self, tab: BrowserTab, tenths: Int) {
  for passed in 0..=tenths {
    if passed > 0 {
      wait(100ms)
      @now += 1
    }

    said = high_points(tab)
    for text in said[@heard..] {
      start = max(@now, @free_at)
      @turns.push((start, text))
      @free_at = start + 40
    }

    @heard = said.size
    expect foot(tab) == (@turns.last_where(turn => turn.0 <= @now)?.1 else "")
  }
}

type Control = help | corner | target | replay | dare | lean | start_over | let_go

fn Timetable.press(edit self, tab: BrowserTab, control: Control) {
  was_under_way = tab.is_visible("Skip ahead")
  match control {
    :help => pick(tab, ["How to play", "Got it"])
    :corner => if tab.count(css(".corner")) == 1 { tab.click(css(".corner")) }
    :target => tab.click(css(".ladder [data-target=kite]"))
    :replay => pick(tab, ["Slow replay", "Close"])
    :dare => take_dare(tab, "Big gun")
    :lean => tab.type("Lean", if tab.value("Lean") == "7" { "5" } else { "7" })
    :start_over => start_over(tab)
    :let_go => press_drop(tab)
  }

  said = high_points(tab)
  match (control, was_under_way) {
    (:lean | :start_over, _) | (:corner, false) => self = Timetable { heard: said.size }
    (:corner | :target | :replay | :dare, true) => self = Timetable {
      heard: said.size,
      turns: [(0, said[said.size - 1])],
    }
    (:let_go, false) => self = Timetable {}
    else => {}
  }
}

// A run takes some seconds, so there are two for each control, and the rest is drawn from a seed.
// The control is pressed a while after the first line for a ring, and another a while after that.
test "whatever is pressed, the foot has each ring's line for four seconds, and then her ending" {
  set_time_limit(5m)
  seed = each(0..2 * Control.all.size)
  var rng = random.new(seed)
  played = drop_near_a_ring(edit rng)
  tab = open_watched()
  drop_linked(tab, played.stack.balls.map(ball => ball.name).join("-"), played.lean)
  var timetable = Timetable {}
  while timetable.heard == 0 { timetable.watch(tab, 1) }
  for control in [Control.all[seed / 2], Control.all[rng.below(Control.all.size)]] {
    timetable.watch(tab, rng.below(if seed % 2 == 0 { 5 } else { 40 }))
    timetable.press(tab, control)
  }

  timetable.watch(tab, 90)
}

fn drop_near_a_ring(edit rng: random.Rng) -> Drop {
  loop {
    balls = chest.filter(_ => rng.chance(0.3))
    played = Drop(Stack.of(balls), rng.between(-24, 24))
    if Tale.of(played).lines.any(line => line.is_hit() or line.is_near_miss()) { return played }
  }
}
