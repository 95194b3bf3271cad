// Her lines for rings take turns at the foot of the picture, and then her ending has it.
import random
import test_tabs { BrowserTab, becomes_true, css, open_tab, wait }

import ../helpers {
  altimeter, drop_and_skip, drop_linked, open_watched, pick, press_drop, skip_ahead, start_over,
  take_dare, tall_stack,
}
import ../rules/balls { chest }
import ../rules/drop { Drop }
import ../rules/stack { Stack }
import ../rules/tale { Tale }

with test_tabs

fn foot(tab: BrowserTab) -> Text { tab.texts(css(".subtitle")).join("") }

fn wait_for_landing(tab: BrowserTab) {
  expect becomes_true(13s, () => not tab.is_visible("Skip ahead"))
}

fn drop_on_the_cat(tab: BrowserTab) { drop_linked(tab, "basketball-baseball", -8) }

const cats_line = "It parted the fur of the cat on the porch, who has not spoken to me since."

const cats_ending =
  "It got 40 feet up, and came down 15 feet to the west. And that's the honest truth."

test "a ring's line outstays the landing, which her tale and the ribbon don't wait for" {
  set_time_limit(2m)
  tab = open_watched()
  drop_on_the_cat(tab)
  expect becomes_true(10s, () => tab.count(css(".tale .ringer")) == 1)
  expect foot(tab) == cats_line
  wait(500ms)
  expect tab.texts(css(".ending, .score")) == [cats_ending, "2 cleared · 1 ribbon"]
  wait(3300ms)
  expect foot(tab) == cats_line
  wait(300ms)
  expect foot(tab) == cats_ending
  drop_and_skip(tab)
  expect foot(tab) == cats_ending
}

test "a second ring's line waits its turn, and her ending waits for that" {
  set_time_limit(2m)
  hit = "It poked a hole in the clouds, and it rained pea soup till Thursday."
  miss = "It missed the goat's ring on Bald Mountain by 15 feet, and he went right on chewing."
  tab = open_watched()
  drop_linked(tab, tall_stack, 7)
  expect becomes_true(12s, () => foot(tab) == hit)
  wait(3800ms)
  expect tab.texts(css(".subtitle:not(.near-miss)")) == [hit]
  expect tab.is_visible("A blue ribbon for the clouds!")
  for pause in [300ms, 3700ms] {
    wait(pause)
    expect tab.texts(css(".subtitle.near-miss")) == [miss]
  }

  wait(300ms)
  expect tab.has_text(css(".subtitle:not(.near-miss)"), "It got 5,580 feet up")
}

test "a ring's line gets the same four seconds, however the drop before it ended" {
  set_time_limit(2m)
  tab = open_watched()
  drop_on_the_cat(tab)
  if each(true, false) { skip_ahead(tab) }
  expect becomes_true(12s, () => foot(tab) == cats_ending)
  press_drop(tab)
  expect becomes_true(10s, () => foot(tab) == cats_line)
  wait(3900ms)
  expect foot(tab) == cats_line
  wait(200ms)
  expect foot(tab) == cats_ending
}

// The pea peaks at 86 feet after 2.3 seconds, and is closest to the ring after 2.6.
test "a near miss is at the foot of the picture from when it's told until her ending" {
  set_time_limit(2m)
  line = "It missed the owl's ring on the windmill by 2 feet, and he didn't give a hoot."
  tab = open_tab("/?stack=cannonball-jacks&lean=-24")
  tab.set_frame_rate(20)
  press_drop(tab)
  expect becomes_true(10s, () => altimeter(tab) == ["86 ft"])
  expect tab.count(css(".near-miss, .subtitle")) == 0
  expect becomes_true(2s, () => tab.count(css(".tale .near-miss")) == 1)
  for _ in 0..40 {
    expect tab.texts(css(".subtitle.near-miss")) == [line] and tab.count(css(".won, .burst")) == 0
    wait(100ms)
  }

  // The four seconds are counted from the frame after the one that drew the line.
  wait(60ms)
  expect tab.has_text(css(".subtitle:not(.near-miss)"), "It got 86 feet up")
  watched = tab.texts(css(".tale p"))
  drop_and_skip(tab)
  expect tab.texts(css(".tale p")) == watched and watched[4] == line
}

test "a near miss takes a hit's place at the foot of the picture, and doesn't look like it" {
  set_time_limit(2m)
  tab = open_watched()
  drop_linked(tab, tall_stack, 7)
  expect becomes_true(12s, () => tab.count(css(".subtitle")) == 1)
  expect tab.has_text(css(".subtitle:not(.near-miss)"), "It poked a hole in the clouds")
  expect becomes_true(5s, () => tab.count(css(".subtitle.near-miss")) == 1)
  expect tab.has_text(css(".subtitle"), "on Bald Mountain by 15 feet")
}

test "a line doesn't use up its turn in a hidden tab" {
  set_time_limit(2m)
  tab = open_watched()
  drop_on_the_cat(tab)
  expect becomes_true(10s, () => foot(tab) == cats_line)
  wait(1s)
  tab.hide()
  wait(10s)
  tab.show()
  wait(2800ms)
  expect foot(tab) == cats_line
  wait(300ms)
  expect foot(tab) == cats_ending
}

test "changing the lean clears a line that's outstaying its drop, and the next drop doesn't get it" {
  set_time_limit(2m)
  tab = open_watched()
  drop_linked(tab, "croquet-golf-marble", 2)
  wait_for_landing(tab)
  wait(1s)
  expect foot(tab)
    == "It missed the rooster's ring on the barn by 2 feet,"
      + " and he's been crowing about it ever since."
  tab.type("Lean", "0")
  expect foot(tab) == ""
  press_drop(tab)
  while tab.is_visible("Skip ahead") {
    expect foot(tab) == ""
    wait(100ms)
  }

  expect foot(tab).contains("right where it started")
}

fn high_points(tab: BrowserTab) -> List<Text> {
  tab.texts(css(".tale :is(.ringer, .near-miss, .ending)"))
}

// What should be at the foot, going only by what her panel shows. Time is in tenths of a second.
type Timetable { now: Int = 0, free_at: Int = 0, heard: Size = 0, turns: List<(Int, Text)> = [] }

fn Timetable.watch(edit self, tab: BrowserTab, tenths: Int) {
  for passed in 0..=tenths {
    if passed > 0 {
      wait(100ms)
      @now += 1
    }

    said = high_points(tab)
    for text in said[@heard..] {
      start = max(@now, @free_at)
      @turns.push((start, text))
      @free_at = start + 40
    }

    @heard = said.size
    expect foot(tab) == (@turns.last_where(turn => turn.0 <= @now)?.1 else "")
  }
}

type Control = help | corner | target | replay | dare | lean | start_over | let_go

fn Timetable.press(edit self, tab: BrowserTab, control: Control) {
  was_under_way = tab.is_visible("Skip ahead")
  match control {
    :help => pick(tab, ["How to play", "Got it"])
    :corner => if tab.count(css(".corner")) == 1 { tab.click(css(".corner")) }
    :target => tab.click(css(".ladder [data-target=kite]"))
    :replay => pick(tab, ["Slow replay", "Close"])
    :dare => take_dare(tab, "Big gun")
    :lean => tab.type("Lean", if tab.value("Lean") == "7" { "5" } else { "7" })
    :start_over => start_over(tab)
    :let_go => press_drop(tab)
  }

  said = high_points(tab)
  match (control, was_under_way) {
    (:lean | :start_over, _) | (:corner, false) => self = Timetable { heard: said.size }
    (:corner | :target | :replay | :dare, true) => self = Timetable {
      heard: said.size,
      turns: [(0, said[said.size - 1])],
    }
    (:let_go, false) => self = Timetable {}
    else => {}
  }
}

fn drop_near_a_ring(edit rng: random.Rng) -> Drop {
  loop {
    balls = chest.filter(_ => rng.chance(0.3))
    played = Drop(Stack.of(balls), rng.between(-24, 24))
    if Tale.of(played).lines.any(line => line.is_hit() or line.is_near_miss()) { return played }
  }
}

// A run takes some seconds, so there are two for each control, and the rest is drawn from a seed.
// The control is pressed a while after the first line for a ring, and another a while after that.
test "whatever is pressed, the foot has each ring's line for four seconds, and then her ending" {
  set_time_limit(5m)
  seed = each(0..2 * Control.all.size)
  var rng = random.new(seed)
  played = drop_near_a_ring(edit rng)
  tab = open_watched()
  drop_linked(tab, played.stack.balls.map(ball => ball.name).join("-"), played.lean)
  var timetable = Timetable {}
  while timetable.heard == 0 { timetable.watch(tab, 1) }
  for control in [Control.all[seed / 2], Control.all[rng.below(Control.all.size)]] {
    timetable.watch(tab, rng.below(if seed % 2 == 0 { 5 } else { 40 }))
    timetable.press(tab, control)
  }

  timetable.watch(tab, 90)
}
