// A drop is praised only for what it won, and the player still holds.
import test_tabs { BrowserTab, css, open_tab, role, wait }

import ../helpers {
  build, drop_and_skip, link_to, press_drop, ribbons, score, skip_ahead, start_over, starting_over,
  tall_balls, tall_stack, twos_company_win,
}
import ../rules/landmarks { Target }

with test_tabs

const all_but_clouds: List<Target> = Target.all.filter(target => target != :clouds)
const clouds_ribbon = "A blue ribbon for the clouds!"
const every_ribbon = "That's every ribbon in the county. Nobody will ever believe you."
const new_record = "A new record!"

fn store_record(tab: BrowserTab, feet: Int, ringed: [Target]) {
  names = ringed.map(target => "\"{target.name}\"").join(",")
  tab.store(:local, "record", "\{\"feet\": {feet}, \"ribbons\": [{names}]}")
}

// The newest is first.
fn toasted(tab: BrowserTab) -> List<Text> {
  tab.texts(css(".toast")).map(text => text.replace(" ×", ""))
}

fn praise(tab: BrowserTab) -> List<Text> {
  tab.texts(css(".altimeter small, .fanfare")) + toasted(tab)
}

// What the page says that the player holds, in the words of the messages that would announce it.
fn held(tab: BrowserTab) -> List<Text> {
  messages = ribbons(tab).map(name => "A blue ribbon for the {name.lower_ascii()}!")
  if messages.size == 10 { [every_ribbon] + messages } else { messages }
}

test "the last ribbon is celebrated" {
  tab = open_tab("/")
  store_record(tab, 3000, all_but_clouds)
  build(tab, tall_balls)
  tab.type("Lean", "10")
  drop_and_skip(tab)
  expect tab.is_visible(every_ribbon)
}

// The drop wins the clouds' ribbon, so it's owed a message for whatever the player has gained.
test "however a drop is ended, the messages are for just what the player has gained by then" {
  set_time_limit(2m)
  presses: List<Text> = each(
    ["Skip ahead"],
    ["Marble"],
    ["Put back the marble"],
    ["Slow replay"],
    ["Record: 100 ft"],
    ["Kite 450 ft"],
    ["Put it down"],
    ["Dares", "Big gun"],
    starting_over(),
  )

  tab = open_tab(link_to(tall_stack, 7, dare: :lone_hand))
  store_record(tab, 100, each([], all_but_clouds))
  had = held(tab)
  press_drop(tab)
  for name in presses { tab.click(role(:button, name)) }
  expect not tab.is_visible("Skip ahead")
  expect toasted(tab) == held(tab).filter(message => not had.has(message))
}

test "a drop that's ended by starting over gets no praise" {
  tab = open_tab(link_to(tall_stack, 7))
  store_record(tab, 3000, each(all_but_clouds, []))
  press_drop(tab)
  start_over(tab)
  expect praise(tab) == [] and score(tab) == "0 cleared · 0 ribbons"
  tab.reload()
  expect score(tab) == "0 cleared · 0 ribbons"
}

test "a drop is praised as usual if starting over is canceled" {
  set_time_limit(2m)
  tab = open_tab(link_to(tall_stack, 7))
  tab.set_frame_rate(10)
  store_record(tab, 3000, all_but_clouds)
  press_drop(tab)
  start_over(tab, answer: "Cancel")
  expect praise(tab) == []
  wait(13s)
  expect praise(tab) == [new_record, every_ribbon, clouds_ribbon]
}

test "a drop isn't called a new record when another tab has just done better" {
  tab = open_tab("/")
  tab.store(:local, "record", `{"feet": 5000}`, is_heard: false)
  drop_and_skip(tab)
  expect score(tab) == "Record: 5,000 ft, 9 cleared · 0 ribbons"
  expect not tab.is_visible("A new record!")
}

// This drop gets 5,536 feet, and rings the clouds. The other tab saves midway through it, or else
// so soon before it that this one hasn't heard.
test "whatever another tab saves, a drop is only praised for what it won and still holds" {
  set_time_limit(2m)
  (is_midway, others, is_record, is_ribbon): (Bool, Str, Bool, Bool) = each(
    (false, `{"feet": 5535, "ribbons": ["barn"]}`, true, true),
    (false, `{"feet": 5536}`, false, true),
    (false, `{"feet": 5623, "ribbons": ["clouds"]}`, false, false),
    (true, `{"feet": 5536, "ribbons": ["barn", "clouds"]}`, true, true),
    (true, `{"feet": 5623, "ribbons": ["clouds"]}`, false, true),
    (true, `{}`, false, false),
  )

  tab = open_tab(link_to(tall_stack, 10))
  if not is_midway { tab.store(:local, "record", others, is_heard: false) }
  press_drop(tab)
  if is_midway { tab.store(:local, "record", others) }
  skip_ahead(tab)
  expect tab.is_visible("A new record!") == is_record
  expect tab.is_visible("A blue ribbon for the clouds!") == is_ribbon
  expect not tab.is_visible("A blue ribbon for the barn!")
}

test "a drop that hits no ring isn't praised for the last ribbon that another tab wins" {
  set_time_limit(2m)
  (first, second) = (open_tab(link_to(tall_stack, 5)), open_tab(link_to(tall_stack, 7)))
  for tab in [first, second] { tab.set_frame_rate(10) }
  store_record(first, 3000, all_but_clouds)
  press_drop(first)
  drop_and_skip(second)
  expect toasted(second) == [every_ribbon, clouds_ribbon]
  wait(13s)
  expect not first.is_visible("Skip ahead") and toasted(first) == []
  expect first.texts(css(".score")) == ["10 cleared · 10 ribbons"]
}

test "a record and a dare aren't praised once another tab has started over" {
  is_midway = each(false, true)
  (first, second) = (open_tab("{twos_company_win}&dare=twos_company"), open_tab("/"))
  press_drop(first)
  if not is_midway {
    skip_ahead(first)
    expect praise(first) == [new_record, "Dare won!"]
  }

  start_over(second)
  if is_midway { skip_ahead(first) }
  expect praise(first) == [] and score(first) == "0 cleared · 0 ribbons"
}

test "praise comes back with a prize that's won again, but not for a record that was lost in mid-air" {
  set_time_limit(2m)
  is_midway = each(false, true)
  link = "{twos_company_win}&dare=twos_company"
  (first, second) = (open_tab(link), open_tab(link))
  press_drop(first)
  if not is_midway { skip_ahead(first) }
  start_over(second)
  if is_midway { skip_ahead(first) }
  drop_and_skip(second)
  expect score(first) == score(second)
  expect first.is_visible("Dare won!") and first.is_visible(new_record) == not is_midway
}

type OtherTab = wins_every_ribbon | beats_the_record | starts_over

// One drop gets 46 feet, and wins the barn's ribbon and its dare. The other gets 47, and just
// misses.
test "whatever another tab does, and whenever, the praise is for just what was won and is held" {
  set_time_limit(2m)
  (lean, feet, is_hit) = each((17, 46, true), (14, 47, false))
  had: List<Target> = each(Target.all.filter(target => target != :barn), [:barn])
  (other, is_midway) = (each(OtherTab.all), each(true, false))
  tab = open_tab("/?stack=rubber_bands&lean={lean}&dare=lone_hand")
  store_record(tab, 20, had)
  press_drop(tab)
  if not is_midway {
    skip_ahead(tab)
    for _ in toasted(tab) { tab.click(css(".toast:first-of-type button")) }
  }

  match other {
    :wins_every_ribbon => store_record(tab, feet, Target.all)
    :beats_the_record => store_record(tab, 100, [:barn])
    :starts_over => for key in ["record", "tries"] { tab.store(:local, key, "\{}") }
  }

  if is_midway { skip_ahead(tab) }
  var owed = List<Text>()
  if tab.is_visible("Record: {feet} ft") { owed.push(new_record) }
  if is_hit and tab.texts(css("#dares small")) == ["1/8"] { owed.push("Dare won!") }
  if is_midway and is_hit and not had.has(:barn) {
    owed += held(tab).filter(message => message == every_ribbon or message.contains("barn"))
  }

  expect praise(tab) == owed
}
