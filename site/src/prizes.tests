import test_tabs { BrowserTab, css, open_tab, role, wait }

import ./helpers {
  altimeter, build, dare_had, drop_and_skip, dud_stack, link_to, listed, open_still, open_watched,
  pick, press_drop, ribbons, skip_ahead, stacked, start_over, starting_over, take_dare, tall_balls,
  tall_stack, verdict,
}
import ./rules/landmarks { Target }

with test_tabs

fn score(tab: BrowserTab) -> Text { tab.texts(css(".record, .score")).join(", ") }

test "a drop counts once it's over, even if it's cut short" {
  tab = open_tab("/")
  press_drop(tab)
  wait(300ms)
  expect score(tab) == "0 cleared · 0 ribbons"
  tab.type("Lean", "-24")
  expect score(tab) == "Record: 40 ft, 2 cleared · 0 ribbons"
  expect tab.texts(css(".ladder button:has(.cleared) b")) == ["Barn", "Porch roof"]
}

test "a ring that's been flown through is still won if the page is reloaded before the pea lands" {
  set_time_limit(2m)
  tab = open_watched()
  build(tab, tall_balls)
  tab.type("Lean", "10")
  press_drop(tab)
  wait(10500ms)
  expect tab.texts(css(".won text")) == ["Clouds, 5,280 ft"] and tab.is_visible("Skip ahead")
  tab.reload()
  expect score(tab) == "Record: 5,536 ft, 10 cleared · 1 ribbon"
}

// A browser can end a page with no warning, so the drop has to be safe without the page's help.
test "from the moment it's let go, a drop is there for the next visit, but isn't given away" {
  set_time_limit(2m)
  tab = open_watched()
  press_drop(tab)
  wait(each(0ms, 1s, 3s))
  expect score(tab) == "0 cleared · 0 ribbons"
  expect score(open_tab("/")) == "Record: 40 ft, 2 cleared · 0 ribbons"
}

test "a record and a ribbon outlast a worse drop and a reload, and the stack can be built again" {
  tab = open_tab("/")
  build(tab, tall_balls)
  tab.type("Lean", "10")
  drop_and_skip(tab)
  expect tab.is_visible("A new record!") and tab.is_visible("A blue ribbon for the clouds!")
  pick(tab, ["Bowling ball"])
  tab.type("Lean", "0")
  drop_and_skip(tab)
  expect not tab.is_visible("A new record!")
  tab.reload()
  expect score(tab) == "Record: 5,536 ft, 10 cleared · 1 ribbon"
  expect ribbons(tab) == ["Clouds"]
  tab.click("Record: 5,536 ft")
  expect stacked(tab)
    == ["Pea", "Marble", "Jacks ball", "Croquet ball", "Bowling ball", "Rubber-band ball"]
  expect tab.is_visible("5.0° east")
}

test "drops that are in the air in two tabs at once both count" {
  (first, second) = (open_tab("/"), open_tab("/"))
  build(first, tall_balls)
  first.type("Lean", "10")
  press_drop(first)
  press_drop(second)
  skip_ahead(first)
  skip_ahead(second)
  expect score(first) == "Record: 5,536 ft, 10 cleared · 1 ribbon" and score(second) == score(first)
}

test "a drop isn't called a new record when another tab has just done better" {
  tab = open_tab("/")
  tab.store(:local, "record", `{"feet": 5000}`, is_heard: false)
  drop_and_skip(tab)
  expect score(tab) == "Record: 5,000 ft, 9 cleared · 0 ribbons"
  expect not tab.is_visible("A new record!")
}

// This drop gets 5,536 feet, and rings the clouds. The other tab saves midway through it, or else
// so soon before it that this one hasn't heard.
test "whatever another tab saves, a drop is only praised for what it won and still holds" {
  set_time_limit(2m)
  (is_midway, others, is_record, is_ribbon): (Bool, Str, Bool, Bool) = each(
    (false, `{"feet": 5535, "ribbons": ["barn"]}`, true, true),
    (false, `{"feet": 5536}`, false, true),
    (false, `{"feet": 5623, "ribbons": ["clouds"]}`, false, false),
    (true, `{"feet": 5536, "ribbons": ["barn", "clouds"]}`, true, true),
    (true, `{"feet": 5623, "ribbons": ["clouds"]}`, false, true),
    (true, `{}`, false, false),
  )

  tab = open_tab(link_to(tall_stack, 10))
  if not is_midway { tab.store(:local, "record", others, is_heard: false) }
  press_drop(tab)
  if is_midway { tab.store(:local, "record", others) }
  skip_ahead(tab)
  expect tab.is_visible("A new record!") == is_record
  expect tab.is_visible("A blue ribbon for the clouds!") == is_ribbon
  expect not tab.is_visible("A blue ribbon for the barn!")
}

test "a drop that's over as soon as it's let go is the one that counts" {
  tab = open_still()
  press_drop(tab)
  build(tab, tall_balls)
  tab.type("Lean", "10")
  press_drop(tab)
  expect score(tab) == "Record: 5,536 ft, 10 cleared · 1 ribbon"
}

fn store_record(tab: BrowserTab, feet: Int, ringed: [Target]) {
  names = ringed.map(target => "\"{target.name}\"").join(",")
  tab.store(:local, "record", "\{\"feet\": {feet}, \"ribbons\": [{names}]}")
}

const all_but_clouds: List<Target> = Target.all.filter(target => target != :clouds)
const clouds_ribbon = "A blue ribbon for the clouds!"
const every_ribbon = "That's every ribbon in the county. Nobody will ever believe you."
const new_record = "A new record!"

test "the last ribbon is celebrated" {
  tab = open_tab("/")
  store_record(tab, 3000, all_but_clouds)
  build(tab, tall_balls)
  tab.type("Lean", "10")
  drop_and_skip(tab)
  expect tab.is_visible(every_ribbon)
}

// The newest is first.
fn toasted(tab: BrowserTab) -> List<Text> {
  tab.texts(css(".toast")).map(text => text.replace(" ×", ""))
}

fn praise(tab: BrowserTab) -> List<Text> {
  tab.texts(css(".altimeter small, .fanfare")) + toasted(tab)
}

test "a drop that's ended by starting over gets no praise" {
  tab = open_tab(link_to(tall_stack, 7))
  store_record(tab, 3000, each(all_but_clouds, []))
  press_drop(tab)
  start_over(tab)
  expect praise(tab) == [] and score(tab) == "0 cleared · 0 ribbons"
  tab.reload()
  expect score(tab) == "0 cleared · 0 ribbons"
}

test "a drop is praised as usual if starting over is canceled" {
  set_time_limit(2m)
  tab = open_tab(link_to(tall_stack, 7))
  tab.set_frame_rate(10)
  store_record(tab, 3000, all_but_clouds)
  press_drop(tab)
  start_over(tab, answer: "Cancel")
  expect praise(tab) == []
  wait(13s)
  expect praise(tab) == [new_record, every_ribbon, clouds_ribbon]
}

// What the page says that the player holds, in the words of the messages that would announce it.
fn held(tab: BrowserTab) -> List<Text> {
  messages = ribbons(tab).map(name => "A blue ribbon for the {name.lower_ascii()}!")
  if messages.size == 10 { [every_ribbon] + messages } else { messages }
}

// The drop wins the clouds' ribbon, so it's owed a message for whatever the player has gained.
test "however a drop is ended, the messages are for just what the player has gained by then" {
  set_time_limit(2m)
  presses: List<Text> = each(
    ["Skip ahead"],
    ["Marble"],
    ["Put back the marble"],
    ["Slow replay"],
    ["Record: 100 ft"],
    ["Kite 450 ft"],
    ["Put it down"],
    ["Dares", "Big gun"],
    starting_over(),
  )

  tab = open_tab(link_to(tall_stack, 7, dare: :lone_hand))
  store_record(tab, 100, each([], all_but_clouds))
  had = held(tab)
  press_drop(tab)
  for name in presses { tab.click(role(:button, name)) }
  expect not tab.is_visible("Skip ahead")
  expect toasted(tab) == held(tab).filter(message => not had.has(message))
}

test "a drop that hits no ring isn't praised for the last ribbon that another tab wins" {
  set_time_limit(2m)
  (first, second) = (open_tab(link_to(tall_stack, 5)), open_tab(link_to(tall_stack, 7)))
  for tab in [first, second] { tab.set_frame_rate(10) }
  store_record(first, 3000, all_but_clouds)
  press_drop(first)
  drop_and_skip(second)
  expect toasted(second) == [every_ribbon, clouds_ribbon]
  wait(13s)
  expect not first.is_visible("Skip ahead") and toasted(first) == []
  expect first.texts(css(".score")) == ["10 cleared · 10 ribbons"]
}

test "a record and a dare aren't praised once another tab has started over" {
  is_midway = each(false, true)
  (first, second) = (open_tab("{twos_company_win}&dare=twos_company"), open_tab("/"))
  press_drop(first)
  if not is_midway {
    skip_ahead(first)
    expect praise(first) == [new_record, "Dare won!"]
  }

  start_over(second)
  if is_midway { skip_ahead(first) }
  expect praise(first) == [] and score(first) == "0 cleared · 0 ribbons"
}

type OtherTab = wins_every_ribbon | beats_the_record | starts_over

// One drop gets 46 feet, and wins the barn's ribbon and its dare. The other gets 47, and just
// misses.
test "whatever another tab does, and whenever, the praise is for just what was won and is held" {
  set_time_limit(2m)
  (lean, feet, is_hit) = each((17, 46, true), (14, 47, false))
  had: List<Target> = each(Target.all.filter(target => target != :barn), [:barn])
  (other, is_midway) = (each(OtherTab.all), each(true, false))
  tab = open_tab("/?stack=rubber_bands&lean={lean}&dare=lone_hand")
  store_record(tab, 20, had)
  press_drop(tab)
  if not is_midway {
    skip_ahead(tab)
    for _ in toasted(tab) { tab.click(css(".toast:first-of-type button")) }
  }

  match other {
    :wins_every_ribbon => store_record(tab, feet, Target.all)
    :beats_the_record => store_record(tab, 100, [:barn])
    :starts_over => for key in ["record", "tries"] { tab.store(:local, key, "\{}") }
  }

  if is_midway { skip_ahead(tab) }
  var owed = List<Text>()
  if tab.is_visible("Record: {feet} ft") { owed.push(new_record) }
  if is_hit and tab.texts(css("#dares small")) == ["1/8"] { owed.push("Dare won!") }
  if is_midway and is_hit and not had.has(:barn) {
    owed += held(tab).filter(message => message == every_ribbon or message.contains("barn"))
  }

  expect praise(tab) == owed
}

const thud = "Thud. That pea never rose an inch, and I won't say it did."

test "a dud has no height and sets no record, but keeps its trail, its tip and its replay" {
  set_time_limit(2m)
  tab = open_tab(link_to(dud_stack, each(-16, 0)))
  tab.set_frame_rate(10)
  press_drop(tab)
  while tab.is_visible("Skip ahead") {
    expect altimeter(tab) == []
    wait(100ms)
  }

  expect tab.texts(css(".ending, .subtitle")) == [thud, thud]
  expect altimeter(tab) == [] and not tab.is_visible("A new record!")
  expect score(tab) == "0 cleared · 0 ribbons"
  expect tab.count(css(".trail.latest")) == 1 and tab.has_text(css(".tip"), "outweighs")
  tab.click("Slow replay")
  wait(2s)
  expect tab.has_text(css(".caption"), "Knock ")
  tab.reload()
  expect score(tab) == "0 cleared · 0 ribbons"
}

test "a pea that rises just over an inch sets a record, which a taller dud doesn't beat" {
  tab = open_tab("/?stack=rubber_bands-bowling-pumpkin&lean=16")
  drop_and_skip(tab)
  expect tab.texts(css(".ending"))
    == ["It got 6 feet up, and came down 3 feet to the east. Even I can't stretch that."]
  expect altimeter(tab) == ["6 ft"] and tab.is_visible("A new record!")

  build(tab, [:pumpkin, :rubber_bands, :bowling, :croquet, :cannonball])
  tab.type("Lean", "0")
  drop_and_skip(tab)
  expect not tab.is_visible("A new record!") and tab.texts(css(".ending")) == [thud]
  tab.click("Record: 6 ft")
  expect stacked(tab) == ["Pea", "Prize pumpkin", "Bowling ball", "Rubber-band ball"]
  expect tab.is_visible("8.0° east")
}

// These peas rise 0.89, 0.99996, 1.00003 and 1.10 inches. No drop is nearer than the middle two.
test "whatever is saved, the tale, the picture and the record agree on whether a drop is a dud" {
  set_time_limit(3m)
  (query, is_dud): (Str, Bool) = each(
    ("stack=rubber_bands-bowling-pumpkin&lean=20", true),
    ("stack=rubber_bands-ping_pong-marble-golf-pumpkin&lean=-22", true),
    ("stack=cannonball-croquet-basketball-jacks-rubber_bands&lean=-1", false),
    ("stack=rubber_bands-bowling-pumpkin&lean=16", false),
  )

  before: Str? = each(none, some(`{"feet": 1, "ribbons": ["kite", "barn"]}`), some("unreadable"))
  tab = open_tab("/?{query}")
  tab.store(:local, "record", before)
  drop_and_skip(tab)
  expect tab.has_text(css(".ending"), thud) == is_dud and altimeter(tab).is_empty() == is_dud
  expect tab.is_visible("A new record!") == not is_dud
  expect (tab.stored(:local, "record") == before) == is_dud
}

test "a record that's already saved is kept, even though its stack is a dud" {
  tab = open_tab("/")
  balls = `["pumpkin", "rubber_bands", "bowling", "croquet", "cannonball"]`
  tab.store(:local, "record", "\{\"feet\": 9, \"balls\": {balls}, \"lean\": -16}")
  tab.click("Record: 9 ft")
  drop_and_skip(tab)
  expect tab.texts(css(".ending")) == [thud] and not tab.is_visible("A new record!")
  tab.reload()
  expect score(tab) == "Record: 9 ft, 0 cleared · 0 ribbons"
}

test "no other control lowers the record or takes a ribbon away" {
  set_time_limit(2m)
  tab = open_tab(link_to(tall_stack, 10))
  drop_and_skip(tab)
  won = "Record: 5,536 ft, 10 cleared · 1 ribbon"
  controls: List<Text> = [
    "Slow replay",
    "Close",
    "How to play",
    "Got it",
    "Turn the sound off",
    "Copy a link to this stack",
    "Kite 450 ft , cleared",
    "Record: 5,536 ft",
  ]

  for control in controls + starting_over(answer: "Cancel") {
    tab.click(role(:button, control))
    expect score(tab) == won
  }

  tab.reload()
  expect score(tab) == won
}

test "starting over asks first" {
  tab = open_tab("/")
  drop_and_skip(tab)
  pick(tab, ["How to play", "Start over"])
  expect tab.is_visible("Forget your record, your ribbons and your best tries at the dares?")
  tab.click("Cancel")
  expect score(tab) == "Record: 40 ft, 2 cleared · 0 ribbons"
  pick(tab, ["Start over", "Forget them", "Got it"])
  expect score(tab) == "0 cleared · 0 ribbons"
}

test "a saved record that was tampered with can't stack a ball twice" {
  tab = open_tab("/")
  tab.store(:local, "record", `{"feet": 9, "balls": ["golf", "golf", "pea"]}`)
  tab.click("Record: 9 ft")
  expect stacked(tab) == ["Pea", "Golf ball"]
}

const lone_hand_win = "/?stack=rubber_bands&lean=17"
const twos_company_win = "/?stack=rubber_bands-jacks&lean=0"

test "a try isn't shown in mid-air, and counts only for the dare that it was let go on" {
  tab = open_tab(twos_company_win)
  tab.set_frame_rate(10)
  take_dare(tab, "Two's company")
  press_drop(tab)
  wait(2s)
  expect verdict(tab) == "" and listed(tab) == ["0 of 8 won"]
  expect tab.texts(css("#dares small")) == ["0/8"] and tab.is_visible("Skip ahead")
  take_dare(tab, "Noon express")
  expect verdict(tab) == "" and not tab.is_visible("Skip ahead")
  expect listed(tab) == ["1 of 8 won", "Two's company: Dare won!"]
  expect tab.texts(css("#dares small")) == ["1/8"]
}

test "a dare is still won, and still had, if the page is reloaded while the pea's in the air" {
  tab = open_tab(twos_company_win)
  tab.set_frame_rate(10)
  take_dare(tab, "Two's company")
  press_drop(tab)
  wait(each(0s, 2s))
  tab.reload()
  expect listed(tab) == ["1 of 8 won", "Two's company: Dare won!"]
  expect dare_had(tab) == ["Two's company"]
}

// This is just what the page saved before it had dares.
const old_record = `{"feet":5536,"balls":["rubber_bands","bowling","croquet","jacks","marble"],"lean":10,"ribbons":["clouds"]}`

test "an old record and two tabs' wins are all kept, until a yes to starting over" {
  set_time_limit(2m)
  (first, second) = (open_tab(lone_hand_win), open_tab(twos_company_win))
  first.store(:local, "record", old_record)
  first.reload()
  expect score(first) == "Record: 5,536 ft, 10 cleared · 1 ribbon"
  expect listed(first) == ["0 of 8 won"]
  for (tab, dare) in [(first, "Lone hand"), (second, "Two's company")] {
    take_dare(tab, dare)
    drop_and_skip(tab)
  }

  both: List<Text> = ["2 of 8 won", "Lone hand: Dare won!", "Two's company: Dare won!"]
  for tab in [first, second] { tab.reload() }
  expect listed(first) == both and listed(second) == both

  start_over(first, answer: "Cancel")
  expect listed(first) == both and score(first) == "Record: 5,536 ft, 10 cleared · 2 ribbons"

  start_over(first)
  for tab in [first, second] {
    expect listed(tab) == ["0 of 8 won"] and score(tab) == "0 cleared · 0 ribbons"
  }
}

test "tries that are in the air in three tabs at once leave the best at each dare" {
  set_time_limit(2m)
  tabs = [
    open_tab("{twos_company_win}&dare=twos_company"),
    open_tab("{lone_hand_win}&dare=lone_hand"),
    open_tab("/?stack=bowling-jacks&lean=0&dare=twos_company"),
  ]

  for tab in tabs { press_drop(tab) }
  for tab in tabs { skip_ahead(tab) }
  expect verdict(tabs[2]) == "13 ft too low"
  for tab in tabs {
    expect listed(tab) == ["2 of 8 won", "Lone hand: Dare won!", "Two's company: Dare won!"]
  }
}

test "a try doesn't undo another tab's win that this one hasn't heard of" {
  tab = open_tab("/?stack=bowling-jacks&lean=0&dare=twos_company")
  won = `{"setups": [["twos_company", {"balls": ["rubber_bands", "jacks"], "lean": 0}]]}`
  tab.store(:local, "tries", won, is_heard: false)
  drop_and_skip(tab)
  tab.reload()
  expect listed(tab) == ["1 of 8 won", "Two's company: Dare won!"]
}

test "no other control loses a best try" {
  set_time_limit(2m)
  tab = open_tab("{lone_hand_win}&dare=lone_hand")
  drop_and_skip(tab)
  for control in [
    "Slow replay",
    "Close",
    "Turn the sound off",
    "Copy a link to this stack",
    "Record: 46 ft",
    "Put it down",
    "Dares",
    "Big gun",
    "Dares",
    "Build your best try at Lone hand",
    "Put back the rubber-band ball",
    "Let ’er drop!",
    "Skip ahead",
  ] {
    tab.click(role(:button, control))
  }

  tab.reload()
  expect listed(tab) == ["1 of 8 won", "Lone hand: Dare won!"]
}

test "starting over in mid-air forgets that try too, and shows no verdict" {
  tab = open_tab("{lone_hand_win}&dare=lone_hand")
  press_drop(tab)
  start_over(tab)
  expect listed(tab) == ["0 of 8 won"] and verdict(tab) == "" and dare_had(tab) == ["Lone hand"]
}
