// The record and the ribbons: when a drop counts, and what keeps it.
import test_tabs { css, open_tab, role, wait }

import ../helpers {
  build, drop_and_skip, drop_linked, dud_stack, link_to, lone_hand_win, open_still, open_watched,
  pick, press_drop, ribbons, score, skip_ahead, stacked, starting_over, tall_balls, tall_stack,
}

with test_tabs

test "a drop counts once it's over, even if it's cut short" {
  tab = open_tab("/")
  press_drop(tab)
  wait(300ms)
  expect score(tab) == "0 cleared · 0 ribbons"
  tab.type("Lean", "-24")
  expect score(tab) == "Record: 40 ft, 2 cleared · 0 ribbons"
  expect tab.texts(css(".ladder button:has(.cleared) b")) == ["Barn", "Porch roof"]
}

test "a drop that's over as soon as it's let go is the one that counts" {
  tab = open_still()
  press_drop(tab)
  build(tab, tall_balls)
  tab.type("Lean", "10")
  press_drop(tab)
  expect score(tab) == "Record: 5,536 ft, 10 cleared · 1 ribbon"
}

// A browser can end a page with no warning, so the drop has to be safe without the page's help.
test "from the moment it's let go, a drop is there for the next visit, but isn't given away" {
  set_time_limit(2m)
  tab = open_watched()
  press_drop(tab)
  wait(each(0ms, 1s, 3s))
  expect score(tab) == "0 cleared · 0 ribbons"
  expect score(open_tab("/")) == "Record: 40 ft, 2 cleared · 0 ribbons"
}

test "a drop in mid-air holds back another tab's prizes only where it may have won some itself" {
  set_time_limit(2m)
  (link, shows_record, shows_win): (Text, Bool, Bool) = each(
    (link_to("golf", 0, dare: :lone_hand), false, false),
    (link_to("golf", 0, dare: :big_gun), false, true),
    (link_to("golf", 0), false, true),
    (link_to(dud_stack, 0, dare: :pumpkin_pie), true, true),
  )

  (first, second) = (open_tab(link), open_tab("{lone_hand_win}&dare=lone_hand"))
  press_drop(first)
  drop_and_skip(second)
  expect first.is_visible("Skip ahead") and first.is_visible("Record: 46 ft") == shows_record
  expect first.has_text(css("#dares small"), "1/8") == shows_win
}

test "a ring that's been flown through is still won if the page is reloaded before the pea lands" {
  set_time_limit(2m)
  tab = open_watched()
  build(tab, tall_balls)
  tab.type("Lean", "10")
  press_drop(tab)
  wait(10500ms)
  expect tab.texts(css(".won text")) == ["Clouds, 5,280 ft"] and tab.is_visible("Skip ahead")
  tab.reload()
  expect score(tab) == "Record: 5,536 ft, 10 cleared · 1 ribbon"
}

test "a record and a ribbon outlast a worse drop and a reload, and the stack can be built again" {
  tab = open_tab("/")
  build(tab, tall_balls)
  tab.type("Lean", "10")
  drop_and_skip(tab)
  expect tab.is_visible("A new record!") and tab.is_visible("A blue ribbon for the clouds!")
  pick(tab, ["Bowling ball"])
  tab.type("Lean", "0")
  drop_and_skip(tab)
  expect not tab.is_visible("A new record!")
  tab.reload()
  expect score(tab) == "Record: 5,536 ft, 10 cleared · 1 ribbon"
  expect ribbons(tab) == ["Clouds"]
  tab.click("Record: 5,536 ft")
  expect stacked(tab)
    == ["Pea", "Marble", "Jacks ball", "Croquet ball", "Bowling ball", "Rubber-band ball"]
  expect tab.is_visible("5.0° east")
}

test "the record's button, pressed in mid-air, builds the record that there is once that drop ends" {
  set_time_limit(2m)
  tab = open_watched()
  drop_linked(tab, "golf", 0)
  skip_ahead(tab)
  is_tall = each(true, false)
  drop_linked(tab, if is_tall { tall_stack } else { "" }, 7)
  wait(1s)
  expect tab.is_visible("Skip ahead")
  tab.click("Record: 35 ft")
  expect not tab.is_visible("Skip ahead")
  expect tab.is_visible("A blue ribbon for the clouds!") == is_tall
  if is_tall {
    expect tab.is_visible("Record: 5,580 ft") and tab.is_visible("3.5° east")
    expect stacked(tab)[1..] == tall_balls.reversed().map(ball => "{ball.label}")
  } else {
    expect tab.is_visible("Record: 35 ft") and tab.is_visible("upright")
    expect stacked(tab) == ["Pea", "Golf ball"]
  }
}

test "no other control lowers the record or takes a ribbon away" {
  set_time_limit(2m)
  tab = open_tab(link_to(tall_stack, 10))
  drop_and_skip(tab)
  won = "Record: 5,536 ft, 10 cleared · 1 ribbon"
  controls: List<Text> = [
    "Slow replay",
    "Close",
    "How to play",
    "Got it",
    "Turn the sound off",
    "Copy a link to this stack",
    "Kite 450 ft , cleared",
    "Record: 5,536 ft",
  ]

  for control in controls + starting_over(answer: "Cancel") {
    tab.click(role(:button, control))
    expect score(tab) == won
  }

  tab.reload()
  expect score(tab) == won
}

test "a saved record that was tampered with can't stack a ball twice" {
  tab = open_tab("/")
  tab.store(:local, "record", `{"feet": 9, "balls": ["golf", "golf", "pea"]}`)
  tab.click("Record: 9 ft")
  expect stacked(tab) == ["Pea", "Golf ball"]
}

test "drops that are in the air in two tabs at once both count" {
  (first, second) = (open_tab("/"), open_tab("/"))
  build(first, tall_balls)
  first.type("Lean", "10")
  press_drop(first)
  press_drop(second)
  skip_ahead(first)
  skip_ahead(second)
  expect score(first) == "Record: 5,536 ft, 10 cleared · 1 ribbon" and score(second) == score(first)
}
