// Forgetting the record, the ribbons and the best tries. Its effect on praise is in praise.tests.
import test_tabs { open_tab }

import ../helpers {
  dare_had, drop_and_skip, link_to, listed, lone_hand_win, pick, press_drop, score, start_over,
  take_dare, twos_company_win, verdict,
}

with test_tabs

test "starting over asks first" {
  tab = open_tab("/")
  drop_and_skip(tab)
  pick(tab, ["How to play", "Start over"])
  expect tab.is_visible("Forget your record, your ribbons and your best tries at the dares?")
  tab.click("Cancel")
  expect score(tab) == "Record: 40 ft, 2 cleared · 0 ribbons"
  pick(tab, ["Start over", "Forget them", "Got it"])
  expect score(tab) == "0 cleared · 0 ribbons"
}

test "starting over in mid-air forgets that try too, and shows no verdict" {
  tab = open_tab("{lone_hand_win}&dare=lone_hand")
  press_drop(tab)
  start_over(tab)
  expect listed(tab) == ["0 of 8 won"] and verdict(tab) == "" and dare_had(tab) == ["Lone hand"]
}

test "starting over in another tab leaves this one its dare and a miss's verdict, but no prizes" {
  set_time_limit(2m)
  first = open_tab(link_to("rubber_bands", 12))
  take_dare(first, "Lone hand")
  drop_and_skip(first)
  expect verdict(first) == "Missed the ring by 6 ft"
  start_over(open_tab("/"))
  expect dare_had(first) == ["Lone hand"] and verdict(first) == "Missed the ring by 6 ft"
  expect listed(first) == ["0 of 8 won"] and score(first) == "0 cleared · 0 ribbons"
}

// This is just what the page saved before it had dares.
const old_record = `{"feet":5536,"balls":["rubber_bands","bowling","croquet","jacks","marble"],"lean":10,"ribbons":["clouds"]}`

test "an old record and two tabs' wins are all kept, until a yes to starting over" {
  set_time_limit(2m)
  (first, second) = (open_tab(lone_hand_win), open_tab(twos_company_win))
  first.store(:local, "record", old_record)
  first.reload()
  expect score(first) == "Record: 5,536 ft, 10 cleared · 1 ribbon"
  expect listed(first) == ["0 of 8 won"]
  for (tab, dare) in [(first, "Lone hand"), (second, "Two's company")] {
    take_dare(tab, dare)
    drop_and_skip(tab)
  }

  both: List<Text> = ["2 of 8 won", "Lone hand: Dare won!", "Two's company: Dare won!"]
  for tab in [first, second] { tab.reload() }
  expect listed(first) == both and listed(second) == both

  start_over(first, answer: "Cancel")
  expect listed(first) == both and score(first) == "Record: 5,536 ft, 10 cleared · 2 ribbons"

  start_over(first)
  for tab in [first, second] {
    expect listed(tab) == ["0 of 8 won"] and score(tab) == "0 cleared · 0 ribbons"
  }
}
