import test_tabs { BrowserTab, open_tab, wait }

import ../helpers { dare_had, drawn_at, drop_and_skip, listed, pick, stacked, take_dare }
import ../rules/dares { Dare }

with test_tabs

test "a copied link sets up the same stack and lean for a friend" {
  tab = open_tab("/")
  pick(tab, ["Ping-pong ball"])
  tab.type("Lean", "-7")
  tab.click("Copy a link to this stack")
  query = "/?stack=basketball-baseball-ping_pong&lean=-7"
  expect (tab.copied() else "").ends_with(query)

  friend = open_tab(query, browser: "friend")
  expect stacked(friend) == stacked(tab) and friend.is_visible("3.5° west")
}

test "a reload keeps the player's stack, and doesn't go back to the link's" {
  tab = open_tab("/?stack=bowling&lean=0")
  pick(tab, ["Golf ball", "Marble"])
  wait(1s)
  tab.reload()
  expect stacked(tab) == ["Pea", "Marble", "Golf ball", "Bowling ball"]
}

fn setup(tab: BrowserTab) -> (List<Text>, Text) { (stacked(tab), tab.value("Lean")) }

type Change = emptied | reordered | leaned | rebuilt

test "however the stack or the lean was changed, the page's address brings it back" {
  set_time_limit(2m)
  tab = open_tab("/")
  tab.store(:local, "record", `{"feet": 9, "balls": ["golf"], "lean": -3}`)
  opening = setup(tab)
  match Change.all[each(0..4)] {
    :emptied => pick(tab, ["Basketball", "Baseball"])
    :reordered => for key in ["space", "down", "space"] { tab.press_in("Move Baseball", key) }
    :leaned => tab.type("Lean", "-24")
    :rebuilt => tab.click("Record: 9 ft")
  }

  wait(1s)
  expect setup(tab) != opening and setup(open_tab(tab.address())) == setup(tab)
}

test "a link can't repeat a ball, add a sixth or lean too far" {
  tab = open_tab("/?stack=golf-golf-pea-anvil-yarn-jacks-marble-pumpkin-bowling&lean=90")
  expect stacked(tab)
    == ["Pea", "Prize pumpkin", "Marble", "Jacks ball", "Ball of yarn", "Golf ball"]
  expect tab.is_visible("3.0° east")
}

const big_gun_query = "/?stack=rubber_bands-cannonball-croquet-jacks-marble&lean=23"

test "a copied link gives a friend the dare too, with its goal in the picture" {
  tab = open_tab("/?stack=")
  take_dare(tab, "Big gun")
  pick(tab, ["Rubber-band ball", "Cannonball", "Croquet ball", "Jacks ball", "Marble"])
  tab.type("Lean", "23")
  tab.click("Copy a link to this stack")
  query = "{big_gun_query}&dare=big_gun"
  expect (tab.copied() else "").ends_with(query)

  friend = open_tab(query, browser: "friend")
  expect setup(friend) == setup(tab) and dare_had(friend) == ["Big gun"]
  mark = drawn_at(friend, ".goal-mark")
  expect 0.0 < mark.x < 700.0 and 0.0 < mark.y < 700.0
  expect listed(friend) == ["0 of 8 won"]
  drop_and_skip(friend)
  expect listed(friend) == ["1 of 8 won", "Big gun: Dare won!"]
}

test "a link with an unknown dare, or with none, gives just its stack and its lean" {
  tab = open_tab(big_gun_query + each("&dare=big_gnu", "&dare=", ""))
  expect setup(tab)
    == (["Pea", "Marble", "Jacks ball", "Croquet ball", "Cannonball", "Rubber-band ball"], "23")
  expect dare_had(tab) == []
}

test "even the quickest reload keeps whichever dare was taken, or that it was put down" {
  set_time_limit(2m)
  tab = open_tab("/")
  for dare in Dare.all {
    take_dare(tab, dare.label)
    tab.reload()
    expect dare_had(tab) == [dare.label]
  }

  tab.click("Put it down")
  tab.reload()
  expect dare_had(tab) == []
}
