import test_tabs { open_tab, wait }

import ../helpers { pick, stacked }

with test_tabs

test "a copied link sets up the same stack and lean for a friend" {
  tab = open_tab("/")
  pick(tab, ["Ping-pong ball"])
  tab.type("Lean", "-7")
  tab.click("Copy a link to this stack")
  query = "/?stack=basketball-baseball-ping_pong&lean=-7"
  expect (tab.copied() else "").ends_with(query)

  friend = open_tab(query, browser: "friend")
  expect stacked(friend) == stacked(tab) and friend.is_visible("3.5° west")
}

test "a reload keeps the player's stack, and doesn't go back to the link's" {
  tab = open_tab("/?stack=bowling&lean=0")
  pick(tab, ["Golf ball", "Marble"])
  wait(1s)
  tab.reload()
  expect stacked(tab) == ["Pea", "Marble", "Golf ball", "Bowling ball"]
}

test "a link can't repeat a ball, add a sixth or lean too far" {
  tab = open_tab("/?stack=golf-golf-pea-anvil-yarn-jacks-marble-pumpkin-bowling&lean=90")
  expect stacked(tab)
    == ["Pea", "Prize pumpkin", "Marble", "Jacks ball", "Ball of yarn", "Golf ball"]
  expect tab.is_visible("3.0° east")
}
