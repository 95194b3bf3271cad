import test_tabs { BrowserTab, css, open_tab, role }

with test_tabs

fn stacked(tab: BrowserTab) -> List<Text> { tab.texts(css(".pile .entry b")) }

fn pick(tab: BrowserTab, names: [Str]) {
  for name in names { tab.click(role(:button, name)) }
}

test "a ball that's picked goes under the pea, and picking it again puts it back" {
  tab = open_tab("/")
  pick(tab, ["Marble"])
  expect stacked(tab) == ["Pea", "Marble", "Baseball", "Basketball"]
  expect tab.texts(css(".pile .entry small"))
    == ["0.01 oz · 96%", "0.2 oz · 95%", "5 oz · 55%", "1.4 lb · 80%"]
  pick(tab, ["Marble"])
  tab.click("Put back the basketball")
  expect stacked(tab) == ["Pea", "Baseball"]
  expect tab.texts(css(".chest [aria-pressed=true] b")) == ["Baseball"]
  expect tab.texts(css(".tally")) == ["1 of 5"]
}

test "a sixth ball is refused, with the reason" {
  tab = open_tab("/")
  pick(tab, ["Golf ball", "Jacks ball", "Marble", "Cannonball"])
  expect stacked(tab) == ["Pea", "Marble", "Jacks ball", "Golf ball", "Baseball", "Basketball"]
  expect tab.is_visible("Five balls is the limit. Put one back first.")
}

test "the stack can be reordered" {
  tab = open_tab("/")
  pick(tab, ["Cannonball"])
  tab.press_in("Move Cannonball", "space")
  for key in ["down", "down", "space"] { tab.press(key) }
  expect stacked(tab) == ["Pea", "Baseball", "Basketball", "Cannonball"]
}
