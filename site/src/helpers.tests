import test_tabs { BrowserTab, css, open_blank_tab, role }

import ./rules/flight { Point }

pub fn stacked(tab: BrowserTab) -> List<Text> { tab.texts(css(".pile .entry b")) }

pub fn pick(tab: BrowserTab, names: [Str]) {
  for name in names { tab.click(role(:button, name)) }
}

// Where something is drawn, from a transform that begins "translate(X Y)".
pub fn drawn_at(tab: BrowserTab, selector: Str) -> Point {
  transform = tab.attribute(css(selector), "transform") else panic("it has no transform")
  (_, some(rest)) = transform.cut('(') else panic("the transform has another form")
  numbers = rest.cut(')').0.words().list().map(word => word.to_float() else panic("not a number"))
  Point { x: numbers[0], y: numbers[1] }
}

// Where a ball is in feet, measured off the picture against the rings of the porch and the barn.
pub fn measured(tab: BrowserTab, ball: Str) -> Point {
  porch = drawn_at(tab, ".ring[data-target=porch]")
  scale = (drawn_at(tab, ".ring[data-target=barn]").x - porch.x) / 43.0
  shown = drawn_at(tab, ".stage [data-ball={ball}]")
  Point { x: (shown.x - porch.x) / scale - 13.0, y: (porch.y - shown.y) / scale + 18.0 }
}

pub fn press_drop(tab: BrowserTab) { tab.click("Let ’er drop!") }

pub fn drop_and_skip(tab: BrowserTab) {
  press_drop(tab)
  tab.click("Skip ahead")
}

pub fn take_dare(tab: BrowserTab, name: Str) {
  tab.click("Dares")
  tab.click(role(:button, name))
}

pub fn dare_had(tab: BrowserTab) -> List<Text> { tab.texts(css(".dare-card.taken h2")) }

pub fn verdict(tab: BrowserTab) -> Text { tab.texts(css(".verdict")).join("") }

// What the list says: how many dares are won, and then each best try with its dare.
pub fn listed(tab: BrowserTab) -> List<Text> {
  tab.click("Dares")
  (names, verdicts) = (tab.texts(css("li:has(.best) .choice b")), tab.texts(css(".best b")))
  count = tab.texts(css(".dares-won"))
  tab.click("Close")
  count + List.filled_by(names.size, i => "{names[i]}: {verdicts[i]}")
}

pub fn altimeter(tab: BrowserTab) -> List<Text> { tab.texts(css(".altimeter b")) }

// From the opening stack, builds one that reaches the clouds.
pub fn build_the_best(tab: BrowserTab) {
  pick(tab, ["Basketball", "Baseball"])
  pick(tab, ["Rubber-band ball", "Bowling ball", "Croquet ball", "Jacks ball", "Marble"])
}

// A touch screen, with the stack that reaches the clouds at 3.5° east.
pub fn open_phone(width: Int, height: Int) -> BrowserTab {
  tab = open_blank_tab()
  tab.add_touch_screen()
  tab.resize(width, height)
  tab.visit("/?stack=rubber_bands-bowling-croquet-jacks-marble&lean=7")
  tab.set_frame_rate(10)
  tab
}
