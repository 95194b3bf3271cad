// What the page's tests share. Stacks are listed from the bottom up, and leans are in half degrees.
import test_tabs { BrowserTab, css, open_blank_tab, open_tab, role }

import ./rules/balls { Ball }
import ./rules/dares { Dare }
import ./rules/flight { Point }

// The stack that reaches the clouds, as balls and as a link names it.
pub const tall_balls: List<Ball> = [:rubber_bands, :bowling, :croquet, :jacks, :marble]
pub const tall_stack: Text = tall_balls.map(ball => ball.name).join("-")

// Its pea starts over 9 feet up. It slides off at 8° west, and rises 0.03 of an inch when upright.
pub const dud_stack = "pumpkin-rubber_bands-bowling-croquet-cannonball"

// Links to drops that would win these dares.
pub const lone_hand_win = "/?stack=rubber_bands&lean=17"
pub const twos_company_win = "/?stack=rubber_bands-jacks&lean=0"

pub fn link_to(stack: Str, lean: Int, dare: Dare? = none) -> Text {
  address = "/?stack={stack}&lean={lean}"
  if dare is some(taken) { "{address}&dare={taken.name}" } else { address }
}

// Ten frames a second are enough to watch a drop by, and keep a test quick.
pub fn open_watched() -> BrowserTab {
  tab = open_tab("/")
  tab.set_frame_rate(10)
  tab
}

// With reduced motion, a drop is over as soon as it's let go.
pub fn open_still() -> BrowserTab {
  tab = open_tab("/")
  tab.set_reduced_motion(true)
  tab
}

// A touch screen, with the tall stack at 3.5° east.
pub fn open_phone(width: Int, height: Int) -> BrowserTab {
  tab = open_blank_tab()
  tab.add_touch_screen()
  tab.resize(width, height)
  tab.visit(link_to(tall_stack, 7))
  tab.set_frame_rate(10)
  tab
}

pub fn pick(tab: BrowserTab, names: [Str]) {
  for name in names { tab.click(role(:button, name)) }
}

// Puts the whole stack back in the chest, and picks these instead.
pub fn build(tab: BrowserTab, balls: [Ball]) {
  for name in stacked(tab)[1..] { pick(tab, [name]) }
  for ball in balls { pick(tab, [ball.label]) }
}

pub fn press_drop(tab: BrowserTab) { tab.click("Let ’er drop!") }
pub fn skip_ahead(tab: BrowserTab) { tab.click("Skip ahead") }

pub fn drop_and_skip(tab: BrowserTab) {
  press_drop(tab)
  skip_ahead(tab)
}

// Follows a link, and lets go of its stack.
pub fn drop_linked(tab: BrowserTab, stack: Str, lean: Int, dare: Dare? = none) {
  tab.visit(link_to(stack, lean, dare: dare))
  press_drop(tab)
}

pub fn take_dare(tab: BrowserTab, name: Str) {
  tab.click("Dares")
  tab.click(role(:button, name))
}

// The buttons to press to start over, or with "Cancel" to think better of it.
pub fn starting_over(answer: Str = "Forget them") -> List<Text> {
  ["How to play", "Start over", answer, "Got it"]
}

pub fn start_over(tab: BrowserTab, answer: Str = "Forget them") {
  for name in starting_over(answer: answer) { pick(tab, [name]) }
}

// The name of each control of these kinds that Tab comes to, so that one that's added later is
// tried too.
pub fn tab_stops(tab: BrowserTab, kinds: Str) -> List<Text> {
  var names = List<Text>()
  loop {
    tab.press("tab")
    if tab.count(css(":is({kinds}):focus")) == 0 { continue }
    name = tab.name_of(css(":focus"))
    if names.has(name) { return names }
    names.push(name)
  }
}

pub fn stacked(tab: BrowserTab) -> List<Text> { tab.texts(css(".pile .entry b")) }

pub fn dare_had(tab: BrowserTab) -> List<Text> { tab.texts(css(".dare-card.taken h2")) }

pub fn verdict(tab: BrowserTab) -> Text { tab.texts(css(".verdict")).join("") }

// What the list says: how many dares are won, and then each best try with its dare.
pub fn listed(tab: BrowserTab) -> List<Text> {
  tab.click("Dares")
  (names, verdicts) = (tab.texts(css("li:has(.best) .choice b")), tab.texts(css(".best b")))
  count = tab.texts(css(".dares-won"))
  tab.click("Close")
  count + List.filled_by(names.size, i => "{names[i]}: {verdicts[i]}")
}

pub fn altimeter(tab: BrowserTab) -> List<Text> { tab.texts(css(".altimeter b")) }

pub fn score(tab: BrowserTab) -> Text { tab.texts(css(".record, .score")).join(", ") }

pub fn ribbons(tab: BrowserTab) -> List<Text> { tab.texts(css(".ladder button:has(.ribbon) b")) }

// Where something is drawn, from a transform that begins "translate(X Y)".
pub fn drawn_at(tab: BrowserTab, selector: Str) -> Point {
  transform = tab.attribute(css(selector), "transform") else panic("it has no transform")
  (_, some(rest)) = transform.cut('(') else panic("the transform has another form")
  numbers = rest.cut(')').0.words().list().map(word => word.to_float() else panic("not a number"))
  Point { x: numbers[0], y: numbers[1] }
}

// Where a ball is in feet, measured off the picture against the rings of the porch and the barn.
pub fn measured(tab: BrowserTab, ball: Str) -> Point {
  porch = drawn_at(tab, ".ring[data-target=porch]")
  scale = (drawn_at(tab, ".ring[data-target=barn]").x - porch.x) / 43.0
  shown = drawn_at(tab, ".stage [data-ball={ball}]")
  Point { x: (shown.x - porch.x) / scale - 13.0, y: (porch.y - shown.y) / scale + 18.0 }
}

// The verdict that a drop gets in a still tab, which comes in place of a tip.
pub fn try_it(tab: BrowserTab, dare: Dare, stack: Str, lean: Int) -> Text {
  drop_linked(tab, stack, lean, dare: dare)
  expect tab.count(css(".tip")) == 0
  verdict(tab)
}

const landmark_words = "porch barn windmill pine steeple kite geese mountain balloon clouds"
  + " county bridge haystack pump scarecrow railroad"

// The landmarks that are named anywhere in her panel, in the order that they're read.
pub fn named(tab: BrowserTab) -> Text {
  var words = List<Text>()
  for text in tab.texts(css(".storyteller p")) {
    for word in landmark_words.words() {
      if text.lower_ascii().contains(word) { words.push(word) }
    }
  }

  words.join(" ")
}

pub fn caption(tab: BrowserTab) -> Text { tab.texts(css(".caption")).join("") }
