import test_tabs { BrowserTab, css, wait }

import ../helpers { caption, drawn_at, drop_and_skip, drop_linked, open_watched, pick, press_drop }

with test_tabs

fn open_replay() -> BrowserTab {
  tab = open_watched()
  expect tab.is_disabled("Slow replay")
  tab.type("Lean", "0")
  press_drop(tab)
  tab.click("Slow replay")
  tab
}

fn speeds(tab: BrowserTab) -> Text { tab.texts(css(".speed")).join(", ") }
fn energy(tab: BrowserTab) -> Text { tab.texts(css(".energy b")).join("") }
fn style(tab: BrowserTab, selector: Str) -> Text { tab.attribute(css(selector), "style") else "" }

// A fall of six feet gives 13.36 mph. In those units the basketball leaves at 0.283, the baseball
// at 1.266 and the pea at 2.517, and they weigh 2,200, 500 and 1.
test "stepping through shows the speed passing upward, and the energy only falling" {
  tab = open_replay()
  expect speeds(tab) == "13 mph down, 13 mph down, 13 mph down" and energy(tab) == "100.0%"
  tab.click("Next knock")
  expect speeds(tab) == "13 mph down, 13 mph down, 11 mph up" and energy(tab) == "70.7%"
  tab.click("Next knock")
  expect speeds(tab) == "13 mph down, 17 mph up, 4 mph up" and energy(tab) == "36.6%"
  expect caption(tab)
    == "Knock 2 of 3. The baseball meets the basketball, and goes from 13 mph down to 17 mph up."
  expect tab.texts(css(".knocking b")) == ["Baseball", "Basketball"]
  tab.click("Next knock")
  expect speeds(tab) == "34 mph up, 17 mph up, 4 mph up" and energy(tab) == "36.5%"
  for _ in 0..2 { tab.click("Next knock") }
  expect caption(tab) == "The knocking is over, and the pea is doing 34 mph up."
  for _ in 0..5 { tab.click("Previous knock") }
  expect caption(tab) == "The whole stack comes in at 13 mph down."
}

// The bars' track runs from -1 to 2.517, and the close-up has 64 units to the foot.
test "the bars and the close-up are drawn to scale" {
  tab = open_replay()
  tab.type("Moment", "200")
  expect style(tab, ".speeds li:nth-child(1) .bar") == "left: 0%; width: 28.4%;"
  expect style(tab, ".speeds li:nth-child(2) .bar") == "left: 28.4%; width: 36.2%;"
  expect style(tab, ".shares :nth-child(2)").contains("width: 30%;")
  apart = drawn_at(tab, ".close-up [data-ball=basketball]").y
    - drawn_at(tab, ".close-up [data-ball=baseball]").y
  expect apart.is_near(64.0 * 16.0 / 12.0, 0.2)
}

// After two knocks, 2,200 × 0.283², 500 × 1.266² and 1 × 1² are left of the 2,701 that landed.
test "the energy bar's key names each share, in the bar's order and its colors" {
  tab = open_replay()
  tab.type("Moment", "200")
  expect tab.texts(css(".key li"))
    == ["Basketball 6.5%", "Baseball 30.0%", "Pea 0.0%", "Lost in the knocks"]
  for place in 1..=3 {
    color = style(tab, ".key li:nth-child({place}) .swatch")
    expect color.starts_with("background-color")
    expect style(tab, ".shares :nth-child({place})").contains(color)
  }

  expect tab.texts(css(".key li:has(.stitched)")) == ["Baseball 30.0%"]
  expect style(tab, ".shares .stitched").contains("width: 30%;")
}

test "it plays by itself, pauses, and starts again from the end" {
  tab = open_replay()
  wait(2s)
  tab.click("Pause")
  wait(2s)
  expect caption(tab).starts_with("Knock 1 of 3. The basketball meets the millstone")
  tab.click("Play")
  wait(5s)
  expect caption(tab).starts_with("The knocking is over")
  tab.click("Play")
  expect caption(tab).starts_with("The whole stack")
}

// No stack has more knocks than this one, as rules/bounce.tests shows.
test "the longest replay takes about 15 seconds" {
  set_time_limit(2m)
  tab = open_watched()
  drop_linked(tab, "bowling-rubber_bands-jacks-yarn-pumpkin", 0)
  tab.click("Slow replay")
  wait(14s)
  expect caption(tab).starts_with("Knock ") and caption(tab).contains(" of 64.")
  expect tab.is_visible("Pause")
  wait(2s)
  expect caption(tab) == "The knocking is over, and the pea is doing 0 mph."
    and tab.is_visible("Play")
}

test "it shows the stack that was dropped, and not one that's half built" {
  tab = open_replay()
  tab.press("escape")
  pick(tab, ["Baseball"])
  tab.click("Slow replay")
  expect tab.texts(css(".speeds b")) == ["Pea", "Baseball", "Basketball"]
  tab.type("Moment", "400")
  tab.click("Close")
  drop_and_skip(tab)
  tab.click("Slow replay")
  expect tab.texts(css(".speeds b")) == ["Pea", "Basketball"] and energy(tab) == "100.0%"
}
