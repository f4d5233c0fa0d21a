// The second half of a double click lands on whatever the dialog was covering.
import test_tabs { BrowserTab, css, open_blank_tab, wait }

import ../audio/speakers { Speakers }
import ../rules/presets { big_market, presets }
import ./helpers/page { click_tile, has_stall, stalls_and_tarps }
import ./helpers/sound { FakeSpeakers }
import ./helpers/storage { saved_piece }

with test_tabs, Speakers = FakeSpeakers {}

type Hand = mouse | finger

// A point is in pixels from the window's top left corner.
fn Hand.press(self, tab: BrowserTab, point: (F64, F64)) {
  front = css(if tab.count(css("dialog")) > 0 { "dialog" } else { "html" })
  box = tab.bounding_box(front)
  (x, y) = (point.0 - box.x, point.1 - box.y)
  match self {
    :mouse => {
      tab.point_at(front, x, y)
      tab.pointer_down()
      tab.pointer_up()
    }
    :finger => {
      tab.finger_down(front, x, y)
      tab.finger_up()
    }
  }
}

fn middle_of(tab: BrowserTab, target: Str) -> (F64, F64) {
  tab.hover(target)  // This scrolls it into sight.
  box = tab.bounding_box(target)
  (box.x + box.width / 2.0, box.y + box.height / 2.0)
}

// Presses the target's middle twice, and returns that point.
fn Hand.press_twice(self, tab: BrowserTab, target: Str, gap: Duration) -> ignorable (F64, F64) {
  point = middle_of(tab, target)
  @press(tab, point)
  wait(gap)
  @press(tab, point)
  point
}

fn open_for(hand: Hand) -> BrowserTab {
  tab = open_blank_tab()
  if hand is :finger {
    tab.add_touch_screen()
    tab.resize(844, 390)
  } else {
    tab.resize(1366, 768)
  }

  tab.visit("/")
  tab
}

test "a market that's double-clicked opens as it is, and is one step to undo" {
  tab = open_for(:mouse)
  tab.click("Markets")
  Hand.mouse.press_twice(tab, "Open Dove Cot", each(60ms, 250ms))
  expect stalls_and_tarps(tab) == (18, 3)
  tab.click("Undo")
  expect saved_piece(tab) == big_market and tab.is_disabled("Undo")
}

test "a market that's double-tapped opens as it is" {
  tab = open_for(:finger)
  tab.tap("Markets")
  Hand.finger.press_twice(tab, "Open Kroo Town Road", 150ms)
  expect stalls_and_tarps(tab) == (26, 6)
}

test "double-clicking Share's Close button leaves nothing to undo" {
  tab = open_for(:mouse)
  tab.click("Share")
  Hand.mouse.press_twice(tab, "Close", 60ms)
  expect tab.count(css("dialog")) == 0
  expect stalls_and_tarps(tab) == (26, 4) and tab.is_disabled("Undo")
}

test "a double click on a market sets out no stall, and later clicks on the hill all count" {
  tab = open_for(:mouse)
  for button in ["Basin", "Markets"] { tab.click(button) }
  point = Hand.mouse.press_twice(tab, "Open Bare hillside", 60ms)
  wait(1s)
  expect stalls_and_tarps(tab) == (0, 0) and Speakers.play.calls.is_empty()

  Hand.mouse.press(tab, point)
  wait(600ms)
  expect stalls_and_tarps(tab) == (1, 0)
  expect Speakers.play.calls.flat_map(call => call.args.sounds).map(it => it.voice)
    == [:stall(:basin)]

  click_tile(tab, 5, 9)
  expect has_stall(tab, "basin", 5, 9)
  wait(60ms)
  click_tile(tab, 5, 9)
  expect stalls_and_tarps(tab) == (1, 0)
}

// Closes a dialog by a press at `point`. A second press nearby has to leave the page as it was.
fn expect_nothing_behind(tab: BrowserTab, hand: Hand, point: (F64, F64), gap: Duration) {
  hand.press(tab, point)
  expect tab.count(css("dialog")) == 0
  closed = state_of(tab)
  wait(gap)
  slip = if hand is :finger { 12.0 } else { 2.0 }
  hand.press(tab, (point.0 - slip, point.1 + slip))
  expect state_of(tab) == closed
  wait(500ms)
}

// What's shown, less the tile that's pointed at, and what has the focus.
fn state_of(tab: BrowserTab) -> (Text, List<Text>) {
  shown = tab.screen().lines().filter(it => not it.starts_with("Terrace ")).join("\n")
  (shown, tab.texts(css(":focus")))
}

test "whichever button closes a dialog, a second press does nothing to the page" {
  set_time_limit(120s)
  hand = each(Hand.mouse, Hand.finger)
  tab = open_for(hand)
  closers = presets.map(preset => ("Markets", "Open {preset.name}"))
    + ["Markets", "Share", "How it plays"].map(dialog => (dialog, "Close"))
  for index, (dialog, button) in closers {
    tab.click(dialog)
    expect_nothing_behind(tab, hand, middle_of(tab, button), [60ms, 250ms, 450ms][index % 3])
  }
}

test "when a press outside closes a dialog, a second does nothing to the control that's there" {
  set_time_limit(120s)
  hand = each(Hand.mouse, Hand.finger)
  tab = open_for(hand)
  tab.resize(1366, 768)
  tab.type("Wind", "71")
  tarp = tab.bounding_box(css(".tarp[transform='translate(868 216)']"))
  controls = ["Undo", "Share", "Broom", "From this bar", "Tuning", "Wind", "Bar 30", "Stay here"]
  points = controls.map(it => middle_of(tab, it)) + [(tarp.x + tarp.width / 2.0, tarp.y + 20.0)]
  for index, point in points {
    tab.click(["Markets", "Share", "How it plays"][index % 3])
    wait(600ms)  // A dialog ignores the rest of a double tap that opened it.
    expect_nothing_behind(tab, hand, point, 250ms)
  }
}

test "the page takes a press at once further off or after Escape, and anywhere half a second later" {
  tab = open_for(:mouse)
  tab.click("Share")
  (x, y) = middle_of(tab, "Close")
  way = each("further off", "after Escape", "later")
  if way == "after Escape" { tab.press("escape") } else { Hand.mouse.press(tab, (x, y)) }
  if way == "later" { wait(510ms) }
  Hand.mouse.press(tab, (if way == "further off" { x - 55.0 } else { x }, y))
  expect stalls_and_tarps(tab) == (26, 5)
}
