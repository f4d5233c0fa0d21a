// Jumping about in the storm, and the timeline's marks.
import test_tabs { BrowserTab, css, wait }

import ../audio/speakers { Speakers }
import ../rules/presets { congo_market }
import ../rules/sketch { sketch, span }
import ../rules/timed_tarp { TimedTarp }
import ./helpers/page { gauges, ledger, open_market, open_piece, play_to }
import ./helpers/sound { FakeSpeakers, times_of }

with test_tabs, Speakers = FakeSpeakers {}

fn open_three_tarps() -> BrowserTab {
  market = sketch([".b"], [span(5, 15, 15, :left)], timed: [
    TimedTarp { tarp: span(0, 0, 7, :right), first: 5, last: 6 },
    TimedTarp { tarp: span(2, 10, 11, :right), first: 20, last: 20 },
  ])
  open_market(market)
}

fn present(tab: BrowserTab) -> List<Text> { tab.texts(css(".bar[aria-current=time], .ledger > b")) }

test "the timeline jumps to any bar, and shows the tarps that are up in it" {
  set_time_limit(120s)
  tab = open_three_tarps()
  for bar in 1..=32 {
    tab.click("Bar {bar}")
    expect present(tab) == ["Bar {bar} of 32", "{bar}"]
    expect gauges(tab).size == if bar is 5 | 6 | 20 { 2 } else { 1 }
  }
}

test "a jump plays on from the start of that bar" {
  tab = open_three_tarps()
  tab.click("Bar 6")
  expect gauges(tab) == ["0/1", "16/64"]
  play_to(tab, 17)
  expect times_of(:stall(:basin)) == [2550]
}

test "the timeline marks where tarps go up and come down" {
  tab = open_three_tarps()
  expect tab.texts(css(".goes-up")) == ["5", "20"] and tab.texts(css(".comes-down")) == ["6", "20"]
}

test "the keys go along the bars, and stop at each end" {
  tab = open_three_tarps()
  tab.press_in("Early rain", "tab")
  for (key, bar) in [
    ("left", 1), ("right", 2), ("right", 3), ("end", 32), ("right", 32), ("left", 31),
  ] {
    tab.press(key)
    expect present(tab) == ["Bar {bar} of 32", "{bar}"] and tab.is_focused("Bar {bar}")
  }

  tab.press("tab")
  expect tab.is_focused("Stay here")
}

test "after the storm, the present bar is the last" {
  tab = open_three_tarps()
  tab.click("Bar 32")
  play_to(tab, 15)
  wait(1s)
  expect present(tab) == ["The storm has passed", "32"] and gauges(tab) == ["0/1"]
}

// Congo Market has caught nothing in bar 1, where it has no tarp up, and has two up in bar 20.
fn is_in_bar_1_or_20(tab: BrowserTab) -> Bool {
  [bar, count] = ledger(tab) else return false
  caught = count.cut(' ').0.to_int() else return false
  tab.count(css(".stranded")) == 0 and match bar {
    "Bar 1 of 32" => caught == 0 and tab.count(css(".tarp, .gush")) == 0
    "Bar 20 of 32" => caught >= 581 and gauges(tab).size == 2
    else => false
  }
}

test "a jump in the rain changes the bar, its tarps and its water together, and keeps the pulse" {
  set_time_limit(120s)
  tab = open_piece(congo_market)
  play_to(tab, 2)
  for bar in [20, 1] {
    always(
      () => is_in_bar_1_or_20(tab),
      () => {
        tab.click("Bar {bar}")
        wait(700ms)
      },
    )

    expect tab.is_visible("Bar {bar} of 32")
  }

  expect Speakers.play.calls.size > 12
  for step, call in Speakers.play.calls {
    expect call.args.at.is_near(Speakers.play.calls[0].args.at + F64(step) * 15.0 / 108.0, 0.0005)
  }
}
