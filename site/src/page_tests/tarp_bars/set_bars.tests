// Picking a tarp, and typing its first and last bars.
import test_tabs { BrowserTab, css }

import ../../audio/speakers { Speakers }
import ../../rules/market { Market }
import ../../rules/sketch { sketch, span }
import ../helpers/page { click_tile, drag, gauges, ledger, open_market, play_to }
import ../helpers/sound { FakeSpeakers, times_of }
import ../helpers/storage { saved_bars, saved_piece }

with test_tabs, Speakers = FakeSpeakers {}

fn stretch(tab: BrowserTab, from: Int, to: Int) {
  tab.click("Tarpaulin")
  drag(tab, (0, from), (0, to))
}

fn pick(tab: BrowserTab, column: Int) {
  tab.click("Set bars")
  click_tile(tab, 0, column)
}

fn set_bars(tab: BrowserTab, first: Str, last: Str) {
  tab.type("First bar", first)
  tab.type("Last bar", last)
  tab.click("Set")
}

fn shown_bars(tab: BrowserTab) -> (Text, Text) { (tab.value("First bar"), tab.value("Last bar")) }

test "a tarp is picked without turning, stays picked when it's down, and is one step to undo" {
  tab = open_market(Market())
  stretch(tab, 2, 4)
  pick(tab, 3)
  expect shown_bars(tab) == ("1", "32")
  set_bars(tab, "9", " 16")
  expect shown_bars(tab) == ("9", "16") and gauges(tab).is_empty()
  expect tab.count(css(".picked[x='126'][y='2']")) == 1
  set_bars(tab, "9", "16")
  expect saved_bars(tab) == [(9, 16)]
    and saved_piece(tab).market.tarps[0].tarp == span(0, 2, 4, :right)

  tab.click("Undo")
  expect shown_bars(tab) == ("1", "32") and saved_bars(tab) == [(1, 32)]
  tab.click("Redo")
  expect shown_bars(tab) == ("9", "16")

  // It's down, so it can't be picked afresh in this bar.
  click_tile(tab, 0, 3)
  expect tab.count(css(".picked, .picked-bars")) == 0
}

test "the pick is let go by its button, another tool or another market" {
  tab = open_market(Market())
  stretch(tab, 2, 4)
  pick(tab, 3)
  expect tab.count(css(".picked, .picked-bars")) == 2
  buttons: [Str] =
    each(["Let go of this tarp"][..], ["Broom"][..], ["Markets", "Open Big Market"][..])
  for button in buttons { tab.click(button) }
  expect tab.count(css(".picked, .picked-bars")) == 0
}

test "tarps that share tiles keep out of each other's bars" {
  set_time_limit(120s)
  tab = open_market(Market())
  stretch(tab, 2, 4)
  pick(tab, 2)
  set_bars(tab, "9", "16")
  stretch(tab, 0, 3)
  pick(tab, 0)
  out_of_range = "A bar has to be a whole number from 1 to 32."
  for (first, last, why) in [
    ("1", "9", "Another tarp is in the way in bars 9 to 16."),
    ("0", "8", out_of_range),
    ("10", "8", "The first bar can't come after the last."),
    ("17", "33", out_of_range),
    ("", "8", out_of_range),
    ("1", "2.5", out_of_range),
  ] {
    set_bars(tab, first, last)
    expect tab.texts(css(".picked-bars [role=alert]")) == ["Not set. {why}"]
    expect shown_bars(tab) == ("1", "8") and saved_bars(tab) == [(9, 16), (1, 8)]
  }

  tab.click("Bar 20")
  stretch(tab, 4, 5)
  expect saved_bars(tab) == [(9, 16), (1, 8), (17, 32)]
  tab.click("Bar 12")
  stretch(tab, 0, 7)
  expect saved_bars(tab) == [(1, 8), (17, 32), (9, 16)]
  expect saved_piece(tab).market.tarps.map(it => it.tarp.width) == [4, 2, 8]
  tab.click("Undo")
  tab.click("From this bar")
  stretch(tab, 0, 7)
  expect saved_bars(tab) == [(9, 11), (1, 8), (17, 32), (12, 16)]
}

test "under Stay here, a tarp goes up and comes down each time round" {
  set_time_limit(120s)
  tab = open_market(sketch([".b"]))
  stretch(tab, 0, 7)
  pick(tab, 0)
  set_bars(tab, "11", "32")
  tab.set_frame_rate(4)
  for button in ["Sky darkens", "Stay here"] { tab.click(button) }
  play_to(tab, 16 * 16 + 8)

  // These are bars since the start, and there are eight to a round.
  open = [0, 1, 2, 3, 4, 5, 8, 9, 10, 11, 12, 13, 16]
  expect times_of(:stall(:basin)) == open.map(bar => 2400 * bar + 150)
  expect times_of(:gutter) == [8, 16].map(bar => 2400 * bar + 150 * 6)
  expect ledger(tab) == ["Bar 5 of 32", "64 cups caught = 0 in tarps + 0 falling + 64 gone to sea"]
}
