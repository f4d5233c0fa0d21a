import test_tabs { BrowserTab, css, open_tab, wait }

import ../audio/speakers { Speakers }
import ./helpers/page { choose_from_markets, click_tile, gauges, has_stall, ledger }
import ./helpers/sound { FakeSpeakers }

with test_tabs, Speakers = FakeSpeakers {}

const afresh: List<Text> = ["Bar 1 of 32", "0 cups caught = 0 in tarps + 0 falling + 0 gone to sea"]

// Dove Cot has just taken the place of a market with one basin.
fn dove_cot_after_a_basin() -> BrowserTab {
  tab = open_tab("/")
  for button in ["Markets", "Open Bare hillside", "Basin"] { tab.click(button) }
  click_tile(tab, 5, 9)
  choose_from_markets(tab, "Dove Cot")
  tab
}

test "an Undo or Redo that brings back another market starts its storm afresh, still stopped" {
  tab = dove_cot_after_a_basin()
  for button in ["Bar 18", "Undo"] { tab.click(button) }
  expect has_stall(tab, "basin", 5, 9) and tab.count(css(".stall, .tarp")) == 1
  expect ledger(tab) == afresh and tab.count(css(".stranded, .gush")) == 0
  expect tab.is_visible("Let it rain")

  for button in ["Bar 18", "Redo"] { tab.click(button) }
  expect gauges(tab) == ["0/25", "0/9", "0/4"] and ledger(tab) == afresh
  expect tab.is_visible("Let it rain")
}

test "in the rain, the market that's brought back goes on raining from bar 1" {
  set_time_limit(120s)
  tab = dove_cot_after_a_basin()
  tab.set_frame_rate(20)
  tab.click("Let it rain")
  for (button, stalls) in [("Undo", 1), ("Redo", 18)] {
    tab.click("Bar 18")
    wait(700ms)
    expect ledger(tab)[0] == "Bar 18 of 32"
    tab.click(button)
    wait(300ms)
    expect tab.count(css(".stall")) == stalls and tab.count(css(".stranded")) == 0
    expect ledger(tab) == afresh
    wait(3300ms)
    expect ledger(tab)[0] == "Bar 2 of 32" and tab.is_visible("Pause")
  }
}

test "undoing any other change leaves the storm where it is" {
  tab = open_tab("/")
  for button in ["Bar 5", "Zinc roof"] { tab.click(button) }
  click_tile(tab, 4, 0)
  expect has_stall(tab, "zinc", 4, 0)
  tab.click("Undo")
  expect not has_stall(tab, "zinc", 4, 0)
  expect ledger(tab) == ["Bar 5 of 32", "40 cups caught = 3 in tarps + 21 falling + 16 gone to sea"]
}
