// At 100 beats a minute a step is 150 ms, and the first lands 450 ms after the press.
import test_tabs { BrowserTab, css, open_tab, wait }

import ./helpers { click_tile, gauges, play_to }

with test_tabs

fn ledger(tab: BrowserTab) -> List<Text> { tab.texts(css(".ledger > *")) }
fn phase(tab: BrowserTab) -> List<Text> { tab.texts(css(".timeline [aria-current=step]")) }

test "the gauges and the ledger count the water as it lands" {
  tab = open_tab("/")
  play_to(tab, 14)
  expect gauges(tab) == ["4/16", "2/4", "3/9", "0/1"]
  expect ledger(tab) == ["Bar 1 of 32", "10 cups caught = 9 in tarps + 1 falling + 0 gone to sea"]
  wait(600ms)
  expect ledger(tab) == ["Bar 2 of 32", "11 cups caught = 10 in tarps + 0 falling + 1 gone to sea"]
}

test "a pause keeps the water, and a tarp that's swept away sends its share downhill" {
  tab = open_tab("/")
  play_to(tab, 11)
  tab.click("Pause")
  wait(5s)
  expect ledger(tab)[1] == "9 cups caught = 9 in tarps + 0 falling + 0 gone to sea"
  tab.click("Broom")
  click_tile(tab, 1, 3)
  play_to(tab, 0)
  expect ledger(tab)[1] == "9 cups caught = 6 in tarps + 3 falling + 0 gone to sea"
}

test "the storm stays in a part until it's let go" {
  tab = open_tab("/")
  tab.set_frame_rate(4)
  tab.click("Stay here")
  play_to(tab, 72)
  expect phase(tab) == ["Early rain"] and ledger(tab)[0] == "Bar 1 of 32"
  tab.click("Stay here")
  wait(9600ms)
  expect phase(tab) == ["Sky darkens"] and ledger(tab)[0] == "Bar 5 of 32"
}

test "the storm ends with every cup in the sea, and then starts over dry" {
  tab = open_tab("/")
  tab.set_frame_rate(4)
  tab.click("Easing")
  play_to(tab, 136)

  // Ten tiles are covered. Each gets 4 + 16 + 12 + 80 + 19 cups, but two miss 3 in the dry beat.
  expect ledger(tab)
    == ["The storm has passed", "1,304 cups caught = 0 in tarps + 0 falling + 1,304 gone to sea"]
  play_to(tab, 0)
  expect ledger(tab) == ["Bar 1 of 32", "0 cups caught = 0 in tarps + 0 falling + 0 gone to sea"]
}

test "Space plays and pauses, and still presses a button that has the focus" {
  tab = open_tab("/")
  tab.press("space")
  expect tab.is_visible("Pause")
  tab.press_in("Pause", "space")
  expect tab.is_visible("Let it rain")
  tab.press_in("Broom", "space")
  expect tab.attribute("Broom", "aria-pressed") == "true" and tab.is_visible("Let it rain")
}
