import test_tabs { BrowserTab, css, open_tab }

import ./audio/speakers { Speakers }
import ./helpers { FakeSpeakers, fill_storage, free_storage, gauges }

with test_tabs, Speakers = FakeSpeakers {}

fn open_market(tab: BrowserTab, name: Str) {
  tab.click("Markets")
  tab.click("Open {name}")
}

// It goes on terrace 1, step 1.
fn set_a_basin(tab: BrowserTab) {
  tab.click("Basin")
  tab.press_in(css(".board"), "enter")
}

fn stalls_and_tarps(tab: BrowserTab) -> (Int, Int) { (tab.count(css(".stall")), gauges(tab).size) }
fn says(tab: BrowserTab, words: Str) -> Bool { tab.has_text(css("body"), words) }

fn shelf(tab: BrowserTab) -> List<Text> {
  tab.click("Markets")
  listed = tab.texts(css(".saved b, .saved small"))
  tab.press("escape")
  listed
}

test "with no room for its copy, one's own market isn't written over or called kept" {
  set_time_limit(120s)
  tab = open_tab("/")
  set_a_basin(tab)
  fill_storage(tab)
  open_market(tab, "Bare hillside")
  set_a_basin(tab)
  expect stalls_and_tarps(tab) == (1, 0)
  expect not says(tab, "is kept") and shelf(tab).is_empty()
  expect says(tab, "This market isn't being saved")
  tab.reload()
  expect stalls_and_tarps(tab) == (27, 4)

  free_storage(tab)
  open_market(tab, "Bare hillside")
  expect says(tab, "is kept") and not says(tab, "isn't being saved")
  tab.reload()
  expect shelf(tab) == ["Unsaved market 1", "27 stalls and 4 tarps"]
}
