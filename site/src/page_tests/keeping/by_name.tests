// Saving a market by name, replacing it, deleting it and putting it back.
import test_tabs { css, open_tab }

import ../../audio/speakers { Speakers }
import ../helpers/page { choose_from_markets, save_as }
import ../helpers/sound { FakeSpeakers }

with test_tabs, Speakers = FakeSpeakers {}

test "a market is saved under a name, which is only replaced knowingly" {
  tab = open_tab("/")
  tab.click("Markets")
  save_as(tab, "  ")
  expect tab.is_disabled("Save") and tab.count(css(".saved li")) == 0
  save_as(tab, " Mine ")
  expect tab.texts(css(".saved b, .saved small")) == ["Mine", "26 stalls and 4 tarps"]

  tab.click("Open Dove Cot")
  tab.click("Markets")
  tab.type("Name this market", "Mine")
  tab.click("Replace")
  expect tab.texts(css(".saved small")) == ["18 stalls and 3 tarps"]

  tab.click("Open Bare hillside")
  tab.reload()
  choose_from_markets(tab, "Mine")
  expect tab.count(css(".stall")) == 18
}

test "a market that's been replaced under its name can be kept too" {
  tab = open_tab("/")
  tab.click("Markets")
  save_as(tab, "Mine")
  tab.click("Open Dove Cot")
  tab.click("Markets")
  save_as(tab, "Mine")
  tab.click("Keep both")
  expect tab.texts(css(".saved b, .saved small"))
    == ["Mine", "18 stalls and 3 tarps", "Mine (earlier)", "26 stalls and 4 tarps"]
}

test "a deleted market can be put back, even if its name has been taken" {
  tab = open_tab("/")
  tab.click("Markets")
  save_as(tab, "Mine")
  tab.click("Delete Mine")
  expect tab.count(css(".saved li")) == 0
  save_as(tab, "Mine")
  tab.click("Put it back")
  expect tab.texts(css(".saved b")) == ["Mine", "Mine (earlier)"]
}

test "two tabs can each save a market" {
  (first, second) = (open_tab("/"), open_tab("/"))
  first.click("Markets")
  second.click("Markets")
  save_as(first, "One")
  save_as(second, "Two")
  expect first.texts(css(".saved b")) == ["One", "Two"]
}
