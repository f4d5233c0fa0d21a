// The page as a whole. Each of its subjects has a file in page_tests/.
import test_tabs { css, open_tab }

import ./audio/speakers { Speakers }
import ./page_tests/helpers/page { choose_from_markets, click_tile, drag, gauges, play_to }
import ./page_tests/helpers/sound { FakeSpeakers, times_of }

with test_tabs

test "the page opens on a market that's ready to play" {
  tab = open_tab("/")
  expect tab.count(css(".stall")) == 26
  expect tab.texts(css(".gauge")) == ["0/16", "0/4", "0/9", "0/1"]
}

test "README.md's example ends with three gushes on the basin" with Speakers = FakeSpeakers {} {
  set_time_limit(120s)
  tab = open_tab("/")
  choose_from_markets(tab, "Bare hillside")
  tab.click("Basin")
  click_tile(tab, 5, 2)
  tab.click("Tarpaulin")
  drag(tab, (0, 0), (0, 2))
  expect gauges(tab) == ["0/9"]
  tab.set_frame_rate(4)
  play_to(tab, 44)
  expect tab.is_visible("Bar 3 of 32") and gauges(tab) == ["0/9"]

  // It's heard as it's set out, 350 ms before the storm's first step.
  steps = [2, 18, 34, 39, 40, 41]
  expect times_of(:stall(:basin)) == [0] + steps.map(step => 350 + 150 * step)
}

test "the page survives someone pressing things at random" {
  set_time_limit(120s)
  tab = open_tab("/")
  tab.set_frame_rate(4)
  tab.run_random_steps(60)
}
