// The page as a whole. Each of its subjects has a file in page_tests/.
import test_tabs { css, open_tab }

with test_tabs

test "the page opens on a market that's ready to play" {
  tab = open_tab("/")
  expect tab.count(css(".stall")) == 26
  expect tab.texts(css(".gauge")) == ["0/16", "0/4", "0/9", "0/1"]
}

test "the page survives someone pressing things at random" {
  set_time_limit(120s)
  tab = open_tab("/")
  tab.set_frame_rate(4)
  tab.run_random_steps(60)
}
