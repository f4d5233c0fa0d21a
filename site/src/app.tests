import test_tabs { css, open_tab }

with test_tabs

test "the page opens on a market that's ready to play" {
  tab = open_tab("/")
  expect tab.count(css(".stall")) == 26
  expect tab.texts(css(".gauge")) == ["0/16", "0/4", "0/9", "0/1"]
}
