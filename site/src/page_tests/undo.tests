// What makes one step for Undo. One that brings back another market is in opening.tests.
import test_tabs { css, open_tab }

import ./helpers/page { gauges, has_stall, point }

with test_tabs

test "a tarp grows as it's dragged, and is one step to undo and redo" {
  tab = open_tab("/")
  point(tab, 4, 5)
  tab.pointer_down()
  point(tab, 4, 6)
  expect gauges(tab).last() == "0/4"
  point(tab, 4, 9)
  tab.pointer_up()
  expect tab.texts(css(".tarp[transform='translate(310 288)']")) == ["0/25"]

  tab.click("Undo")
  expect gauges(tab).size == 4 and tab.is_disabled("Undo")
  tab.click("Redo")
  expect gauges(tab).last() == "0/25" and tab.is_disabled("Redo")
}

test "a slide of the wind is one step to undo" {
  tab = open_tab("/")
  tab.type("Tuning", "Sunday hymn (wide)")
  for tempo in ["104", "111", "130"] { tab.type("Wind", tempo) }
  tab.click("Undo")
  expect tab.value("Wind") == "100" and tab.value("Tuning") == "hymn"
  tab.type("Wind", "80")
  expect tab.is_disabled("Redo")
  tab.click("Undo")
  tab.click("Undo")
  expect tab.value("Tuning") == "palm_wine" and tab.is_disabled("Undo")
}

test "Undo keeps 200 steps" {
  set_time_limit(240s)
  tab = open_tab("/")
  tab.click("Basin")
  point(tab, 0, 0)
  for _ in 0..201 {
    tab.pointer_down()
    tab.pointer_up()
  }

  tab.focus("Undo")
  for _ in 0..199 { tab.press("enter") }
  expect tab.is_enabled("Undo") and tab.count(css(".stall")) == 26
  tab.click("Undo")
  expect tab.is_disabled("Undo")
  expect has_stall(tab, "basin", 0, 0) and tab.count(css(".stall")) == 27
}
