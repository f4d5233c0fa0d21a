import test_tabs { css, open_tab }

import ./page_tests/helpers/page { click_tile, drag, gauges, has_stall, point, x_of, y_of }

with test_tabs

test "the page opens on a market that's ready to play" {
  tab = open_tab("/")
  expect tab.count(css(".stall")) == 26
  expect tab.texts(css(".gauge")) == ["0/16", "0/4", "0/9", "0/1"]
}

test "a ware is set out where it's clicked, and a second click takes it away" {
  tab = open_tab("/")
  tab.click("Zinc roof")
  click_tile(tab, 4, 15)
  expect has_stall(tab, "zinc", 4, 15) and tab.count(css(".stall")) == 27
  click_tile(tab, 4, 15)
  expect tab.count(css(".stall")) == 26
}

test "a stall is dragged to another terrace" {
  tab = open_tab("/")
  tab.press("1")
  drag(tab, (5, 0), (3, 1))
  expect has_stall(tab, "rice", 3, 1) and not has_stall(tab, "rice", 5, 0)
}

test "a tarp grows as it's dragged, and is one step to undo and redo" {
  tab = open_tab("/")
  point(tab, 4, 5)
  tab.pointer_down()
  point(tab, 4, 6)
  expect gauges(tab).last() == "0/4"
  point(tab, 4, 9)
  tab.pointer_up()
  expect tab.texts(css(".tarp[transform='translate(310 288)']")) == ["0/25"]

  tab.click("Undo")
  expect gauges(tab).size == 4 and tab.is_disabled("Undo")
  tab.click("Redo")
  expect gauges(tab).last() == "0/25" and tab.is_disabled("Redo")
}

test "Escape or Undo gives up a drag" {
  tab = open_tab("/")
  point(tab, 4, 5)
  tab.pointer_down()
  tab.press(each("escape", "ctrl+z"))
  point(tab, 4, 9)
  tab.pointer_up()
  expect gauges(tab).size == 4 and tab.is_disabled("Undo")
}

test "a click on the sky does nothing, and a tarp that's dropped there is gone" {
  tab = open_tab("/")
  click_tile(tab, -2, 3)
  expect tab.is_disabled("Undo")
  drag(tab, (0, 9), (-2, 9))
  expect gauges(tab) == ["0/4", "0/9", "0/1"]
}

test "a second finger is ignored, and an interrupted touch leaves nothing behind" {
  tab = open_tab("/")
  board = css(".board")
  tab.finger_down(board, x_of(5), y_of(4, 5))
  tab.finger_move(board, x_of(6), y_of(4, 6))
  tab.finger_down(board, x_of(9), y_of(5, 9), finger: 2)
  tab.finger_move(board, x_of(12), y_of(5, 12), finger: 2)
  tab.finger_up(finger: 2)
  expect gauges(tab) == ["0/16", "0/4", "0/9", "0/1", "0/4"]
  tab.cancel_touch()
  expect gauges(tab).size == 4 and tab.is_disabled("Undo")
}

test "a slide of the wind is one step to undo" {
  tab = open_tab("/")
  tab.type("Tuning", "Sunday hymn (wide)")
  for tempo in ["104", "111", "130"] { tab.type("Wind", tempo) }
  tab.click("Undo")
  expect tab.value("Wind") == "100" and tab.value("Tuning") == "hymn"
  tab.type("Wind", "80")
  expect tab.is_disabled("Redo")
  tab.click("Undo")
  tab.click("Undo")
  expect tab.value("Tuning") == "palm_wine" and tab.is_disabled("Undo")
}

test "the page fits a phone, and all of it is in sight on a laptop" {
  tab = open_tab("/")
  for part in [css(".hint"), css(".settings")] {
    box = tab.bounding_box(part)
    expect box.y + box.height <= 800.0
  }

  tab.resize(360, 740)
  expect not tab.overflows_horizontally(css("html"))
}

test "the page survives someone pressing things at random" {
  set_time_limit(120s)
  tab = open_tab("/")
  tab.set_frame_rate(4)
  tab.run_random_steps(60)
}

test "a tarp's dotted line follows its spout when it's turned" {
  tab = open_tab("/")
  onto_next_tarp = css(".spill-path[d^='M739 34'][d*='L713.0 ']")
  expect tab.count(onto_next_tarp) == 1
  click_tile(tab, 0, 9)
  expect tab.count(onto_next_tarp) == 0
  expect tab.count(css(".spill-path[d^='M501 34'][d$='L527.0 448.0']")) == 1
}

test "a right click changes nothing" {
  tab = open_tab("/")
  tab.right_click(css(".board"))
  expect gauges(tab).size == 4 and tab.is_disabled("Undo")
}
