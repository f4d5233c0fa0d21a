// Setting out, moving and sweeping stalls and tarps with a pointer.
import random
import test_tabs { BrowserTab, css, open_tab }

import ../rules/grid { Spot, spots }
import ../rules/market { Market }
import ../rules/sketch { sketch }
import ./helpers/page { click_tile, drag, gauges, has_stall, open_market, point, x_of, y_of }
import ./helpers/storage { saved_piece }

with test_tabs

test "a ware is set out where it's clicked, and a second click takes it away" {
  tab = open_tab("/")
  tab.click("Zinc roof")
  click_tile(tab, 4, 15)
  expect has_stall(tab, "zinc", 4, 15) and tab.count(css(".stall")) == 27
  click_tile(tab, 4, 15)
  expect tab.count(css(".stall")) == 26
}

test "a stall is dragged to another terrace" {
  tab = open_tab("/")
  tab.press("1")
  drag(tab, (5, 0), (3, 1))
  expect has_stall(tab, "rice", 3, 1) and not has_stall(tab, "rice", 5, 0)
}

test "Escape or Undo gives up a drag" {
  tab = open_tab("/")
  point(tab, 4, 5)
  tab.pointer_down()
  tab.press(each("escape", "ctrl+z"))
  point(tab, 4, 9)
  tab.pointer_up()
  expect gauges(tab).size == 4 and tab.is_disabled("Undo")
}

test "a click on the sky does nothing, and a tarp that's dropped there is gone" {
  tab = open_tab("/")
  click_tile(tab, -2, 3)
  expect tab.is_disabled("Undo")
  drag(tab, (0, 9), (-2, 9))
  expect gauges(tab) == ["0/4", "0/9", "0/1"]
}

test "a second finger is ignored, and an interrupted touch leaves nothing behind" {
  tab = open_tab("/")
  board = css(".board")
  tab.finger_down(board, x_of(5), y_of(4, 5))
  tab.finger_move(board, x_of(6), y_of(4, 6))
  tab.finger_down(board, x_of(9), y_of(5, 9), finger: 2)
  tab.finger_move(board, x_of(12), y_of(5, 12), finger: 2)
  tab.finger_up(finger: 2)
  expect gauges(tab) == ["0/16", "0/4", "0/9", "0/1", "0/4"]
  tab.cancel_touch()
  expect gauges(tab).size == 4 and tab.is_disabled("Undo")
}

test "a right click changes nothing" {
  tab = open_tab("/")
  tab.right_click(css(".board"))
  expect gauges(tab).size == 4 and tab.is_disabled("Undo")
}

test "a tarp's dotted line follows its spout when it's turned" {
  tab = open_tab("/")
  onto_next_tarp = css(".spill-path[d^='M739 34'][d*='L713.0 ']")
  expect tab.count(onto_next_tarp) == 1
  click_tile(tab, 0, 9)
  expect tab.count(onto_next_tarp) == 0
  expect tab.count(css(".spill-path[d^='M501 34'][d$='L527.0 448.0']")) == 1
}

// From here on a point is how many tiles down and across the pointer is from the hill's top left
// corner.

const basins = "bbbbbbbbbbbbbbbb"

fn stroke(tab: BrowserTab, points: [(F64, F64)]) {
  for index, (down, across) in points {
    tab.point_at(css(".board"), 104.0 + 62.0 * across, 226.0 + 72.0 * down - 4.03 * across)
    if index == 0 { tab.pointer_down() }
  }

  tab.pointer_up()
}

const through_the_sky = [(0.5, 0.5), (-1.5, 0.5), (-1.5, 15.5), (0.5, 15.5)]

test "a broom in the sky sweeps nothing" {
  tab = open_market(sketch([basins]))
  tab.click("Broom")
  stroke(tab, through_the_sky[..3])
  expect tab.count(css(".stall")) == 15 and not has_stall(tab, "basin", 0, 0)
}

test "a broom takes up again where it comes down, and the whole stroke is one step to undo" {
  tab = open_market(sketch([basins]))
  tab.click("Broom")
  stroke(tab, through_the_sky)
  expect tab.count(css(".stall")) == 14 and not has_stall(tab, "basin", 0, 15)
  tab.click("Undo")
  expect tab.count(css(".stall")) == 16
}

test "a broom that wobbles just off the hill goes on sweeping" {
  tab = open_market(sketch([basins]))
  tab.click("Broom")
  stroke(tab, [(0.5, 0.5), (-0.25, 0.5), (-0.25, 15.5)])
  expect tab.count(css(".stall")) == 0
}

test "a ware's stroke sets out nothing from the sky" {
  tab = open_market(Market())
  tab.click("Basin")
  stroke(tab, through_the_sky)
  expect tab.count(css(".stall")) == 2
  expect has_stall(tab, "basin", 0, 0) and has_stall(tab, "basin", 0, 15)
}

test "a tarp is still stretched from the sky" {
  tab = open_market(Market())
  tab.click("Tarpaulin")
  stroke(tab, [(0.5, 0.5), (-1.5, 5.5)])
  expect gauges(tab) == ["0/36"]
}

// Whether `at` is in that one of `count` tiles, or up to `slack` outside it. Those at the ends
// reach half a tile further.
fn is_in(at: F64, tile: Int, count: Int, slack: F64) -> Bool {
  low = if tile == 0 { -0.5 } else { F64(tile) }
  high = F64(tile) + (if tile == count - 1 { 1.5 } else { 1.0 })
  low - slack <= at <= high + slack
}

fn passes(points: [(F64, F64)], spot: Spot, slack: F64) -> Bool {
  for leg in 1..points.size {
    (from, to) = (points[leg - 1], points[leg])
    for part in 0..=1000 {
      share = F64(part) / 1000.0
      (down, across) = (from.0 + (to.0 - from.0) * share, from.1 + (to.1 - from.1) * share)
      if is_in(down, spot.terrace, 6, slack) and is_in(across, spot.column, 16, slack) {
        return true
      }
    }
  }

  false
}

test "any stroke acts on the tiles that it passed over or close by, and on no others" {
  set_time_limit(120s)
  var rng = random.new(1)
  (tool, line) = each(("Basin", ""), ("Broom", basins))
  tab = open_market(sketch([line; 6]))
  tab.click(tool)
  for _ in 0..30 {
    var points: List<(F64, F64)> = [(0.1 + 5.8 * rng.float(), 0.1 + 15.8 * rng.float())]
    for _ in 0..=rng.below(4) {
      points.push((9.0 * rng.float() - 2.0, 18.5 * rng.float() - 1.8))
    }

    stroke(tab, points)
    piece = saved_piece(tab)

    // The slack is for the pointer's rounding to a pixel.
    for spot in spots {
      is_changed = (piece.market.ware_at(spot) is none) == (tool == "Broom")
      expect passes(points, spot, if is_changed { 0.05 } else { -0.05 }) == is_changed
    }

    tab.click("Undo")
  }
}
