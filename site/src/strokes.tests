// A point here is how many tiles down and across the pointer is from the hill's top left corner.
import test_tabs { BrowserTab, css, open_tab }

import ./helpers { gauges, has_stall }
import ./rules/code { encode }
import ./rules/piece { Piece }
import ./rules/sketch { sketch }

with test_tabs

const basins = "bbbbbbbbbbbbbbbb"

fn open_with(tool: Str, lines: [Str]) -> BrowserTab {
  tab = open_tab("/#{encode(Piece { market: sketch(lines) })}")
  tab.click(tool)
  tab
}

fn stroke(tab: BrowserTab, points: [(F64, F64)]) {
  for index, (down, across) in points {
    tab.point_at(css(".board"), 104.0 + 62.0 * across, 226.0 + 72.0 * down - 4.03 * across)
    if index == 0 { tab.pointer_down() }
  }

  tab.pointer_up()
}

const through_the_sky = [(0.5, 0.5), (-1.5, 0.5), (-1.5, 15.5), (0.5, 15.5)]

test "a broom in the sky sweeps nothing" {
  tab = open_with("Broom", [basins])
  stroke(tab, through_the_sky[..3])
  expect tab.count(css(".stall")) == 15 and not has_stall(tab, "basin", 0, 0)
}

test "a broom takes up again where it comes down, and the whole stroke is one step to undo" {
  tab = open_with("Broom", [basins])
  stroke(tab, through_the_sky)
  expect tab.count(css(".stall")) == 14 and not has_stall(tab, "basin", 0, 15)
  tab.click("Undo")
  expect tab.count(css(".stall")) == 16
}

test "a broom that wobbles just off the hill goes on sweeping" {
  tab = open_with("Broom", [basins])
  stroke(tab, [(0.5, 0.5), (-0.25, 0.5), (-0.25, 15.5)])
  expect tab.count(css(".stall")) == 0
}

test "a ware's stroke sets out nothing from the sky" {
  tab = open_with("Basin", [])
  stroke(tab, through_the_sky)
  expect tab.count(css(".stall")) == 2
  expect has_stall(tab, "basin", 0, 0) and has_stall(tab, "basin", 0, 15)
}

test "a tarp is still stretched from the sky" {
  tab = open_with("Tarpaulin", [])
  stroke(tab, [(0.5, 0.5), (-1.5, 5.5)])
  expect gauges(tab) == ["0/36"]
}
