// Water is stranded when its tarp goes, and stays so until the storm's next step.
import test_tabs { BrowserTab, css, open_tab, wait }

import ../audio/speakers { Speakers }
import ./helpers/page {
  choose_from_markets, click_tile, cup_count, drag, gauges, ledger, play_to, point,
}
import ./helpers/sound { FakeSpeakers, times_of }

with test_tabs, Speakers = FakeSpeakers {}

const all_held = "32 cups caught = 32 in tarps + 0 falling + 0 gone to sea"

const all_falling = "32 cups caught = 0 in tarps + 32 falling + 0 gone to sea"

// Whether this is the one tile that shows stranded water.
fn is_stranded_at(tab: BrowserTab, terrace: Int, column: Int) -> Bool {
  place = "translate({31 + 62 * column}.0 {30 + 72 * terrace}.0)"
  tab.count(css(".stranded")) == 1 and tab.is_visible(css(".stranded[transform^='{place}']"))
}

// The storm is stopped, with 32 cups in a tarp at the top, and a basin far below its lip.
fn half_full_tarp() -> BrowserTab {
  tab = open_tab("/")
  choose_from_markets(tab, "Bare hillside")
  drag(tab, (0, 0), (0, 7))
  tab.click("Basin")
  click_tile(tab, 5, 7)
  tab.click("Tarpaulin")
  tab.click("Sky darkens")
  expect gauges(tab) == ["32/64"] and cup_count(tab) == all_held
  tab
}

fn sweep(tab: BrowserTab) {
  tab.click("Broom")
  click_tile(tab, 0, 3)
}

test "a swept tarp's water waits in sight and in silence, and counts as falling" {
  tab = half_full_tarp()
  sweep(tab)
  expect cup_count(tab) == all_falling and is_stranded_at(tab, 0, 7)
  wait(5s)
  expect cup_count(tab) == all_falling and is_stranded_at(tab, 0, 7)

  // All that's been heard is the basin, as it was set out.
  expect Speakers.play.calls.size == 1 and times_of(:stall(:basin)) == [0]
}

test "Undo puts the tarp back under its water, and Redo strands it again" {
  tab = half_full_tarp()
  sweep(tab)
  tab.click("Undo")
  expect gauges(tab) == ["32/64"] and cup_count(tab) == all_held
  expect tab.count(css(".stranded, .gush")) == 0
  tab.click("Redo")
  expect cup_count(tab) == all_falling and is_stranded_at(tab, 0, 7)
}

test "stranded water is in sight all the way down, and strikes the basin on the sixth step" {
  set_time_limit(120s)
  tab = half_full_tarp()
  sweep(tab)
  always(
    () => cup_count(tab) == all_falling and tab.count(css(".stranded, .gush")) > 0,
    () => { play_to(tab, 5) },
  )

  // The basin was first heard as it was set out, 350 ms before the storm's first step.
  expect times_of(:stall(:basin)) == [0, 350 + 750] and tab.count(css(".struck.basin")) == 1
  wait(150ms)
  expect cup_count(tab) == "32 cups caught = 0 in tarps + 0 falling + 32 gone to sea"
  expect tab.count(css(".stranded")) == 0
}

test "a tarp that's dragged down a terrace leaves its water above, and then catches it" {
  tab = half_full_tarp()
  point(tab, 0, 3)
  tab.pointer_down()
  point(tab, 1, 3)
  expect gauges(tab) == ["0/64"] and cup_count(tab) == all_falling and is_stranded_at(tab, 0, 7)
  tab.pointer_up()
  expect gauges(tab) == ["0/64"] and cup_count(tab) == all_falling and is_stranded_at(tab, 0, 7)

  play_to(tab, 0)
  expect gauges(tab) == ["2/64"]
  expect cup_count(tab) == "34 cups caught = 2 in tarps + 32 falling + 0 gone to sea"
  wait(150ms)
  expect gauges(tab) == ["36/64"]
  expect cup_count(tab) == "36 cups caught = 36 in tarps + 0 falling + 0 gone to sea"
}

test "a tarp that's slid along keeps the water that it still covers" {
  tab = half_full_tarp()
  drag(tab, (0, 3), (0, 5))
  expect tab.texts(css(".tarp[transform='translate(124 0)']")) == ["32/64"]
  expect cup_count(tab) == all_held and tab.count(css(".stranded, .gush")) == 0
}

test "a tarp that's swept in the rain leaves its water in sight at once" {
  set_time_limit(120s)
  tab = half_full_tarp()
  play_to(tab, 9)
  expect gauges(tab) == ["48/64"]
  sweep(tab)
  falling = "48 cups caught = 0 in tarps + 48 falling + 0 gone to sea"
  expect cup_count(tab) == falling and is_stranded_at(tab, 0, 7)
  always(
    () => cup_count(tab) == falling and tab.count(css(".stranded, .gush")) > 0,
    () => wait(600ms),
  )
}

test "water is stranded however its tarp goes" {
  tab = half_full_tarp()
  match each("thrown off", "replaced", "undone") {
    "thrown off" => drag(tab, (0, 3), (-2, 3))
    "replaced" => {
      drag(tab, (1, 0), (1, 1))
      drag(tab, (1, 0), (0, 0))
    }
    else => for _ in 0..2 { tab.click("Undo") }
  }

  expect cup_count(tab) == all_falling and is_stranded_at(tab, 0, 7)
}

test "after a jump with the storm stopped, water hangs where a tarp has just come down" {
  tab = open_tab("/")
  choose_from_markets(tab, "Congo Market")
  tab.click("Bar 12")
  expect ledger(tab)
    == ["Bar 12 of 32", "136 cups caught = 6 in tarps + 42 falling + 88 gone to sea"]
  expect is_stranded_at(tab, 0, 15)

  tab.click("Thunder")
  expect ledger(tab)
    == ["Bar 13 of 32", "142 cups caught = 0 in tarps + 4 falling + 138 gone to sea"]
  expect tab.count(css(".stranded")) == 0

  tab.click("Downpour")
  expect ledger(tab)
    == ["Bar 17 of 32", "310 cups caught = 0 in tarps + 57 falling + 253 gone to sea"]
  expect is_stranded_at(tab, 5, 15)

  tab.click("Easing")
  expect ledger(tab)
    == ["Bar 25 of 32", "941 cups caught = 11 in tarps + 26 falling + 904 gone to sea"]
  expect is_stranded_at(tab, 1, 0)
}

test "water that has begun to fall stays on its tile when a tarp is stretched across it" {
  tab = half_full_tarp()
  sweep(tab)

  // By now just one step has been cued, and it lands after the pause.
  tab.click("Let it rain")
  wait(300ms)
  tab.click("Pause")
  wait(2s)
  from_its_tile = css(".gush:has([d^='M465.0 30.0'])")
  expect tab.count(from_its_tile) == 1

  tab.click("Tarpaulin")
  drag(tab, (0, 6), (0, 13))
  expect gauges(tab) == ["0/64"] and cup_count(tab) == all_falling
  expect tab.count(from_its_tile) == 1
}

test "in the rain, the count keeps up with a drag that's still going on" {
  set_time_limit(120s)
  tab = half_full_tarp()
  play_to(tab, 9)
  point(tab, 0, 3)
  tab.pointer_down()
  point(tab, 2, 3)
  expect gauges(tab) == ["0/64"] and is_stranded_at(tab, 0, 7)
  expect cup_count(tab) == "48 cups caught = 0 in tarps + 48 falling + 0 gone to sea"
  wait(750ms)
  expect gauges(tab) == ["48/64"] and tab.count(css(".stranded")) == 0
  expect cup_count(tab) == "48 cups caught = 48 in tarps + 0 falling + 0 gone to sea"
}
