// Tarps that are stretched, turned and swept from a chosen bar.
import test_tabs { BrowserTab, css, open_tab }

import ../../audio/speakers { Speakers }
import ../../rules/code { encode }
import ../../rules/performance { perform }
import ../../rules/piece { Piece }
import ../../rules/presets { big_market }
import ../../rules/score { Voice, notes }
import ../../rules/sketch { sketch, span }
import ../helpers/page {
  choose_from_markets, click_tile, cup_count, drag, gauges, has_stall, open_market, play_to,
}
import ../helpers/sound { FakeSpeakers, times_of }
import ../helpers/storage { saved_bars, saved_piece }

with test_tabs, Speakers = FakeSpeakers {}

// The bar, the step and the force of each of a voice's notes. A spill's force is twice its cups.
fn part(piece: Piece, voice: Voice, first_bar: Int, last_bar: Int) -> List<(Int, Int, Int)> {
  perform(piece.market, piece.easing)[16 * (first_bar - 1)..16 * last_bar].flat_map(beat => {
    heard = notes(beat, piece.tuning).filter(note => note.voice == voice)
    heard.map(note => (beat.step / 16 + 1, beat.step % 16 + 1, note.force))
  })
}

// A basin is under a wide tarp in bars 5 and 6, and a rice sack is two terraces below the lip.
fn cover_for_two_bars() -> BrowserTab {
  tab = open_market(sketch([".b", "", ".......r"]))
  tab.click("From this bar")
  tab.click("Bar 5")
  drag(tab, (0, 0), (0, 7))
  expect saved_bars(tab) == [(5, 32)]
  tab.click("Bar 7")
  tab.click("Broom")
  click_tile(tab, 0, 1)
  expect saved_bars(tab) == [(5, 6)] and has_stall(tab, "basin", 0, 1)
  tab
}

test "a tarp that's stretched and swept from chosen bars silences its stall for just those" {
  set_time_limit(120s)
  tab = cover_for_two_bars()
  tab.set_frame_rate(4)
  tab.click("Bar 1")
  play_to(tab, 7 * 16 + 1)
  expect times_of(:stall(:basin)) == [1, 2, 3, 4, 7, 8].map(bar => 2400 * (bar - 1) + 150)
  expect times_of(:gutter) == [2400 * 6 + 150 * 6]
  expect part(saved_piece(tab), :stall(:rice), 7, 7) == [(7, 3, 2 * 32), (7, 8, 2)]
}

test "a reload, a link and Markets keep the bars, and a jump shows the water that's left" {
  set_time_limit(120s)
  maker = cover_for_two_bars()
  var tab = maker
  match each("a reload", "a link", "Markets") {
    "a reload" => tab.reload()
    "a link" => {
      maker.click("Share")
      tab = open_tab("/#{maker.value("Link").cut('#').1 else ""}", browser: "listener")
    }
    else => {
      tab.click("Markets")
      tab.type("Name this market", "Mine")
      for button in ["Save", "Open Bare hillside"] { tab.click(button) }
      tab.reload()
      choose_from_markets(tab, "Mine")
    }
  }

  expect not tab.is_checked("From this bar")
  expect tab.texts(css(".goes-up, .comes-down")) == ["5", "6"]
  tab.click("Bar 7")
  expect tab.count(css(".stranded")) == 1 and gauges(tab).is_empty()
  expect cup_count(tab) == "32 cups caught = 0 in tarps + 32 falling + 0 gone to sea"
  play_to(tab, 7)
  expect times_of(:stall(:rice)) == [300, 1050] and times_of(:gutter) == [900]
}

test "a tarp that's turned from a bar hands its water to the second, and is one step to undo" {
  tab = open_market(sketch(["", "b"]))
  drag(tab, (0, 0), (0, 7))
  tab.click("Bar 5")
  tab.click("From this bar")
  click_tile(tab, 0, 3)
  piece = saved_piece(tab)
  expect saved_bars(tab) == [(1, 4), (5, 32)]
  expect piece.market.tarps.map(it => it.tarp) == [span(0, 0, 7, :right), span(0, 0, 7, :left)]
  expect gauges(tab) == ["32/64"] and tab.count(css(".stranded, .gush")) == 0
  expect part(piece, :gutter, 1, 5).is_empty()
  expect part(piece, :stall(:basin), 6, 6)[1..] == List.filled_by(8, gush => (6, 9 + gush, 2 * 8))

  tab.click("Undo")
  expect saved_bars(tab) == [(1, 32)] and tab.is_checked("From this bar")
}

test "a link from before tarps had bars opens with each one up throughout" {
  set_time_limit(120s)
  code = "AQAAZAAAAAIAAAIAAAIAAgAAAgACAAAFAAAAAAUAAAEAAAAAAAABAAUABgAAAAACAAABAAAAAAUAAAAFAAAFAAUAAgAAAAAAAwAAAAAAAAADAAAABAAABgAAAAAEAAQAAAAGAAAIBAECCwIBAQIDAQMOAQH_"
  tab = open_tab("/")
  choose_from_markets(tab, "Congo Market")
  expect gauges(tab).is_empty() and tab.texts(css(".tag")) == ["bar 5"]

  tab.visit("/#{code}")
  tab.click("Set bars")
  for (terrace, column) in [(0, 8), (2, 11), (1, 2), (3, 14)] {
    click_tile(tab, terrace, column)
    expect (tab.value("First bar"), tab.value("Last bar")) == ("1", "32")
  }

  expect gauges(tab).size == 4 and encode(big_market) == code
  tab.click("Bar 32")
  play_to(tab, 16)
  expect cup_count(tab) == "1,304 cups caught = 0 in tarps + 0 falling + 1,304 gone to sea"
}

test "the help teaches the switch and the bars" {
  tab = open_tab("/")
  tab.click("How it plays")
  for part in [".lessons", "dl.shortcuts"] {
    expect tab.has_text(css(part), "From this bar") and tab.has_text(css(part), "Set bars")
  }
}
