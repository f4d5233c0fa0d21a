import json
import test_tabs { BrowserTab, css, open_tab, wait }

import ./audio/mix { Sound }
import ./audio/speakers { Speakers, Timing }
import ./rules/code { decode, encode }
import ./rules/market { Market }
import ./rules/piece { Piece }
import ./rules/score { Voice }

pub fn link_to(piece: Piece) -> Text { "/#{encode(piece)}" }

// These two open a new tab, by a link.
pub fn open_piece(piece: Piece) -> BrowserTab { open_tab(link_to(piece)) }
pub fn open_market(market: Market) -> BrowserTab { open_piece(Piece { market }) }

pub fn choose_from_markets(tab: BrowserTab, name: Str) {
  tab.click("Markets")
  tab.click("Open {name}")
}

// Markets has to be open.
pub fn save_as(tab: BrowserTab, name: Str) {
  tab.type("Name this market", name)
  tab.press("enter")
}

// These measure the picture by hand, and not with the page's own layout.
pub fn x_of(column: Int) -> F64 { 135.0 + 62.0 * F64(column) }
pub fn y_of(terrace: Int, column: Int) -> F64 { 260.0 + 72.0 * F64(terrace) - 4.0 * F64(column) }

pub fn point(tab: BrowserTab, terrace: Int, column: Int) {
  tab.point_at(css(".board"), x_of(column), y_of(terrace, column))
}

// Each end is a terrace and a column.
pub fn drag(tab: BrowserTab, from: (Int, Int), to: (Int, Int)) {
  point(tab, from.0, from.1)
  tab.pointer_down()
  point(tab, to.0, to.1)
  tab.pointer_up()
}

pub fn click_tile(tab: BrowserTab, terrace: Int, column: Int) {
  drag(tab, (terrace, column), (terrace, column))
}

pub fn gauges(tab: BrowserTab) -> List<Text> { tab.texts(css(".gauge")) }

pub fn stalls_and_tarps(tab: BrowserTab) -> (Int, Int) {
  (tab.count(css(".stall")), gauges(tab).size)
}

// The bar that's shown, and then the count of cups.
pub fn ledger(tab: BrowserTab) -> List<Text> { tab.texts(css(".ledger > *")) }
pub fn cup_count(tab: BrowserTab) -> Text { ledger(tab)[1] }

pub fn says(tab: BrowserTab, words: Str) -> Bool { tab.has_text(css("body"), words) }

pub fn is_on(tab: BrowserTab, button: Str) -> Bool {
  tab.attribute(button, "aria-pressed") == "true"
}

// This reads the browser's storage, and not the page's idea of it.
pub fn saved_code(tab: BrowserTab) -> Text? { json.decode<Text>(try tab.stored(:local, "piece")) }

pub fn saved_piece(tab: BrowserTab) -> Piece {
  code = saved_code(tab) else panic("a change is saved")
  decode(code) else panic("the page saves a whole code")
}

// Each tarp's first and last bars.
pub fn saved_bars(tab: BrowserTab) -> List<(Int, Int)> {
  saved_piece(tab).market.tarps.map(it => (Int(it.first), Int(it.last)))
}

pub fn has_stall(tab: BrowserTab, ware: Str, terrace: Int, column: Int) -> Bool {
  place = "translate({31 + 62 * column} {64 + 72 * terrace})"
  tab.count(css(".stall.{ware}[transform='{place}']")) == 1
}

// Starts the rain, and waits until just after that many more steps have landed.
pub fn play_to(tab: BrowserTab, step: Int) {
  tab.click("Let it rain")
  wait(450ms + 150ms * step + 30ms)
}

pub const prompt = Timing { gap: 0.0, jump: 0.01, delay: 0.0 }

pub data FakeSpeakers {}

pub FakeSpeakers is Speakers {
  fn switch_on(self) -> Bool { true }
  fn timing(self) -> Timing? { prompt }
  fn play(self, _sounds: [Sound], _at: F64) {}
}

// When a voice was heard, in milliseconds after the first step or note.
pub fn times_of(voice: Voice) -> List<Int> {
  start = Speakers.play.calls[0].args.at
  Speakers.play.calls
    .filter(call => call.args.sounds.any(sound => sound.voice == voice))
    .map(call => ((call.args.at - start) * 1000.0).round().to_int_clamped())
}

// Leaves room to replace a market by one that's no longer, but none to add another. That needs
// Chromium's own limit, since `set_storage_full` refuses every write.
pub fn fill_storage(tab: BrowserTab) {
  free_storage(tab)
  used = tab.stored_keys(:local).sum(key => key.size + (tab.stored(:local, key)?.size else 0))

  // A key of Stet's own takes about 100 of these characters, and a market needs over 150.
  spare = 160
  tab.store(:local, "filler", "x".repeat(5 * 1024 * 1024 - used - spare))
}

pub fn free_storage(tab: BrowserTab) { tab.store(:local, "filler", none) }
