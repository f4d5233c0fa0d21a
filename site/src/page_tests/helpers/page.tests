// Opens the page, works it and reads it. Terraces and columns count from 0 in all the page tests.
import test_tabs { BrowserTab, css, open_tab, wait }

import ../../rules/code { encode }
import ../../rules/market { Market }
import ../../rules/piece { Piece }

pub fn link_to(piece: Piece) -> Text { "/#{encode(piece)}" }

// These two open a new tab, by a link.
pub fn open_piece(piece: Piece) -> BrowserTab { open_tab(link_to(piece)) }
pub fn open_market(market: Market) -> BrowserTab { open_piece(Piece { market }) }

pub fn choose_from_markets(tab: BrowserTab, name: Str) {
  tab.click("Markets")
  tab.click("Open {name}")
}

// Markets has to be open.
pub fn save_as(tab: BrowserTab, name: Str) {
  tab.type("Name this market", name)
  tab.press("enter")
}

// It goes where the keys' cursor is, which starts on the top left tile.
pub fn set_a_basin(tab: BrowserTab) {
  tab.click("Basin")
  tab.press_in(css(".board"), "enter")
}

// Shares a changed King Jimmy, and returns the link's address on this site.
pub fn shared_address() -> Text {
  tab = open_tab("/", browser: "sender")
  choose_from_markets(tab, "King Jimmy")
  tab.click("Jerrycan")
  tab.press_in(css(".board"), "enter")
  tab.click("Share")
  tab.click("Copy link")
  link = tab.value("Link")
  expect tab.copied() == link and link.starts_with("http")
  "/#{link.cut('#').1 else ""}"
}

// These measure the picture by hand, and not with the page's own layout.
pub fn x_of(column: Int) -> F64 { 135.0 + 62.0 * F64(column) }
pub fn y_of(terrace: Int, column: Int) -> F64 { 260.0 + 72.0 * F64(terrace) - 4.0 * F64(column) }

pub fn point(tab: BrowserTab, terrace: Int, column: Int) {
  tab.point_at(css(".board"), x_of(column), y_of(terrace, column))
}

// Each end is a terrace and a column.
pub fn drag(tab: BrowserTab, from: (Int, Int), to: (Int, Int)) {
  point(tab, from.0, from.1)
  tab.pointer_down()
  point(tab, to.0, to.1)
  tab.pointer_up()
}

pub fn click_tile(tab: BrowserTab, terrace: Int, column: Int) {
  drag(tab, (terrace, column), (terrace, column))
}

// The name and the summary of each of one's own markets, as Markets lists them.
pub fn shelf(tab: BrowserTab) -> List<Text> {
  tab.click("Markets")
  listed = tab.texts(css(".saved b, .saved small"))
  tab.press("escape")
  listed
}

// The code in the link that Share gives.
pub fn shown_code(tab: BrowserTab) -> Text {
  tab.click("Share")
  link = tab.value("Link")
  tab.press("escape")
  link.cut('#').1 else panic("a link has a code")
}

pub fn gauges(tab: BrowserTab) -> List<Text> { tab.texts(css(".gauge")) }

pub fn stalls_and_tarps(tab: BrowserTab) -> (Int, Int) {
  (tab.count(css(".stall")), gauges(tab).size)
}

// The bar that's shown, and then the count of cups.
pub fn ledger(tab: BrowserTab) -> List<Text> { tab.texts(css(".ledger > *")) }
pub fn cup_count(tab: BrowserTab) -> Text { ledger(tab)[1] }

pub fn says(tab: BrowserTab, words: Str) -> Bool { tab.has_text(css("body"), words) }

pub fn is_on(tab: BrowserTab, button: Str) -> Bool {
  tab.attribute(button, "aria-pressed") == "true"
}

pub fn has_stall(tab: BrowserTab, ware: Str, terrace: Int, column: Int) -> Bool {
  place = "translate({31 + 62 * column} {64 + 72 * terrace})"
  tab.count(css(".stall.{ware}[transform='{place}']")) == 1
}

// Starts the rain, and waits until just after that many more steps have landed.
pub fn play_to(tab: BrowserTab, step: Int) {
  tab.click("Let it rain")
  wait(450ms + 150ms * step + 30ms)
}
