// These go to the browser's storage itself, and not to the page's idea of it.
import json { Json }
import test_tabs { BrowserTab }

import ../../rules/code { decode }
import ../../rules/piece { Piece }

pub fn saved_code(tab: BrowserTab) -> Text? { json.decode<Text>(try tab.stored(:local, "piece")) }

pub fn saved_piece(tab: BrowserTab) -> Piece {
  code = saved_code(tab) else panic("a change is saved")
  decode(code) else panic("the page saves a whole code")
}

// Each tarp's first and last bars.
pub fn saved_bars(tab: BrowserTab) -> List<(Int, Int)> {
  saved_piece(tab).market.tarps.map(it => (Int(it.first), Int(it.last)))
}

data StoredShelf is Json { codes: Map<Text, Text> }

// Each market's code, by its name.
pub fn saved_shelf(tab: BrowserTab) -> Map<Text, Text> {
  json.decode<StoredShelf>(tab.stored(:local, "shelf") else return Map()).codes
}

// Leaves room to replace a market by one that's no longer, but none to add another. That needs
// Chromium's own limit, since `set_storage_full` refuses every write.
pub fn fill_storage(tab: BrowserTab) {
  free_storage(tab)
  used = tab.stored_keys(:local).sum(key => key.size + (tab.stored(:local, key)?.size else 0))

  // A market needs over 130 characters.
  spare = 50
  tab.store(:local, "filler", "x".repeat(5 * 1024 * 1024 - used - spare))
}

pub fn free_storage(tab: BrowserTab) { tab.store(:local, "filler", none) }
