// Keeping markets while the browser's storage is full, blocked or damaged.
import random
import test_tabs { BrowserTab, css, open_tab, wait }

import ../../audio/speakers { Speakers }
import ../../rules/code { encode }
import ../../rules/piece { Piece }
import ../../rules/presets { presets }
import ../helpers/page {
  choose_from_markets, link_to, save_as, says, set_a_basin, shelf, shown_code, stalls_and_tarps,
}
import ../helpers/sessions { Act, Lineup }
import ../helpers/sound { FakeSpeakers }
import ../helpers/storage { fill_storage, free_storage, saved_code, saved_piece, saved_shelf }

with test_tabs, Speakers = FakeSpeakers {}

test "with no room for its copy, one's own market isn't written over or called kept" {
  set_time_limit(120s)
  tab = open_tab("/")
  set_a_basin(tab)
  fill_storage(tab)
  choose_from_markets(tab, "Bare hillside")
  set_a_basin(tab)
  expect stalls_and_tarps(tab) == (1, 0)
  expect not says(tab, "is kept") and shelf(tab).is_empty()
  expect says(tab, "This market isn't being saved")
  tab.reload()
  expect stalls_and_tarps(tab) == (27, 4)

  free_storage(tab)
  choose_from_markets(tab, "Bare hillside")
  expect says(tab, "is kept") and not says(tab, "isn't being saved")
  tab.reload()
  expect shelf(tab) == ["Unsaved market 1", "27 stalls and 4 tarps"]
}

test "a warning that's been dismissed stays away until another market isn't being saved" {
  set_time_limit(120s)
  tab = open_tab("/")
  set_a_basin(tab)
  fill_storage(tab)
  choose_from_markets(tab, "Bare hillside")
  set_a_basin(tab)
  expect says(tab, "isn't being saved")
  tab.click("Dismiss")
  for key in ["right", "enter"] { tab.press_in(css(".board"), key) }
  expect stalls_and_tarps(tab) == (2, 0) and not says(tab, "isn't being saved")

  choose_from_markets(tab, "Dove Cot")
  expect says(tab, "isn't being saved")
  tab.click("Undo")
  expect stalls_and_tarps(tab) == (2, 0) and says(tab, "isn't being saved")
  expect shelf(tab).is_empty()
  tab.reload()
  expect stalls_and_tarps(tab) == (27, 4)
}

test "once there's room, a market that wasn't being saved is kept as well as one's own" {
  tab = open_tab("/")
  set_a_basin(tab)
  tab.set_storage_full(true)
  choose_from_markets(tab, "Bare hillside")
  set_a_basin(tab)
  tab.click("Try again")
  expect says(tab, "isn't being saved")
  tab.set_storage_full(false)
  if each(true, false) {
    tab.click("Try again")
    expect not says(tab, "isn't being saved")
    tab.reload()
    expect stalls_and_tarps(tab) == (1, 0)
  }

  choose_from_markets(tab, "Dove Cot")
  tab.reload()
  expect shelf(tab)
    == ["Unsaved market 1", "27 stalls and 4 tarps", "Unsaved market 2", "1 stall and 0 tarps"]
}

test "a market that's opened after an Undo isn't taken for the one that's stored" {
  set_time_limit(120s)
  tab = open_tab("/")
  set_a_basin(tab)
  tab.visit(link_to(Piece { tempo: 71 }))
  tab.back()
  fill_storage(tab)
  tab.click("Undo")
  choose_from_markets(tab, "Bare hillside")
  tab.reload()
  expect stalls_and_tarps(tab) == (27, 4)
}

test "a tab whose save was refused doesn't write over another tab's market without a copy" {
  (tab, other) = (open_tab("/"), open_tab("/"))
  tab.type("Wind", "71")
  tab.set_storage_full(true)
  tab.type("Wind", "72")
  tab.set_storage_full(false)
  set_a_basin(other)
  if each(true, false) {
    tab.click("Try again")
    expect saved_piece(tab).tempo == 72 and shelf(tab).last() == "27 stalls and 4 tarps"
  } else {
    tab.hide()
    tab.reload()
    expect stalls_and_tarps(tab) == (27, 4)
  }
}

test "Back from a link shows one's own market, though it couldn't be saved" {
  tab = open_tab("/")
  tab.set_storage_full(true)
  set_a_basin(tab)
  tab.visit(link_to(Piece {}))
  expect stalls_and_tarps(tab) == (0, 0) and not says(tab, "isn't being saved")
  tab.back()
  expect stalls_and_tarps(tab) == (27, 4) and says(tab, "isn't being saved")
}

test "a save by name, or putting a market back, is refused in words and can be tried again" {
  tab = open_tab("/")
  tab.click("Markets")
  tab.type("Name this market", "Mine")
  for button in ["Save", "Put it back"] {
    tab.set_storage_full(true)
    tab.click(button)
    expect says(tab, "Mine couldn't be saved") and tab.count(css(".saved li")) == 0
    tab.set_storage_full(false)
    tab.click(button)
    expect tab.texts(css(".saved b")) == ["Mine"]
    wait(11s)
    expect not says(tab, "Mine couldn't be saved")
    tab.click("Delete Mine")
  }
}

test "a delete is refused in words, and one that works can be taken back for ten seconds" {
  tab = open_tab("/")
  tab.click("Markets")
  save_as(tab, "Mine")
  tab.set_storage_full(true)
  tab.click("Delete Mine")
  expect says(tab, "Mine couldn't be deleted") and tab.texts(css(".saved b")) == ["Mine"]

  tab.set_storage_full(false)
  tab.click("Delete Mine")
  wait(8s)
  expect tab.is_visible("Put it back")
  wait(4s)
  expect not tab.is_visible("Put it back")
  tab.reload()
  expect shelf(tab).is_empty()
}

test "a shelf that can't be read is copied before it's written over" {
  tab = open_tab("/")
  tab.store(:local, "shelf", "damaged")
  set_a_basin(tab)
  choose_from_markets(tab, "Dove Cot")
  expect tab.stored(:local, "shelf.unread") == "damaged" and shelf(tab).size == 2
}

test "an autosave that can't be read is copied before it's written over" {
  tab = open_tab("/")
  tab.store(:local, "piece", "damaged")
  set_a_basin(tab)
  expect tab.stored(:local, "piece.unread") == "damaged"
  tab.reload()
  expect stalls_and_tarps(tab) == (27, 4)
}

fn expect_only_the_stored_called_kept(tab: BrowserTab) {
  names = saved_shelf(tab).keys()
  for toast in tab.texts(css(".toast")) {
    if toast.contains("kept") { expect names.any(name => toast.contains("as {name}.")) }
  }

  tab.click("Markets")
  expect tab.texts(css(".saved b")) == names
  tab.press("escape")
}

test "however storage fills, no stored market goes without a copy, and the page tells the truth" {
  set_time_limit(240s)
  var rng = random.new(each(0..4)), tabs = [open_tab("/"), open_tab("/")]
  var lineups = [Lineup { present: -1 }, Lineup { present: -2 }]
  var shown = tabs.map(shown_code), versions = Set<(Int, Text)>()
  acts: List<Act> = [
    :change_a_tile, :change_a_tile, :change_a_tile, :change_a_tile, :undo(:keys), :undo(:keys),
    :redo(:keys), :open("Bare hillside"), :open("Dove Cot"), :open("Congo Market"), :open_link,
    :save_by_name, :reload,
  ]

  for turn in 0..40 {
    which = if rng.below(4) == 0 { 1 } else { 0 }
    (tab, act) = (tabs[which], acts[rng.below(acts.size)])
    if turn % 4 == 3 {
      tab.set_storage_full(false)
      match rng.below(3) {
        0 => free_storage(tab)
        1 => fill_storage(tab)
        else => tab.set_storage_full(true)
      }
    }

    before = saved_code(tab)
    act.do_in(tab, turn)
    code = shown_code(tab)
    has_changed = code != shown[which]
    shown[which] = code
    lineups[which].follow(act, turn, has_changed)
    market = lineups[which].present
    versions.add((market, copy code))

    // Only a market's own earlier version may go, or one that can be opened again.
    if before is some(earlier) and saved_code(tab) != earlier {
      expect versions.has((market, copy earlier))
        or saved_shelf(tab).values().has(earlier)
        or presets.any(it => encode(it.piece) == earlier)
    }

    expect_only_the_stored_called_kept(tab)
    if has_changed and act is not :open_link | :reload {
      expect says(tab, "isn't being saved") == (saved_code(tab) != code)
    }
  }
}
