// Markets are opened, changed and brought back at random, beside a model of which is which.
import random
import test_tabs { BrowserTab, css, open_tab }

import ../audio/speakers { Speakers }
import ../rules/code { encode }
import ../rules/presets { presets }
import ./helpers/page { cup_count, ledger, says, shown_code }
import ./helpers/sessions { Act, Lineup }
import ./helpers/sound { FakeSpeakers }
import ./helpers/storage { fill_storage, free_storage, saved_code, saved_shelf }

with test_tabs, Speakers = FakeSpeakers {}

fn expect_only_the_stored_called_kept(tab: BrowserTab) {
  names = saved_shelf(tab).keys()
  for toast in tab.texts(css(".toast")) {
    if toast.contains("kept") { expect names.any(name => toast.contains("as {name}.")) }
  }

  tab.click("Markets")
  expect tab.texts(css(".saved b")) == names
  tab.press("escape")
}

test "however storage fills, no stored market goes without a copy, and the page tells the truth" {
  set_time_limit(240s)
  var rng = random.new(each(0..4)), tabs = [open_tab("/"), open_tab("/")]
  var lineups = [Lineup { present: -1 }, Lineup { present: -2 }]
  var shown = tabs.map(shown_code), versions = Set<(Int, Text)>()
  acts: List<Act> = [
    :change_a_tile, :change_a_tile, :change_a_tile, :change_a_tile, :undo(:keys), :undo(:keys),
    :redo(:keys), :open("Bare hillside"), :open("Dove Cot"), :open("Congo Market"), :open_link,
    :save_by_name, :reload,
  ]

  for turn in 0..40 {
    which = if rng.below(4) == 0 { 1 } else { 0 }
    (tab, act) = (tabs[which], acts[rng.below(acts.size)])
    if turn % 4 == 3 {
      tab.set_storage_full(false)
      match rng.below(3) {
        0 => free_storage(tab)
        1 => fill_storage(tab)
        else => tab.set_storage_full(true)
      }
    }

    before = saved_code(tab)
    act.do_in(tab, turn)
    code = shown_code(tab)
    has_changed = code != shown[which]
    shown[which] = code
    lineups[which].follow(act, turn, has_changed)
    market = lineups[which].present
    versions.add((market, copy code))

    // Only a market's own earlier version may go, or one that can be opened again.
    if before is some(earlier) and saved_code(tab) != earlier {
      expect versions.has((market, copy earlier))
        or saved_shelf(tab).values().has(earlier)
        or presets.any(it => encode(it.piece) == earlier)
    }

    expect_only_the_stored_called_kept(tab)
    if has_changed and act is not :open_link | :reload {
      expect says(tab, "isn't being saved") == (saved_code(tab) != code)
    }
  }
}

fn bar_and_catch(tab: BrowserTab) -> Text { "{ledger(tab)[0]}, {cup_count(tab).cut(' ').0}" }

test "the storm starts afresh just when another market comes, however it comes" {
  set_time_limit(120s)
  var rng = random.new(each(0..3)), lineup = Lineup { present: -1 }
  tab = open_tab("/")
  var shown = shown_code(tab)
  acts: List<Act> = [
    :change_a_tile, :change_a_tile, :undo(:keys), :undo(:keys), :undo(:keys), :redo(:keys),
    :redo(:keys), :open("Big Market"), :open("Dove Cot"), :open_link,
  ]

  for turn in 0..30 {
    act = acts[rng.below(acts.size)]
    tab.press_in("Bar {2 + rng.below(31)}", "enter")
    (market, storm) = (lineup.present, bar_and_catch(tab))
    is_opening = act is :open(_) or (act is :open_link and tab.address() == "/")
    act.do_in(tab, turn)
    code = shown_code(tab)
    lineup.follow(act, turn, code != shown)
    shown = code
    is_afresh = is_opening or lineup.present != market
    expect bar_and_catch(tab) == if is_afresh { "Bar 1 of 32, 0" } else { storm }
    expect tab.is_visible("Let it rain")
  }
}
