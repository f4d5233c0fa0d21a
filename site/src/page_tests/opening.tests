// Another market comes from Markets, a link, Undo or Redo, and its storm starts from bar 1.
import random
import test_tabs { BrowserTab, css, open_tab, wait }

import ../audio/speakers { Speakers }
import ./helpers/page {
  choose_from_markets, click_tile, cup_count, gauges, has_stall, is_on, ledger, says,
  shared_address, shown_code, stalls_and_tarps,
}
import ./helpers/sessions { Act, Lineup }
import ./helpers/sound { FakeSpeakers }

with test_tabs, Speakers = FakeSpeakers {}

const afresh: List<Text> = ["Bar 1 of 32", "0 cups caught = 0 in tarps + 0 falling + 0 gone to sea"]

test "opening a market starts its storm from the beginning" {
  tab = open_tab("/")
  tab.click("Thunder")
  choose_from_markets(tab, "Dove Cot")
  tab.click("Let it rain")
  wait(450ms + 193ms * 5 + 30ms)  // This market is slower, at 78 beats a minute.
  expect tab.is_visible("Bar 1 of 32") and gauges(tab) == ["5/25", "0/9", "0/4"]
}

test "opening the market that's shown starts its storm afresh, and changes nothing else" {
  tab = open_tab("/")
  for button in ["Bar 5", "Stay here", "From this bar"] { tab.click(button) }
  choose_from_markets(tab, "Big Market")
  expect ledger(tab) == afresh and tab.is_disabled("Undo")
  expect is_on(tab, "Stay here") and tab.is_checked("From this bar")
}

test "a link gives someone else the same market and storm" {
  tab = open_tab(shared_address())
  expect has_stall(tab, "jerrycan", 0, 0) and gauges(tab) == ["0/36", "0/4", "0/4", "0/1"]
  expect [tab.value("Tuning"), tab.value("The rain eases"), tab.value("Wind")]
    == ["balangi", "seaward", "124"]
}

test "a damaged link is explained, and damaged storage is passed over" {
  tab = open_tab("/")
  tab.store(:local, "piece", `"nonsense"`)
  other = open_tab("/#AQAAZA")
  expect other.is_visible("That link is damaged or cut short, so its market couldn't be opened.")
  expect other.count(css(".stall")) == 26
}

test "a damaged link leaves the market and its storm where they were" {
  tab = open_tab("/")
  tab.click("Bar 5")
  tab.visit("/#AQAAZA")
  expect says(tab, "That link is damaged or cut short")
  expect stalls_and_tarps(tab) == (26, 4) and tab.is_disabled("Undo")
  expect ledger(tab) == ["Bar 5 of 32", "40 cups caught = 3 in tarps + 21 falling + 16 gone to sea"]
}

test "a change to a shared market doesn't start its storm again" {
  tab = open_tab("/")
  tab.visit(shared_address())
  tab.back()
  tab.forward()
  tab.click("Thunder")
  tab.type("Wind", "90")
  expect tab.address() == "/" and tab.is_visible("Bar 13 of 32")
}

// Dove Cot has just taken the place of a market with one basin.
fn dove_cot_after_a_basin() -> BrowserTab {
  tab = open_tab("/")
  for button in ["Markets", "Open Bare hillside", "Basin"] { tab.click(button) }
  click_tile(tab, 5, 9)
  choose_from_markets(tab, "Dove Cot")
  tab
}

test "an Undo or Redo that brings back another market starts its storm afresh, still stopped" {
  tab = dove_cot_after_a_basin()
  for button in ["Bar 18", "Undo"] { tab.click(button) }
  expect has_stall(tab, "basin", 5, 9) and tab.count(css(".stall, .tarp")) == 1
  expect ledger(tab) == afresh and tab.count(css(".stranded, .gush")) == 0
  expect tab.is_visible("Let it rain")

  for button in ["Bar 18", "Redo"] { tab.click(button) }
  expect gauges(tab) == ["0/25", "0/9", "0/4"] and ledger(tab) == afresh
  expect tab.is_visible("Let it rain")
}

test "in the rain, the market that's brought back goes on raining from bar 1" {
  set_time_limit(120s)
  tab = dove_cot_after_a_basin()
  tab.set_frame_rate(20)
  tab.click("Let it rain")
  for (button, stalls) in [("Undo", 1), ("Redo", 18)] {
    tab.click("Bar 18")
    wait(700ms)
    expect ledger(tab)[0] == "Bar 18 of 32"
    tab.click(button)
    wait(300ms)
    expect tab.count(css(".stall")) == stalls and tab.count(css(".stranded")) == 0
    expect ledger(tab) == afresh
    wait(3300ms)
    expect ledger(tab)[0] == "Bar 2 of 32" and tab.is_visible("Pause")
  }
}

test "undoing any other change leaves the storm where it is" {
  tab = open_tab("/")
  for button in ["Bar 5", "Zinc roof"] { tab.click(button) }
  click_tile(tab, 4, 0)
  expect has_stall(tab, "zinc", 4, 0)
  tab.click("Undo")
  expect not has_stall(tab, "zinc", 4, 0)
  expect ledger(tab) == ["Bar 5 of 32", "40 cups caught = 3 in tarps + 21 falling + 16 gone to sea"]
}

fn bar_and_catch(tab: BrowserTab) -> Text { "{ledger(tab)[0]}, {cup_count(tab).cut(' ').0}" }

test "the storm starts afresh just when another market comes, however it comes" {
  set_time_limit(120s)
  var rng = random.new(each(0..3)), lineup = Lineup { present: -1 }
  tab = open_tab("/")
  var shown = shown_code(tab)
  acts: List<Act> = [
    :change_a_tile, :change_a_tile, :undo(:keys), :undo(:keys), :undo(:keys), :redo(:keys),
    :redo(:keys), :open("Big Market"), :open("Dove Cot"), :open_link,
  ]

  for turn in 0..30 {
    act = acts[rng.below(acts.size)]
    tab.press_in("Bar {2 + rng.below(31)}", "enter")
    (market, storm) = (lineup.present, bar_and_catch(tab))
    is_opening = act is :open(_) or (act is :open_link and tab.address() == "/")
    act.do_in(tab, turn)
    code = shown_code(tab)
    lineup.follow(act, turn, code != shown)
    shown = code
    is_afresh = is_opening or lineup.present != market
    expect bar_and_catch(tab) == if is_afresh { "Bar 1 of 32, 0" } else { storm }
    expect tab.is_visible("Let it rain")
  }
}
