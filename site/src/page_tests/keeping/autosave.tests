// The market that was changed last comes back, and one that it displaces is kept in Markets.
import random
import test_tabs { BrowserTab, css, open_tab }

import ../../audio/speakers { Speakers }
import ../../rules/presets { dove_cot }
import ../helpers/page {
  choose_from_markets, gauges, has_stall, link_to, save_as, set_a_basin, shared_address, shelf,
}
import ../helpers/sessions { Act }
import ../helpers/sound { FakeSpeakers }

with test_tabs, Speakers = FakeSpeakers {}

test "the market is still there after a reload, and so is an undo" {
  tab = open_tab("/")
  choose_from_markets(tab, "Dove Cot")
  choose_from_markets(tab, "Bare hillside")
  expect tab.count(css(".stall, .tarp")) == 0
  tab.click("Undo")
  tab.reload()
  expect gauges(tab) == ["0/25", "0/9", "0/4"] and tab.value("Wind") == "78"
}

test "a change to a shared market outlasts a reload" {
  tab = open_tab(shared_address())
  tab.type("Wind", "90")
  tab.reload()
  expect tab.value("Wind") == "90" and has_stall(tab, "jerrycan", 0, 0)
}

test "listening to a link leaves one's own market alone" {
  address = shared_address()
  tab = open_tab("/")
  tab.type("Wind", "71")
  tab.visit(address)
  expect tab.value("Wind") == "124"
  expect open_tab("/").value("Wind") == "71"
  tab.click("Undo")
  expect tab.value("Wind") == "71"
}

test "Back from a link shows one's own market, Forward shows the link's, and neither saves" {
  tab = open_tab("/")
  choose_from_markets(tab, "Bare hillside")
  tab.click("Basin")
  tab.press_in(css(".board"), "enter")
  tab.visit(link_to(dove_cot))
  expect tab.count(css(".stall")) == 18
  tab.click("Thunder")
  tab.back()
  expect tab.count(css(".stall")) == 1 and tab.is_visible("Bar 1 of 32")
  tab.forward()
  expect tab.count(css(".stall")) == 18

  // It's still one's own market, so a change to it doesn't put its last version on the shelf.
  tab.back()
  tab.type("Wind", "71")
  tab.click("Markets")
  expect tab.count(css(".saved li")) == 0
}

test "one's own market is put on the shelf when another takes its place" {
  address = shared_address()
  (tab, stale) = (open_tab("/"), open_tab("/"))
  tab.type("Wind", "71")
  match each("a link", "a ready-made market", "another tab") {
    "a link" => {
      tab.visit(address)
      tab.type("Wind", "90")
    }
    "a ready-made market" => choose_from_markets(tab, "Dove Cot")
    else => stale.type("Wind", "90")
  }

  notice = "Your earlier market is kept in Markets, as Unsaved market 1."
  expect tab.is_visible(notice) or stale.is_visible(notice)
  tab.reload()
  expect tab.value("Wind") != "71"
  choose_from_markets(tab, "Unsaved market 1")
  expect tab.value("Wind") == "71"
}

test "a market that's put on the shelf takes the lowest free number, and goes at the end" {
  tab = open_tab("/")
  for _ in 0..2 {
    set_a_basin(tab)
    choose_from_markets(tab, "Bare hillside")
  }

  set_a_basin(tab)
  for key in ["right", "enter"] { tab.press(key) }
  for button in ["Markets", "Delete Unsaved market 1", "Open Dove Cot"] { tab.click(button) }
  expect shelf(tab)
    == ["Unsaved market 2", "1 stall and 0 tarps", "Unsaved market 1", "2 stalls and 0 tarps"]
}

test "nothing is put on the shelf for a change, a reload, or a market that can be opened again" {
  tab = open_tab("/")
  choose_from_markets(tab, "Dove Cot")
  choose_from_markets(tab, "King Jimmy")
  tab.type("Wind", "71")
  tab.reload()
  tab.type("Tuning", "Sunday hymn (wide)")
  for button in ["Undo", "Redo", "Markets"] { tab.click(button) }
  save_as(tab, "Mine")
  tab.click("Open Dove Cot")
  tab.click("Markets")
  expect tab.texts(css(".saved b")) == ["Mine"]
}

// From here on two tabs are used at random, and whatever was made in them has to be found
// afterward.

data Turn { act: Act, is_in_second_tab: Bool }

// Only the wind is changed, so a market is known by its stalls, and its version by its wind.
data Version { stalls: Int, wind: Text }

// The link's market, Big Market and Dove Cot, which can always be opened again.
const given = [
  Version { stalls: 4, wind: "100" },
  Version { stalls: 26, wind: "100" },
  Version { stalls: 18, wind: "78" },
]

fn shown_in(tab: BrowserTab) -> Version {
  Version { stalls: tab.count(css(".stall")), wind: tab.value("Wind") }
}

// Going to another address saves nothing, and shows what a new tab there does.
fn expect_as_a_reload(tab: BrowserTab, go: fn()) {
  (address, stored) = (tab.address(), storage_of(tab))
  tab.click("Thunder")
  go()
  expect storage_of(tab) == stored
  if tab.address() == address { return }
  fresh = open_tab(tab.address())
  expect shown_in(tab) == shown_in(fresh) and tab.is_visible("Bar 1 of 32")
  fresh.close()
}

fn storage_of(tab: BrowserTab) -> List<Text?> {
  tab.stored_keys(:local).map(key => tab.stored(:local, key))
}

// How many addresses a tab has behind it and ahead of it.
data Trail { behind: Int = 0, ahead: Int = 0 }

// Returns false if the act has nowhere to go.
fn Trail.follow(edit self, act: Act, address: Str) -> Bool {
  next = match act {
    :open_link if address == "/" => Trail { behind: @behind + 1 }
    :back => Trail { behind: @behind - 1, ahead: @ahead + 1 }
    :forward => Trail { behind: @behind + 1, ahead: @ahead - 1 }
    else => return true
  }

  if next.behind < 0 or next.ahead < 0 { return false }
  self = next
  true
}

// The market that a new tab opens on, and then those on its shelf.
fn findable() -> List<Version> {
  tab = open_tab("/")
  var found: List<Version> = [shown_in(tab)]
  tab.click("Markets")
  for name in tab.texts(css(".saved b")) {
    tab.click("Open {name}")
    found.push(shown_in(tab))
    tab.click("Markets")
  }

  found
}

fn expect_nothing_lost(turns: [Turn]) {
  tabs = [open_tab("/"), open_tab("/")]
  var made = List<Version>(), trails = [Trail {}, Trail {}]
  for index, turn in turns {
    which = if turn.is_in_second_tab { 1 } else { 0 }
    tab = tabs[which]
    if not trails[which].follow(turn.act, tab.address()) { continue }
    before = shown_in(tab)
    if turn.act is :back | :forward {
      expect_as_a_reload(tab, () => turn.act.do_in(tab, index))
    } else {
      turn.act.do_in(tab, index)
    }

    after = shown_in(tab)
    if after == before or turn.act is :open(_) | :open_link | :reload | :back | :forward {
      continue
    }

    // The only version that may go is one that its maker has just changed into another.
    if after.stalls == before.stalls { made.retain(version => version != before) }
    if not given.has(after) { made.push(after) }
  }

  found = findable()
  for version in made { expect found.has(version) }
}

// A page is slow to open, so this draws a few long sessions, and not hundreds of short ones.
test "no market that's been made is lost, whatever is done in two tabs" {
  set_time_limit(120s)
  var rng = random.new(each(0..8)), turns = List<Turn>()
  for _ in 0..40 {
    change = Act.set_wind(70 + rng.below(71))
    (undo, redo) = (Act.undo(:button), Act.redo(:button))
    acts = [change, change, change, undo, undo, redo, :open("Dove Cot"), :open_link, :reload]
    turns.push(Turn { act: acts[rng.below(acts.size)], is_in_second_tab: rng.below(4) == 0 })
  }

  expect_nothing_lost(turns)
}

test "Back and Forward show what a reload would and lose nothing, whatever is done in two tabs" {
  set_time_limit(120s)
  var rng = random.new(each(0..4)), turns = List<Turn>()
  for _ in 0..40 {
    change = Act.set_wind(70 + rng.below(71))
    acts = [
      change, change, :undo(:button), :redo(:button), :open_link, :open_link, :reload, :back, :back,
      :back, :forward,
    ]
    turns.push(Turn { act: acts[rng.below(acts.size)], is_in_second_tab: rng.below(4) == 0 })
  }

  expect_nothing_lost(turns)
}

test "going back to a link by Redo doesn't lose one's own market" {
  acts = [Act.set_wind(71), :open_link, :undo(:button), :redo(:button)]
  expect_nothing_lost(acts.map(act => Turn { act, is_in_second_tab: false }))
}
