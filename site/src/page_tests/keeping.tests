// Two tabs are used at random, and whatever was made in them has to be found afterward.
import random
import test_tabs { BrowserTab, css, open_tab }

import ./helpers/sessions { Act }

with test_tabs

data Turn { act: Act, is_in_second_tab: Bool }

// Only the wind is changed, so a market is known by its stalls, and its version by its wind.
data Version { stalls: Int, wind: Text }

// The link's market, Big Market and Dove Cot, which can always be opened again.
const given = [
  Version { stalls: 4, wind: "100" },
  Version { stalls: 26, wind: "100" },
  Version { stalls: 18, wind: "78" },
]

fn shown_in(tab: BrowserTab) -> Version {
  Version { stalls: tab.count(css(".stall")), wind: tab.value("Wind") }
}

// Going to another address saves nothing, and shows what a new tab there does.
fn expect_as_a_reload(tab: BrowserTab, go: fn()) {
  (address, stored) = (tab.address(), storage_of(tab))
  tab.click("Thunder")
  go()
  expect storage_of(tab) == stored
  if tab.address() == address { return }
  fresh = open_tab(tab.address())
  expect shown_in(tab) == shown_in(fresh) and tab.is_visible("Bar 1 of 32")
  fresh.close()
}

fn storage_of(tab: BrowserTab) -> List<Text?> {
  tab.stored_keys(:local).map(key => tab.stored(:local, key))
}

// How many addresses a tab has behind it and ahead of it.
data Trail { behind: Int = 0, ahead: Int = 0 }

// Returns false if the act has nowhere to go.
fn Trail.follow(edit self, act: Act, address: Str) -> Bool {
  next = match act {
    :open_link if address == "/" => Trail { behind: @behind + 1 }
    :back => Trail { behind: @behind - 1, ahead: @ahead + 1 }
    :forward => Trail { behind: @behind + 1, ahead: @ahead - 1 }
    else => return true
  }

  if next.behind < 0 or next.ahead < 0 { return false }
  self = next
  true
}

// The market that a new tab opens on, and then those on its shelf.
fn findable() -> List<Version> {
  tab = open_tab("/")
  var found: List<Version> = [shown_in(tab)]
  tab.click("Markets")
  for name in tab.texts(css(".saved b")) {
    tab.click("Open {name}")
    found.push(shown_in(tab))
    tab.click("Markets")
  }

  found
}

fn expect_nothing_lost(turns: [Turn]) {
  tabs = [open_tab("/"), open_tab("/")]
  var made = List<Version>(), trails = [Trail {}, Trail {}]
  for index, turn in turns {
    which = if turn.is_in_second_tab { 1 } else { 0 }
    tab = tabs[which]
    if not trails[which].follow(turn.act, tab.address()) { continue }
    before = shown_in(tab)
    if turn.act is :back | :forward {
      expect_as_a_reload(tab, () => turn.act.do_in(tab, index))
    } else {
      turn.act.do_in(tab, index)
    }

    after = shown_in(tab)
    if after == before or turn.act is :open(_) | :open_link | :reload | :back | :forward {
      continue
    }

    // The only version that may go is one that its maker has just changed into another.
    if after.stalls == before.stalls { made.retain(version => version != before) }
    if not given.has(after) { made.push(after) }
  }

  found = findable()
  for version in made { expect found.has(version) }
}

// A page is slow to open, so this draws a few long sessions, and not hundreds of short ones.
test "no market that's been made is lost, whatever is done in two tabs" {
  set_time_limit(120s)
  var rng = random.new(each(0..8)), turns = List<Turn>()
  for _ in 0..40 {
    change = Act.set_wind(70 + rng.below(71))
    acts = [
      change,
      change,
      change,
      :undo(:button),
      :undo(:button),
      :redo(:button),
      :open("Dove Cot"),
      :open_link,
      :reload,
    ]
    turns.push(Turn { act: acts[rng.below(acts.size)], is_in_second_tab: rng.below(4) == 0 })
  }

  expect_nothing_lost(turns)
}

test "Back and Forward show what a reload would and lose nothing, whatever is done in two tabs" {
  set_time_limit(120s)
  var rng = random.new(each(0..4)), turns = List<Turn>()
  for _ in 0..40 {
    change = Act.set_wind(70 + rng.below(71))
    acts = [
      change, change, :undo(:button), :redo(:button), :open_link, :open_link, :reload, :back, :back,
      :back, :forward,
    ]
    turns.push(Turn { act: acts[rng.below(acts.size)], is_in_second_tab: rng.below(4) == 0 })
  }

  expect_nothing_lost(turns)
}

test "going back to a link by Redo doesn't lose one's own market" {
  acts = [Act.set_wind(71), :open_link, :undo(:button), :redo(:button)]
  expect_nothing_lost(acts.map(act => Turn { act, is_in_second_tab: false }))
}
