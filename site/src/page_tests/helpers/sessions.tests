// The acts that random sessions are made of, and a model of which market is which.
import test_tabs { BrowserTab, css }

import ../../rules/piece { Piece, Tempo }
import ../../rules/sketch { sketch }
import ./page { choose_from_markets, link_to, save_as }

// The same step is taken by a button or by a shortcut.
pub type Way = button | keys

// `change_a_tile` sets out a basin on the next tile along, or takes away the one that's there.
pub type Act =
  | set_wind(Tempo)
  | change_a_tile
  | undo(Way)
  | redo(Way)
  | open(Text)
  | open_link
  | save_by_name
  | reload
  | back
  | forward

const linked = Piece { market: sketch(["bizr"]) }

// `turn` gives each market that's saved a name of its own.
pub fn Act.do_in(self, tab: BrowserTab, turn: Int) {
  match self {
    :set_wind(tempo) => tab.type("Wind", "{tempo}")
    :change_a_tile => {
      tab.press_in(css(".board"), "1")
      for key in ["right", "enter"] { tab.press(key) }
    }
    :undo(:button) => if tab.is_enabled("Undo") { tab.click("Undo") }
    :redo(:button) => if tab.is_enabled("Redo") { tab.click("Redo") }
    :undo(:keys) => tab.press("ctrl+z")
    :redo(:keys) => tab.press("ctrl+shift+z")
    :open(name) => choose_from_markets(tab, name)
    :open_link => tab.visit(link_to(linked))
    :save_by_name => {
      tab.click("Markets")
      save_as(tab, "Mine {turn}")
      tab.press("escape")
    }
    :reload => tab.reload()
    :back => tab.back()
    :forward => tab.forward()
  }
}

// The market that a tab has, and those that Undo and Redo would bring back. Each is known by the
// turn on which it was opened.
pub data Lineup { behind: List<Int> = [], present: Int, ahead: List<Int> = [] }

pub fn Lineup.follow(edit self, act: Act, turn: Int, has_changed: Bool) {
  match act {
    :reload => self = Lineup { present: turn }
    :undo(_) => if @behind.pop() is some(market) { @ahead.push(replace(edit @present, market)) }
    :redo(_) => if @ahead.pop() is some(market) { @behind.push(replace(edit @present, market)) }
    _ if not has_changed => {}
    else => {
      @behind.push(@present)
      @ahead.clear()
      if act is not :set_wind(_) | :change_a_tile { @present = turn }
    }
  }
}
