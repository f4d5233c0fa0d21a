// Working the hill by the keys, and the page's shortcuts. The timeline's arrows are in
// timeline.tests.
import random
import test_tabs { css, open_tab }

import ../audio/speakers { Speakers }
import ../rules/gesture { Gesture, Tool }
import ../rules/grid { Spot }
import ../rules/market { Market, Ware }
import ../rules/place { Place }
import ../rules/presets { big_market }
import ./helpers/page { gauges, has_stall, is_on, open_market, point }
import ./helpers/sound { FakeSpeakers }
import ./helpers/storage { saved_bars, saved_code, saved_piece }

with test_tabs, Speakers = FakeSpeakers {}

const arrows: List<(Text, Int, Int)> = [
  ("left", 0, -1), ("right", 0, 1), ("up", -1, 0), ("down", 1, 0),
]

const tools: List<(Text, Tool)> = [("1", :stall(:basin)), ("t", :tarp), ("b", :broom)]

test "the keys alone can set out a stall, cover it and turn the tarp" {
  tab = open_tab("/")
  tab.focus(css(".board"))
  for key in ["6", "right", "enter", "t"] { tab.press(key) }
  tab.key_down("shift")
  tab.press("right")
  tab.key_up("shift")
  for key in ["left", "enter"] { tab.press(key) }
  expect tab.texts(css("#cursor-news"))
    == ["Terrace 1, step 2: Jerrycan, under a tarp 2 wide that pours to the left"]
}

test "Escape gives up a drag by the keys, though Shift is still held" {
  tab = open_tab("/")
  tab.focus(css(".board"))
  tab.key_down("shift")
  for key in ["right", "escape"] { tab.press(key) }
  tab.key_up("shift")
  expect gauges(tab).size == 4 and tab.is_disabled("Undo")
}

test "a stall that the keys push against the edge of the hill stays as it was" {
  tab = open_tab("/")
  tab.focus(css(".board"))
  for key in ["1", "down"] { tab.press(key) }
  tab.key_down("shift")
  tab.press("left")
  tab.key_up("shift")
  expect has_stall(tab, "bottles", 1, 0) and tab.is_disabled("Undo")
}

test "a nudge of the mouse doesn't pull a tarp that the keys are stretching" {
  tab = open_tab("/")
  tab.focus(css(".board"))
  tab.key_down("shift")
  tab.press("right")
  point(tab, 3, 6)
  tab.press("right")
  tab.key_up("shift")
  expect gauges(tab) == ["0/16", "0/4", "0/9", "0/1", "0/9"]
}

test "the keys drag along the tiles that the cursor crosses, and otherwise change nothing" {
  set_time_limit(120s)
  var rng = random.new(each(0..4)), market = big_market.market
  var cursor = Spot { terrace: 0, column: 0 }
  tab = open_tab("/")
  tab.focus(css(".board"))
  for _ in 0..25 {
    (tool_key, tool) = tools[rng.below(tools.size)]
    tab.press(tool_key)
    tab.key_down("shift")
    var gesture = Gesture(tool, Place.middle_of(cursor)), has_moved = false
    for _ in 0..rng.below(4) {
      (arrow, down, across) = arrows[rng.below(arrows.size)]
      tab.press(arrow)
      cursor = Spot.at(cursor.terrace + down, cursor.column + across) else continue
      gesture.move_to(Place.middle_of(cursor))
      has_moved = true
    }

    if rng.below(4) == 0 {
      tab.press("escape")
    } else if has_moved {
      market = gesture.applied_to(market)
    }

    tab.key_up("shift")
    saved = if saved_code(tab) is none { big_market } else { saved_piece(tab) }
    expect saved.market == market
  }
}

test "the keys alone stretch a tarp from a bar" {
  tab = open_market(Market())
  tab.press_in("Bar 1", "right")
  tab.press("f")
  tab.focus(css(".board"))
  tab.key_down("shift")
  tab.press("right")
  tab.key_up("shift")
  expect tab.texts(css("#cursor-news"))
    == ["Terrace 1, step 2: Nothing, under a tarp 2 wide that pours to the right, in bars 2 to 32"]
  tab.press_in("From this bar", "space")
  expect not tab.is_checked("From this bar")
}

test "the keys alone pick a tarp and set its bars, and a refusal is no step to undo" {
  tab = open_market(Market())
  tab.focus(css(".board"))
  for key in ["enter", "e", "enter", "tab"] { tab.press(key) }
  expect tab.is_focused("First bar")
  for typed in ["40", "4"] {
    tab.type("First bar", typed)
    tab.press("enter")
    expect tab.count(css(".picked-bars [role=alert]")) == if typed == "40" { 1 } else { 0 }
  }

  expect saved_bars(tab) == [(4, 32)] and tab.is_focused("First bar")
  for _ in 0..2 { tab.click("Undo") }
  expect saved_bars(tab).is_empty()
}

test "Space plays and pauses, and still presses a button that has the focus" {
  tab = open_tab("/")
  tab.press("space")
  expect tab.is_visible("Pause")
  tab.press_in("Pause", "space")
  expect tab.is_visible("Let it rain")
  tab.press_in("Broom", "space")
  expect is_on(tab, "Broom") and tab.is_visible("Let it rain")
}

test "Space on the hill plays and pauses, and doesn't use the tool" {
  tab = open_tab("/")
  tab.press_in(css(".board"), "space")
  expect tab.is_visible("Pause")
  tab.press("space")
  expect tab.is_visible("Let it rain") and gauges(tab).size == 4 and tab.is_disabled("Undo")
}

test "the help lists the keys, and typing in a dialog runs none of them" {
  tab = open_tab("/")
  tab.click("How it plays")
  expect tab.has_text(css("dl.shortcuts"), "Play or pause")
  tab.press("escape")
  tab.click("Markets")
  tab.type("Name this market", "bps1")
  tab.press("escape")
  expect is_on(tab, "Tarpaulin") and tab.is_visible("Let it rain")
}

test "holding P down starts the rain, and doesn't stop it again" {
  tab = open_tab("/")
  tab.key_down("p")
  tab.key_repeat("p")
  tab.key_up("p")
  expect tab.is_visible("Pause")
}

test "a key that's held does no more than one press, apart from the arrows, Undo and Redo" {
  set_time_limit(120s)
  tab = open_tab("/")
  tab.focus(css(".board"))
  characters = "1234567890abcdefghijklmnopqrstuvwxyz".bytes.map(byte => "{Char(byte)}")
  for key in characters + ["enter", "space", "escape"] {
    tab.key_down(key)
    pressed = tab.screen()
    tab.key_repeat(key)
    tab.key_up(key)
    expect tab.screen() == pressed
  }
}

test "P plays the tuning that's just been chosen" {
  tab = open_tab("/")
  tab.type("Tuning", "Harmattan (dusky)")
  tab.press_in("Tuning", "p")
  expect tab.is_visible("Pause") and tab.value("Tuning") == "harmattan"
}

test "B and S leave alone how the rain eases" {
  tab = open_tab("/")
  tab.type("The rain eases", "In squalls")
  for key in ["b", "s"] { tab.press_in("The rain eases", key) }
  expect is_on(tab, "Broom") and is_on(tab, "Stay here")
  expect tab.value("The rain eases") == "squalls"
}

test "the arrows work a list, which keeps the focus, and a name is only typed" {
  tab = open_tab("/")
  tab.focus("Stay here")
  for key in ["tab", "down", "down"] { tab.press(key) }
  expect tab.value("Tuning") == "hymn" and tab.is_focused("Tuning")
  tab.press("1")
  expect is_on(tab, "Basin") and tab.is_focused("Tuning")

  tab.click("Markets")
  tab.type("Name this market", "pbs")
  expect tab.value("Name this market") == "pbs"
  tab.press("escape")
  expect is_on(tab, "Basin") and not is_on(tab, "Stay here") and tab.is_visible("Let it rain")
}

test "wherever Tab takes the focus, the help's letters and numbers do their job and no more" {
  set_time_limit(120s)
  tab = open_tab("/")
  tab.set_frame_rate(4)
  tools_by_key = Ware.all.map(ware => ("{Int(ware) + 1}", "{ware.label}"))
    + [("t", "Tarpaulin"), ("b", "Broom"), ("e", "Set bars")]
  var is_switched = false
  while not tab.is_focused("Wind") {
    tab.press("tab")
    for (key, tool) in tools_by_key {
      tab.press(key)
      expect is_on(tab, tool)
    }

    for key in ["f", "p", "s"] { tab.press(key) }
    is_switched = not is_switched
    expect [tab.is_checked("From this bar"), tab.is_visible("Pause"), is_on(tab, "Stay here")]
      == [is_switched; 3]
    expect tab.is_disabled("Undo")
  }
}

test "in a list, a capital P plays too, another letter finds its option, and Undo is one step" {
  tab = open_tab("/")
  tab.type("Wind", "71")
  tab.press_in("Tuning", "h")
  tab.press("shift+p")
  expect tab.is_visible("Pause") and tab.value("Tuning") == "harmattan"
  tab.press("ctrl+z")
  expect tab.value("Tuning") == "palm_wine" and tab.value("Wind") == "71"
}
