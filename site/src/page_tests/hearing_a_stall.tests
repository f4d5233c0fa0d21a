// A stall is heard as it's set out. That this leaves a recording alone is in recording.tests.
import test_tabs { css, wait }

import ../audio/mix { Sound }
import ../audio/speakers { Speakers, read_clock }
import ../rules/market { Market, Ware }
import ../rules/sketch { sketch, span }
import ../rules/timed_tarp { TimedTarp }
import ./helpers/page {
  choose_from_markets, click_tile, drag, has_stall, ledger, open_market, play_to, point, says, x_of,
  y_of,
}
import ./helpers/sound {
  FakeSpeakers, LateSpeakers, WakingSpeakers, expect_splash_at, let_pass, times_of, wait_until,
}

with test_tabs, Speakers = FakeSpeakers {}

fn sounds() -> List<Sound> { Speakers.play.calls.flat_map(call => call.args.sounds) }

// Each stall that's been played, with its terrace's pitch in cents above the lowest.
fn heard() -> List<(Ware, Int)> {
  sounds().map(sound => {
    :stall(ware) = sound.voice else panic("only stalls are played")
    octave = if ware is :rice | :zinc { 2400.0 } else { 1200.0 }
    (ware, (octave * sound.rate.log2()).round().to_int_clamped())
  })
}

// Call this on letting go. By 0.6 s later just these have been heard, since the page was opened.
fn expect_heard(stalls: List<(Ware, Int)>) {
  let_go = read_clock()
  wait(600ms)
  expect heard() == stalls
  expect Speakers.play.calls.all(
    call => call.args.sounds.is_empty() or call.args.at <= let_go + 0.6
  )
}

test "the first stalls on a fresh page are heard, and the storm then plays the same notes" {
  tab = open_market(Market())
  tab.click("Basin")
  click_tile(tab, 5, 0)
  expect_heard([(:basin, 0)])
  click_tile(tab, 0, 0)
  expect_heard([(:basin, 0), (:basin, 1200)])
  expect tab.is_visible("Bar 1 of 32") and tab.is_visible("Let it rain")

  tab.click("Let it rain")
  wait(300ms)
  expect Speakers.play.calls[2].args.sounds == [sounds()[1], sounds()[0]]
}

test "picking a ware gets the speakers ready, in silence" {
  tab = open_market(Market())
  tab.click("Broom")
  expect_heard([])
  expect Speakers.switch_on.calls.is_empty()
  tab.click("Basin")
  expect_heard([])
  expect Speakers.switch_on.calls.size == 1
}

test "a tuning is chosen in silence, and two quick stalls are both heard in it" {
  tab = open_market(Market())
  tab.type("Tuning", "Sunday hymn (wide)")
  expect_heard([])
  tab.click("Bottles")
  click_tile(tab, 5, 1)
  wait(100ms)
  click_tile(tab, 0, 8)
  expect_heard([(:bottles, 0), (:bottles, 1900)])
}

test "a changed ware is heard, and removing it, Undo and Redo are silent" {
  tab = open_market(sketch(["", "", "....b"]))
  tab.click("Rice sack")
  click_tile(tab, 2, 4)
  expect_heard([(:rice, 700)])
  click_tile(tab, 2, 4)
  expect tab.count(css(".stall")) == 0
  tab.click("Undo")
  expect has_stall(tab, "rice", 2, 4)
  expect_heard([(:rice, 700)])
  tab.click("Redo")
  expect tab.count(css(".stall")) == 0
  expect_heard([(:rice, 700)])
}

test "a row plays its first stall on letting go, and one that's given up plays nothing" {
  tab = open_market(Market())
  tab.click("Calabash")
  point(tab, 3, 0)
  tab.pointer_down()
  point(tab, 1, 7)
  expect_heard([])
  tab.pointer_up()
  expect_heard([(:calabash, 400)])

  stalls = tab.count(css(".stall"))
  point(tab, 5, 0)
  tab.pointer_down()
  point(tab, 5, 4)
  tab.press("escape")
  tab.pointer_up()
  expect_heard([(:calabash, 400)])
  expect tab.count(css(".stall")) == stalls
}

test "a carried stall is heard on its new tile, but not if it's brought back or thrown away" {
  tab = open_market(sketch(["", "..j", "", "", "", "b"]))
  tab.click("Zinc roof")
  drag(tab, (5, 0), (1, 2))
  expect has_stall(tab, "basin", 1, 2) and has_stall(tab, "jerrycan", 5, 0)
  expect_heard([(:basin, 900)])

  tab.pointer_down()
  for column in [4, 2] { point(tab, 1, column) }
  tab.pointer_up()
  expect has_stall(tab, "basin", 1, 2)
  drag(tab, (1, 2), (-2, 2))
  expect tab.count(css(".stall.basin")) == 0
  expect_heard([(:basin, 900)])
}

test "by keys, Enter plays its stall and a row plays one" {
  tab = open_market(Market())
  tab.focus(css(".board"))
  for key in ["3", "enter"] { tab.press(key) }
  expect_heard([(:zinc, 1200)])
  tab.press("down")
  tab.key_down("shift")
  for _ in 0..3 { tab.press("right") }
  expect_heard([(:zinc, 1200)])
  tab.key_up("shift")
  expect_heard([(:zinc, 1200), (:zinc, 900)])
  expect tab.count(css(".stall.zinc")) == 5
}

test "a finger plays a stall as it lifts, and not if it's interrupted" {
  tab = open_market(Market())
  tab.click("Jerrycan")
  tab.finger_down(css(".board"), x_of(5), y_of(4, 5))
  tab.cancel_touch()
  tab.finger_down(css(".board"), x_of(5), y_of(3, 5))
  expect_heard([])
  tab.finger_up()
  expect_heard([(:jerrycan, 400)])
}

test "in a later bar a stall has bar 1's strength, and the storm stays where it was" {
  set_time_limit(120s)
  tab = open_market(Market())
  choose_from_markets(tab, "Big Market")
  tab.click("Bar 5")
  tab.click("Zinc roof")
  expect_heard([])
  click_tile(tab, 4, 0)
  expect_heard([(:zinc, 200)])
  expect ledger(tab) == ["Bar 5 of 32", "40 cups caught = 3 in tarps + 21 falling + 16 gone to sea"]

  for bar in ["Bar 5", "Bar 1"] {
    for button in [bar, "Let it rain"] { tab.click(button) }
    wait(260ms)
    tab.click("Pause")
    wait(1s)
  }

  roofs = sounds().filter(sound => sound.voice == :stall(:zinc))
  expect roofs.size == 3 and roofs[1].gain > roofs[0].gain and roofs[2] == roofs[0]
}

test "a browser that can't make sound sets out stalls with no drop and no message" {
  // They're tried for the ware that's picked, and for each stall.
  for _ in 0..4 { Speakers.switch_on.answer_next(false) }
  tab = open_market(Market())
  tab.click("Basin")
  for column in 0..3 { click_tile(tab, 5, column) }
  always(() => tab.count(css(".drop, .splash")) == 0, () => expect_heard([]))
  expect tab.count(css(".stall")) == 3 and not says(tab, "can't make sound")
}

test "the other tools are silent, and so is a stall that's set out under a tarp" {
  tab = open_market(sketch(["bb"], [span(2, 0, 3, :right)]))
  for tool in ["Broom", "Tarpaulin", "Set bars"] {
    tab.click(tool)
    click_tile(tab, 0, 0)
  }

  tab.click("Basin")
  click_tile(tab, 2, 1)
  expect has_stall(tab, "basin", 2, 1)
  always(() => tab.count(css(".drop, .splash")) == 0, () => expect_heard([]))
}

test "a drop is seen to fall and splash as the note sounds, with no rain or thunder around it" {
  tab = open_market(Market())
  for button in ["Thunder", "Rice sack"] { tab.click(button) }
  click_tile(tab, 5, 10)
  wait(70ms)
  expect tab.count(css(".drop[transform^='translate(651.0 3']")) == 1
  expect tab.count(css(".splash, .struck, .band")) == 0
  wait(60ms)
  expect heard() == [(Ware.rice, 0)]
  expect Speakers.play.calls[0].args.at.is_near(read_clock() - 0.03, 0.005)
  expect tab.count(css(".splash[transform^='translate(651.0 390.0)']")) == 1
  expect tab.count(css(".struck.rice")) == 1 and tab.count(css(".drop, .band, .bolt")) == 0
  wait(500ms)
  expect tab.count(css(".splash, .struck")) == 0
}

test "in the rain each stall is heard on a step, within 0.6 s at the slowest tempo" {
  set_time_limit(120s)
  tab = open_market(Market())
  tab.type("Wind", "70")
  tab.focus(css(".board"))
  for _ in 0..15 { tab.press("right") }
  for key in ["1", "p"] { tab.press(key) }

  // These are all in the last column, which the rain doesn't reach in time.
  var let_go = List<F64>()
  for gap in [0ms, 240ms, 30ms, 130ms, 410ms, 190ms] {
    wait(gap)
    let_go.push(read_clock())
    for key in ["enter", "down"] { tab.press(key) }
  }

  wait(600ms)
  expect heard() == [1200, 900, 700, 400, 200, 0].map(cents => (Ware.basin, Int(cents)))
  times = Speakers.play.calls.flat_map(call => call.args.sounds.map(_ => call.args.at))
  for index, at in times { expect let_go[index] < at <= let_go[index] + 0.6 }
  for step, call in Speakers.play.calls {
    expect call.args.at.is_near(Speakers.play.calls[0].args.at + F64(step) * 15.0 / 70.0, 0.0005)
  }

  expect tab.is_visible("Pause")
}

test "a drop that lands with the rain on its own stall makes one note" {
  tab = open_market(Market())
  tab.click("Basin")
  play_to(tab, 0)
  click_tile(tab, 0, 2)
  expect_heard([(:basin, 1200)])
  expect times_of(:stall(:basin)) == [300]
}

test "a stall is still heard once if the storm is paused before its drop is cued" {
  tab = open_market(Market())
  tab.click("Basin")
  play_to(tab, 0)
  click_tile(tab, 0, 15)
  tab.click("Pause")
  expect_heard([(:basin, 1200)])
  expect times_of(:stall(:basin)) == [300]
}

test "a drop goes by the tarps of the bar in which it lands" {
  set_time_limit(120s)
  leaving = TimedTarp { tarp: span(0, 9, 9, :left), first: 1, last: 1 }
  coming = TimedTarp { tarp: span(1, 9, 9, :left), first: 2, last: 2 }
  tab = open_market(sketch([], timed: [leaving, coming]))
  tab.click("Basin")
  play_to(tab, 14)
  expect tab.is_visible("Bar 1 of 32")
  for terrace in [0, 1] { click_tile(tab, terrace, 9) }
  wait(600ms)
  expect sounds().filter(it => it.voice == :stall(:basin)).map(it => it.rate) == [2.0]
}

// On the top terrace, a tenth of a second apart.
fn set_out_by_keys(wares: [Str]) {
  tab = open_market(Market())
  tab.focus(css(".board"))
  for ware in wares {
    for key in [ware, "enter", "right"] { tab.press(key) }
    let_pass(100ms)
  }
}

test "stalls that are set out while the speakers start are heard once they have"
    with Speakers = WakingSpeakers { wake_at: Clock.now() + each(500ms, 1950ms) } {
  set_out_by_keys(["1", "2", "1"])
  while Speakers.timing() is none { wait(25ms) }
  woke = read_clock()
  let_pass(3s)
  expect Speakers.play.calls.size == 1 and woke < Speakers.play.calls[0].args.at <= woke + 0.6
  expect Speakers.play.calls[0].args.sounds.map(it => it.voice)
    == [:stall(:basin), :stall(:bottles)]
}

test "a stall's note isn't saved up for speakers that start long after"
    with Speakers = WakingSpeakers { wake_at: Clock.now() + 3s } {
  set_out_by_keys(["1"])
  let_pass(5s)
  expect Speakers.play.calls.is_empty()
}

test "a stall that's set out splashes as it's heard, while the storm is stopped"
    with Speakers = LateSpeakers { late_by: each(0.0, 0.56) } {
  delay = Speakers.timing()?.delay else panic("it's reported")
  tab = open_market(Market())
  tab.focus(css(".board"))
  for start in [0.0, 3.0] {
    wait_until(start)
    for key in ["1", "enter", "right"] { tab.press(key) }
    expect_splash_at(tab, start + 0.1 + delay)
    expect (Speakers.play.calls.last()?.args.at else 0.0).is_near(7.1 + start, 0.0005)
  }
}

test "the help says that a stall is heard as it's set out" {
  tab = open_market(Market())
  tab.click("How it plays")
  expect tab.has_text(css(".lessons"), "As you set out a stall, one drop falls on it")
}
