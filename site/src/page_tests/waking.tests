// Some speakers, such as wireless ones, take a while to start after the first press.
import test_tabs { css, open_tab, wait }

import ../audio/mix { mix }
import ../audio/speakers { Speakers, read_clock }
import ../rules/market { Market }
import ../rules/performance { perform }
import ../rules/presets { big_market }
import ../rules/score { notes }
import ./helpers/page { open_market }
import ./helpers/sound { WakingSpeakers, let_pass, times_of }

test "the first notes are heard on speakers that are slow to start"
    with test_tabs, Speakers = WakingSpeakers { wake_at: Clock.now() + 500ms } {
  open_tab("/").click("Let it rain")
  let_pass(5s)
  expect times_of(:stall(:rice))[..4] == [0, 1200, 1500, 2400]
}

test "the whole piece is played, if the speakers start within two seconds"
    with test_tabs,
      Speakers = WakingSpeakers { wake_at: Clock.now() + each(0ms, 150ms, 250ms, 900ms, 1950ms) } {
  open_tab("/").click("Let it rain")
  let_pass(4s)
  for step, beat in perform(big_market.market, big_market.easing)[..8] {
    heard = Speakers.play.calls[step].args.sounds
    expect heard.map(it => (it.voice, it.pan))
      == mix(notes(beat, big_market.tuning)).map(it => (it.voice, it.pan))
  }
}

test "the storm goes on in silence if the speakers don't start"
    with test_tabs, Speakers = WakingSpeakers { wake_at: Clock.now() + 1h } {
  tab = open_tab("/")
  tab.click("Let it rain")
  let_pass(5s)
  expect tab.is_visible("Bar 2 of 32") and Speakers.play.calls.is_empty()
}

// On the top terrace, a tenth of a second apart.
fn set_out_by_keys(wares: [Str]) {
  tab = open_market(Market())
  tab.focus(css(".board"))
  for ware in wares {
    for key in [ware, "enter", "right"] { tab.press(key) }
    let_pass(100ms)
  }
}

test "stalls that are set out while the speakers start are heard once they have"
    with test_tabs, Speakers = WakingSpeakers { wake_at: Clock.now() + each(500ms, 1950ms) } {
  set_out_by_keys(["1", "2", "1"])
  while Speakers.timing() is none { wait(25ms) }
  woke = read_clock()
  let_pass(3s)
  expect Speakers.play.calls.size == 1 and woke < Speakers.play.calls[0].args.at <= woke + 0.6
  expect Speakers.play.calls[0].args.sounds.map(it => it.voice)
    == [:stall(:basin), :stall(:bottles)]
}

test "a stall's note isn't saved up for speakers that start long after"
    with test_tabs, Speakers = WakingSpeakers { wake_at: Clock.now() + 3s } {
  set_out_by_keys(["1"])
  let_pass(5s)
  expect Speakers.play.calls.is_empty()
}
