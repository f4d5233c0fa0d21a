// Some speakers, such as wireless ones, take a while to start after the first press.
import test_tabs { open_tab, wait }

import ./audio/mix { Sound, mix }
import ./audio/speakers { Speakers, Timing }
import ./helpers { prompt, times_of }
import ./rules/performance { perform }
import ./rules/presets { big_market }
import ./rules/score { notes }

data SlowSpeakers { wake_at: Moment }

SlowSpeakers is Speakers {
  fn switch_on(self) -> Bool { true }

  fn timing(self) -> Timing? {
    if Clock.now() >= @wake_at { prompt } else { none }
  }

  fn play(self, _sounds: [Sound], _at: F64) {}
}

// A fake's clock can lag behind the page's during a long wait.
fn let_pass(time: Duration) {
  for _ in 0..time.ms() / 25 { wait(25ms) }
}

test "the first notes are heard on speakers that are slow to start"
    with test_tabs, Speakers = SlowSpeakers { wake_at: Clock.now() + 500ms } {
  open_tab("/").click("Let it rain")
  let_pass(5s)
  expect times_of(:stall(:rice))[..4] == [0, 1200, 1500, 2400]
}

test "the whole piece is played, if the speakers start within two seconds"
    with test_tabs,
      Speakers = SlowSpeakers { wake_at: Clock.now() + each(0ms, 150ms, 250ms, 900ms, 1950ms) } {
  open_tab("/").click("Let it rain")
  let_pass(4s)
  for step, beat in perform(big_market.market, big_market.easing)[..8] {
    heard = Speakers.play.calls[step].args.sounds
    expect heard.map(it => (it.voice, it.pan))
      == mix(notes(beat, big_market.tuning)).map(it => (it.voice, it.pan))
  }
}

test "the storm goes on in silence if the speakers don't start"
    with test_tabs, Speakers = SlowSpeakers { wake_at: Clock.now() + 1h } {
  tab = open_tab("/")
  tab.click("Let it rain")
  let_pass(5s)
  expect tab.is_visible("Bar 2 of 32") and Speakers.play.calls.is_empty()
}
