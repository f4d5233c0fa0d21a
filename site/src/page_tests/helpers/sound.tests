// Speakers that note what they're given to play, and ways to wait for them.
import test_tabs { BrowserTab, css, wait }

import ../../audio/mix { Sound }
import ../../audio/speakers { Speakers, Timing, read_clock }
import ../../rules/score { Voice }

pub const prompt = Timing { gap: 0.0, jump: 0.01, delay: 0.0 }

pub data FakeSpeakers {}

pub FakeSpeakers is Speakers {
  fn switch_on(self) -> Bool { true }
  fn timing(self) -> Timing? { prompt }
  fn play(self, _sounds: [Sound], _at: F64) {}
}

// Some speakers, such as wireless ones, take a while to start after the first press.
pub data WakingSpeakers { wake_at: Moment }

pub WakingSpeakers is Speakers {
  fn switch_on(self) -> Bool { true }

  fn timing(self) -> Timing? {
    if Clock.now() >= @wake_at { prompt } else { none }
  }

  fn play(self, _sounds: [Sound], _at: F64) {}
}

// A fake's clock can lag behind the page's during a long wait.
pub fn let_pass(time: Duration) {
  for _ in 0..time.ms() / 25 { wait(25ms) }
}

// They have, and report, a delay of `late_by` between `from` and `to`, and otherwise none.
pub data LateSpeakers { late_by: F64?, from: F64 = 0.0, to: F64 = 1e9 }

pub LateSpeakers is Speakers {
  fn switch_on(self) -> Bool { true }

  fn timing(self) -> Timing? {
    Timing { gap: 7.0, jump: 0.01, delay: if @from <= read_clock() < @to { @late_by } else { 0.0 } }
  }

  fn play(self, _sounds: [Sound], _at: F64) {}
}

// `time` is in seconds on the page's clock.
pub fn wait_until(time: F64) {
  wait(Duration.from_ms(((time - read_clock()) * 1000.0).round().to_int_clamped()))
}

// The drop is still falling 60 ms before, and has splashed 60 ms after.
pub fn expect_splash_at(tab: BrowserTab, time: F64) {
  wait_until(time - 0.06)
  expect (tab.count(css(".drop")), tab.count(css(".splash"))) == (1, 0)
  wait_until(time + 0.06)
  expect (tab.count(css(".drop")), tab.count(css(".splash"))) == (0, 1)
}

// When a voice was heard, in milliseconds after the first step or note.
pub fn times_of(voice: Voice) -> List<Int> {
  start = Speakers.play.calls[0].args.at
  Speakers.play.calls
    .filter(call => call.args.sounds.any(sound => sound.voice == voice))
    .map(call => ((call.args.at - start) * 1000.0).round().to_int_clamped())
}
