// Some speakers, such as wireless ones, take a while to start after the first press.
import test_tabs { open_tab, wait }

import ./audio/mix { Sound }
import ./audio/speakers { Speakers }
import ./helpers { times_of }

data SlowSpeakers { wake_at: Moment }

SlowSpeakers is Speakers {
  fn switch_on(self) -> Bool { true }

  fn clock_gap(self) -> F64? {
    if Clock.now() >= @wake_at { 0.0 } else { none }
  }

  fn clock_jump(self) -> F64 { 0.01 }
  fn play(self, _sounds: [Sound], _at: F64) {}
}

// A fake's clock can lag behind the page's during a long wait.
fn let_pass(time: Duration) {
  for _ in 0..time.ms() / 25 { wait(25ms) }
}

test "the first notes are heard on speakers that are slow to start"
    with test_tabs, Speakers = SlowSpeakers { wake_at: Clock.now() + 500ms } {
  open_tab("/").click("Let it rain")
  let_pass(5s)
  expect times_of(:stall(:rice))[..4] == [0, 1200, 1500, 2400]
}
