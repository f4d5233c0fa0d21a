// On slow speakers a sound is heard well after it's played, and the picture has to wait for it.
// Times are in seconds from the press, and the first step is played at 0.45.
import test_tabs { BrowserTab, css, open_tab, wait }

import ./audio/mix { Sound }
import ./audio/speakers { Speakers, read_clock }
import ./rules/code { encode }
import ./rules/piece { Piece }
import ./rules/sketch { sketch }

// They have, and report, a delay of `late_by` between `from` and `to`, and otherwise none.
data LateSpeakers { late_by: F64?, from: F64 = 0.0, to: F64 = 1e9 }

LateSpeakers is Speakers {
  fn switch_on(self) -> Bool { true }
  fn clock_gap(self) -> F64? { 7.0 }
  fn clock_jump(self) -> F64 { 0.01 }

  fn delay(self) -> F64? {
    if @from <= read_clock() < @to { @late_by } else { 0.0 }
  }

  fn play(self, _sounds: [Sound], _at: F64) {}
}

fn rain_on_a_basin() -> BrowserTab {
  tab = open_tab("/#{encode(Piece { market: sketch(["b"]) })}")
  tab.click("Let it rain")
  tab
}

fn start_of(bar: Int) -> F64 { 0.45 + 2.4 * F64(bar - 1) }

fn wait_until(time: F64) {
  wait(Duration.from_ms(((time - read_clock()) * 1000.0).round().to_int_clamped()))
}

// The drop is still falling 60 ms before, and has splashed 60 ms after.
fn expect_splash_at(tab: BrowserTab, time: F64) {
  wait_until(time - 0.06)
  expect (tab.count(css(".drop")), tab.count(css(".splash"))) == (1, 0)
  wait_until(time + 0.06)
  expect (tab.count(css(".drop")), tab.count(css(".splash"))) == (0, 1)
}

// Every step was played once and on the beat, and the basin on the first of each bar.
fn expect_a_steady_pulse(bars: Int) {
  expect Speakers.play.calls.size > 16 * (bars - 1)
  for step, call in Speakers.play.calls {
    expect call.args.at.is_near(7.45 + 0.15 * F64(step), 0.0005)
    expect call.args.sounds.size == if step % 16 == 0 { 1 } else { 0 }
  }
}

test "a basin splashes as it's heard, on quick speakers and slow ones"
    with test_tabs, Speakers = LateSpeakers { late_by: each(0.0, 0.3, 0.56) } {
  set_time_limit(120s)
  delay = Speakers.delay() else panic("it's reported")
  tab = rain_on_a_basin()
  for bar in 1..=4 { expect_splash_at(tab, start_of(bar) + delay) }
  expect_a_steady_pulse(4)
}
