// The storm on speakers that take a while to start, or that are heard well after they're played.
// Times are in seconds from the press, and the first step is played at 0.45.
import test_tabs { BrowserTab, css, open_tab, wait }

import ../audio/mix { mix }
import ../audio/speakers { Speakers, read_clock }
import ../rules/market { Market }
import ../rules/performance { perform }
import ../rules/presets { big_market }
import ../rules/score { notes }
import ../rules/sketch { sketch }
import ./helpers/page { click_tile, cup_count, drag, gauges, has_stall, open_market, point }
import ./helpers/sound {
  LateSpeakers, WakingSpeakers, expect_splash_at, let_pass, times_of, wait_until,
}
import ./helpers/storage { saved_bars }

test "the first notes are heard on speakers that are slow to start"
    with test_tabs, Speakers = WakingSpeakers { wake_at: Clock.now() + 500ms } {
  open_tab("/").click("Let it rain")
  let_pass(5s)
  expect times_of(:stall(:rice))[..4] == [0, 1200, 1500, 2400]
}

test "the whole piece is played, if the speakers start within two seconds"
    with test_tabs,
      Speakers = WakingSpeakers { wake_at: Clock.now() + each(0ms, 150ms, 250ms, 900ms, 1950ms) } {
  open_tab("/").click("Let it rain")
  let_pass(4s)
  for step, beat in perform(big_market.market, big_market.easing)[..8] {
    heard = Speakers.play.calls[step].args.sounds
    expect heard.map(it => (it.voice, it.pan))
      == mix(notes(beat, big_market.tuning)).map(it => (it.voice, it.pan))
  }
}

test "the storm goes on in silence if the speakers don't start"
    with test_tabs, Speakers = WakingSpeakers { wake_at: Clock.now() + 1h } {
  tab = open_tab("/")
  tab.click("Let it rain")
  let_pass(5s)
  expect tab.is_visible("Bar 2 of 32") and Speakers.play.calls.is_empty()
}

fn rain_on_a_basin() -> BrowserTab {
  tab = open_market(sketch(["b"]))
  tab.click("Let it rain")
  tab
}

fn start_of(bar: Int) -> F64 { 0.45 + 2.4 * F64(bar - 1) }

// Every step was played once and on the beat, and the basin on the first of each bar.
fn expect_a_steady_pulse(bars: Int) {
  expect Speakers.play.calls.size > 16 * (bars - 1)
  for step, call in Speakers.play.calls {
    expect call.args.at.is_near(7.45 + 0.15 * F64(step), 0.0005)
    expect call.args.sounds.size == if step % 16 == 0 { 1 } else { 0 }
  }
}

test "a basin splashes as it's heard, on quick speakers and slow ones"
    with test_tabs, Speakers = LateSpeakers { late_by: each(0.0, 0.3, 0.56) } {
  set_time_limit(120s)
  delay = Speakers.timing()?.delay else panic("it's reported")
  tab = rain_on_a_basin()
  for bar in 1..=4 { expect_splash_at(tab, start_of(bar) + delay) }
  expect_a_steady_pulse(4)
}

test "the picture waits only 0.6 s for speakers that are slower still"
    with test_tabs, Speakers = LateSpeakers { late_by: 2.0 } {
  expect_splash_at(rain_on_a_basin(), start_of(1) + 0.6)
}

test "the picture doesn't wait if the browser reports no delay, or nonsense"
    with test_tabs,
      Speakers = LateSpeakers {
        late_by: each(none, some(-0.3), some(F64.nan()), some(F64.infinity())),
      } {
  expect_splash_at(rain_on_a_basin(), start_of(1))
}

test "the picture follows a delay that comes and goes in the rain, and the pulse is kept"
    with test_tabs,
      Speakers = LateSpeakers { late_by: 0.3, from: start_of(2) + 1.2, to: start_of(5) + 1.2 } {
  set_time_limit(120s)
  tab = rain_on_a_basin()
  for bar in 1..=8 {
    expect_splash_at(tab, start_of(bar) + (if 3 <= bar <= 5 { 0.3 } else { 0.0 }))
  }

  expect_a_steady_pulse(8)
}

test "a stall shows at once, and a pause still shows each sound that's on its way"
    with test_tabs, Speakers = LateSpeakers { late_by: 0.56 } {
  tab = rain_on_a_basin()
  wait_until(0.3)
  tab.click("Rice sack")
  click_tile(tab, 5, 9)
  expect has_stall(tab, "rice", 5, 9)
  tab.click("Pause")
  expect tab.is_visible("Let it rain")

  // The basin splashes on the first step, and the new sack on the second.
  for (after, drops, splashes) in [(-0.06, 1, 0), (0.06, 1, 1), (0.09, 1, 1), (0.21, 0, 2)] {
    wait_until(start_of(1) + 0.56 + after)
    expect (tab.count(css(".drop")), tab.count(css(".splash"))) == (drops, splashes)
  }
}

test "the lightning, the countdown and the timeline wait too, and nothing is cut short"
    with test_tabs, Speakers = LateSpeakers { late_by: 0.56 } {
  tab = rain_on_a_basin()
  tab.click("Thunder")
  clap = start_of(2) + 0.56
  for (after, bar, count, bolts) in [(-0.06, 13, 4, 0), (0.06, 14, 3, 1), (0.7, 14, 3, 1)] {
    wait_until(clap + after)
    expect tab.is_visible("Bar {bar} of 32") and tab.count(css(".bolt")) == bolts
    expect tab.texts(css(".countdown")) == ["Downpour in {count}"]
  }

  // That's 20 of this part's 64 steps.
  expect tab.attribute(css(".phase-thunder .played"), "style") == "width: 31%;"
}

test "a tarp that's swept away goes at once, and its water is in sight all the way down"
    with test_tabs, Speakers = LateSpeakers { late_by: 0.56 } {
  set_time_limit(120s)
  tab = open_market(Market())
  drag(tab, (0, 0), (0, 7))
  for button in ["Sky darkens", "Broom", "Let it rain"] { tab.click(button) }
  wait(450ms + 560ms + 150ms * 8 + 40ms)
  expect gauges(tab) == ["48/64"]
  click_tile(tab, 0, 3)
  expect tab.count(css(".tarp")) == 0

  // It hangs through the five steps that are already on their way, and then falls six terraces.
  falling = "48 cups caught = 0 in tarps + 48 falling + 0 gone to sea"
  always(
    () => cup_count(tab) == falling and tab.count(css(".stranded, .gush")) > 0,
    () => wait(1700ms),
  )
  wait(100ms)
  expect cup_count(tab) == "48 cups caught = 0 in tarps + 0 falling + 48 gone to sea"
}

test "a drag belongs to the bar that was shown, and its tarp goes up as that bar is heard"
    with test_tabs, Speakers = LateSpeakers { late_by: 0.56 } {
  set_time_limit(120s)
  tab = open_market(Market())
  for button in ["From this bar", "Bar 5", "Let it rain"] { tab.click(button) }

  // By now the speakers have been given the start of bar 6.
  wait_until(start_of(2) + 0.4)
  expect tab.is_visible("Bar 5 of 32")
  point(tab, 0, 0)
  tab.pointer_down()
  expect gauges(tab) == ["0/1"]
  wait(200ms)
  expect tab.is_visible("Bar 6 of 32")
  point(tab, 0, 7)
  tab.pointer_up()
  expect gauges(tab) == ["0/64"] and saved_bars(tab) == [(5, 32)]

  tab.click("Pause")
  wait(2s)
  for button in ["Bar 1", "Let it rain"] { tab.click(button) }
  heard = read_clock() + start_of(5) + 0.56
  wait_until(heard - 0.06)
  expect tab.count(css(".tarp")) == 0
  wait_until(heard + 0.06)
  expect gauges(tab) == ["2/64"]
}
