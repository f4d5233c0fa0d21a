// What the speakers are given as the storm plays, and when.
import test_tabs { css, open_tab, wait }

import ../audio/speakers { Speakers, Timing }
import ./helpers/page { click_tile, drag, play_to }
import ./helpers/sound { FakeSpeakers, prompt, times_of }

with test_tabs, Speakers = FakeSpeakers {}

test "the page is silent until the rain starts, and then each stall sounds on its own step" {
  tab = open_tab("/")
  wait(2s)
  expect Speakers.play.calls.is_empty()
  play_to(tab, 16)
  expect times_of(:stall(:rice)) == [0, 1200, 1500, 2400]
  expect times_of(:stall(:zinc)) == [600, 1800]

  // The last of these is the small tarp's spill, two terraces below it.
  expect times_of(:stall(:jerrycan)) == [450, 900, 2100, 2400]
}

test "a tarp that's stretched in the rain silences its stalls" {
  set_time_limit(120s)
  tab = open_tab("/")
  play_to(tab, 16)
  drag(tab, (5, 8), (5, 10))
  wait(2400ms)
  expect times_of(:stall(:rice)) == [0, 1200, 1500, 2400, 4800]
}

test "a drop that's already falling is seen and heard, though its stall has been swept away" {
  set_time_limit(120s)
  tab = open_tab("/")
  tab.click("Broom")
  play_to(tab, 9)
  click_tile(tab, 5, 10)
  expect tab.count(css(".stall.rice")) == 2
  wait(100ms)
  expect tab.count(css(".drop[transform^='translate(651.0 3']")) == 1
  wait(50ms)
  expect tab.count(css(".splash[transform^='translate(651.0 390.0)']")) == 1

  wait(2400ms)
  expect tab.count(css(".splash[transform^='translate(651.0 390.0)']")) == 0
  expect times_of(:stall(:rice)) == [0, 1200, 1500, 2400, 3600]
}

test "a pause lets the falling drops land, and pressing twice plays nothing twice" {
  tab = open_tab("/")
  play_to(tab, 3)
  tab.press("p")
  tab.press("p")
  wait(600ms)
  tab.press("p")
  wait(170ms)
  expect tab.count(css(".struck.rice")) == 1
  wait(5s)
  expect times_of(:stall(:rice)) == [0, 1200] and Speakers.play.calls.size == 9
  expect tab.count(css(".struck, .splash, .drop, .band")) == 0
}

test "a hidden tab keeps time" {
  tab = open_tab("/")
  play_to(tab, 0)
  tab.hide()
  wait(2400ms)
  expect times_of(:stall(:rice)) == [0, 1200, 1500, 2400]
}

test "a browser that has no sound says so, and still shows the storm" {
  Speakers.switch_on.answer_next(false)
  tab = open_tab("/")
  play_to(tab, 0)
  expect tab.is_visible("This browser can't make sound, so the storm will be silent.")
  expect tab.count(css(".splash")) == 2
}

test "the wind sets the pulse, and the tuning sets the notes" {
  tab = open_tab("/")
  tab.type("Wind", "120")
  tab.type("Tuning", "Harmattan (dusky)")
  expect tab.is_visible("120 beats a minute")
  play_to(tab, 13)
  expect times_of(:stall(:rice)) == [0, 1000, 1250, 2000]

  // The bottles on the second terrace are a minor seventh up.
  expect Speakers.play.calls[0].args.sounds[0].rate.is_near(1.7818, 0.0001)
}

test "rain that eases back out to sea is heard backward" {
  tab = open_tab("/")
  tab.type("The rain eases", "Back out to sea")
  tab.click("Easing")
  play_to(tab, 15)
  expect times_of(:stall(:rice)) == [750, 1050, 2250]
}

// When each step was played, in milliseconds after the first, if the audio clock seems to be ahead
// of the page's by these many seconds in turn.
fn pulse_with(gaps: [F64?]) -> List<Int> {
  // The page first looks to see that the speakers have started.
  Speakers.timing.answer_next(prompt)
  for gap in gaps {
    Speakers.timing.answer_next(gap.map(it => Timing { ..prompt, gap: it }))
  }

  tab = open_tab("/")
  tab.click("Let it rain")

  // Each frame would take a reading too, and a hidden tab has none.
  tab.hide()
  wait(450ms + 150ms * (gaps.size - 2) + 30ms)
  times = Speakers.play.calls.map(call => call.args.at)
  times.map(at => ((at - times[0]) * 1000.0).round().to_int_clamped())
}

test "an audio clock that moves in jumps doesn't make the pulse wobble" {
  expect pulse_with([7.0, 6.98, 7.02, 6.99, 7.01]) == [0, 150, 300, 450, 600]
}

test "nothing is saved up while the audio clock is stopped, and the pulse goes on when it starts" {
  expect pulse_with([none, 7.0, 7.0, none, none, 6.7, 6.7]) == [0, 150, 300, 450]
}
