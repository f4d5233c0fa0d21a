// The speakers are behind a port, so that a test can hear what the page plays.
import browser

import ./mix { Sound }
import ./rig { Kit, open_street }

pub port Speakers {
  // Returns false if there's no sound to be had. A browser allows it only after a press.
  switch_on() -> Bool

  // `at` and `now` are seconds on the page's clock.
  play(sounds: [Sound], at: F64, now: F64)
}

// The audio clock moves in jumps, so following it closely would make the pulse wobble. The gap
// between the two clocks is measured again only when it's out by this many seconds.
const tolerated_drift = 0.06

data Output { context: AudioContext, kit: Kit, street: GainNode }

var output: Output? = none
var clock_gap = 0.0

pub data BrowserSpeakers {}

pub BrowserSpeakers is Speakers {
  fn switch_on(self) -> Bool { open_output() }
  fn play(self, sounds: [Sound], at: F64, now: F64) { schedule(sounds, at, now) }
}

fn open_output() -> Bool {
  if @output is none and window.supports("AudioContext") {
    fresh = AudioContext()
    @output = Output { context: fresh, kit: Kit(), street: open_street(fresh) }
  }

  resume(@output?.context else return false)
  true
}

fn schedule(sounds: [Sound], at: F64, now: F64) {
  Output { context, kit, street } = @output else return

  // Sounds that were queued on a stopped clock would all come at once when it starts.
  if context.state is not :running { return }
  gap = context.current_time - now
  if (gap - @clock_gap).abs() > tolerated_drift { @clock_gap = gap }
  for sound in sounds { kit.play(sound, max(at + @clock_gap, 0.0), street) }
}

action resume(context: AudioContext) {
  overlap if running

  await context.resume()
}
