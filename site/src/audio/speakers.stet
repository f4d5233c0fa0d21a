// The speakers are behind a port, so that a test can hear what the page plays.
import browser

import ./mix { Sound }
import ./rig { Kit, open_street }

// These are all in seconds.
pub data Timing {
  // How far the audio clock is ahead of the page's.
  gap: F64,
  // How far it moves at a time, which is the length of the device's buffer.
  jump: F64,
  // How long a sound takes from that buffer to the ear, if the browser says.
  delay: F64?,
}

pub port Speakers {
  // Returns false if there's no sound to be had. A browser allows it only after a press.
  switch_on() -> Bool

  // Returns none while the audio clock is stopped.
  timing() -> Timing?

  // `at` is a time on the audio clock.
  play(sounds: [Sound], at: F64)
}

data Output { context: AudioContext, kit: Kit, street: GainNode }

var output: Output? = none

pub data BrowserSpeakers {}

pub BrowserSpeakers is Speakers {
  fn switch_on(self) -> Bool { open_output() }
  fn timing(self) -> Timing? { measure_timing() }
  fn play(self, sounds: [Sound], at: F64) { schedule(sounds, at) }
}

// The page's clock, in seconds.
pub fn read_clock() -> F64 { F64(Clock.monotonic_micros()) / 1e6 }

fn open_output() -> Bool {
  if @output is none and window.supports("AudioContext") {
    fresh = AudioContext() catch _ { return false }
    @output = Output { context: fresh, kit: Kit(), street: open_street(fresh) }
  }

  resume(@output?.context else return false)
  true
}

// The two clocks are read together, since any delay between them would be taken for drift.
fn measure_timing() -> Timing? {
  context = try @output?.context
  if context.state is not :running { return none }
  Timing {
    gap: context.current_time - read_clock(),
    jump: context.base_latency,
    delay: if context.supports("outputLatency") { context.output_latency } else { none },
  }
}

fn schedule(sounds: [Sound], at: F64) {
  Output { kit, street, .. } = @output else return
  for sound in sounds { kit.play(sound, at, street) }
}

action resume(context: AudioContext) {
  overlap if running

  // If the device refuses, its clock stays stopped, and `timing` says so.
  await context.resume() catch _ {}
}
