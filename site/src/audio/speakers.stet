// The speakers are behind a port, so that a test can hear what the page plays.
import browser

import ./mix { Sound }
import ./rig { Kit, open_street }

pub port Speakers {
  // Returns false if there's no sound to be had. A browser allows it only after a press.
  switch_on() -> Bool

  // How many seconds the audio clock is ahead of the page's, or none while it's stopped.
  clock_gap() -> F64?

  // How many seconds the audio clock moves at a time, which is the length of the device's buffer.
  clock_jump() -> F64

  // How many seconds the browser says that a sound takes from that buffer to the ear, if it says.
  delay() -> F64?

  // `at` is a time on the audio clock.
  play(sounds: [Sound], at: F64)
}

data Output { context: AudioContext, kit: Kit, street: GainNode }

var output: Output? = none

pub data BrowserSpeakers {}

pub BrowserSpeakers is Speakers {
  fn switch_on(self) -> Bool { open_output() }
  fn clock_gap(self) -> F64? { measure_gap() }
  fn clock_jump(self) -> F64 { buffer_seconds() }
  fn delay(self) -> F64? { reported_delay() }
  fn play(self, sounds: [Sound], at: F64) { schedule(sounds, at) }
}

// The page's clock, in seconds.
pub fn read_clock() -> F64 { F64(Clock.monotonic_micros()) / 1e6 }

fn open_output() -> Bool {
  if @output is none and window.supports("AudioContext") {
    fresh = AudioContext()
    @output = Output { context: fresh, kit: Kit(), street: open_street(fresh) }
  }

  resume(@output?.context else return false)
  true
}

// The two clocks are read together, since any delay between them would be taken for drift.
fn measure_gap() -> F64? {
  context = try @output?.context
  if context.state is not :running { return none }
  context.current_time - read_clock()
}

fn buffer_seconds() -> F64 { @output?.context.base_latency else 0.0 }

fn reported_delay() -> F64? {
  context = try @output?.context
  if context.supports("outputLatency") { context.output_latency } else { none }
}

fn schedule(sounds: [Sound], at: F64) {
  Output { kit, street, .. } = @output else return
  for sound in sounds { kit.play(sound, at, street) }
}

action resume(context: AudioContext) {
  overlap if running

  await context.resume()
}
