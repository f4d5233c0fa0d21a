// Turns a moment on the page's clock into one on the audio clock, and says how much later it's
// heard. Times are in seconds.

// The audio clock moves in jumps, so following it closely would make the pulse wobble. The gap
// between the two clocks is left alone until it seems to be out by this much.
const tolerated_jitter = 0.03

// No two clocks run at quite the same speed. Making that up by this much a step can't be heard.
const nudge = 0.0002

// A gap that's out by more than this, and by more than one jump can explain, means that the audio
// clock has stuck, or has just started.
const tolerated_drift = 0.06

// The picture allows for no more of the speakers' delay than this.
const longest_delay = 0.6

// Sounds are placed by `gap`, which is kept steady. `true_gap` is the best guess at how far ahead
// of the page's clock the sound is as it leaves the device's buffer.
pub type ClockLink { gap: F64 = 0.0, true_gap: F64 = 0.0 }

pub fn ClockLink.new() -> ClockLink { ClockLink {} }

// `measured` is how far ahead of the page's clock the audio clock seems to be now, and `jump` is
// how far it moves at a time.
pub fn ClockLink.place(edit self, at: F64, measured: F64, jump: F64) -> F64 {
  // This allows for a tab that's thirty years old, and asks that the moment is still to come.
  spec is_real = 0.0 <= at <= 1e9
    and measured.abs() <= 1e9
    and (old @gap).abs() <= 1e9
    and at + measured >= 0.0
    and 0.0 <= jump <= 1.0
  spec limit = if jump > 0.03 { jump + 0.03 } else { 0.06 }

  // The sound stays near its cue, and `picture_wait` makes up the difference.
  claim if is_real { (result - (at + measured)).abs() <= limit + 0.0001 }

  // Every moment is shifted alike, so the pulse is kept, and drift never makes it lurch.
  spec error = (measured - old @gap).abs()
  claim identical(result, max(at + @gap, 0.0))
  claim if error <= 0.03 { identical(@gap, old @gap) }
  claim if is_real and error <= limit { (@gap - old @gap).abs() <= 0.0005 }

  drift = measured - @gap
  if drift.abs() > tolerance(jump) {
    @gap = measured
  } else if drift > tolerated_jitter {
    @gap += nudge
  } else if drift < -tolerated_jitter {
    @gap -= nudge
  }

  max(at + @gap, 0.0)
}

// How long the picture should wait for a sound that's been placed. `reported` is the speakers'
// delay. On a long buffer it takes a few readings to get this right.
pub fn ClockLink.picture_wait(edit self, measured: F64, jump: F64, reported: F64?) -> F64 {
  // The picture gives way to the sound, and never the sound to the picture.
  claim identical(@gap, old @gap)

  claim if 0.0 <= jump <= 1.0 { not (result < 0.0 or result > 0.6 + jump) }

  // The audio clock reads the end of a block, so it's ahead of the sound by up to one jump.
  @true_gap = @true_gap.clamp(measured - jump, measured)

  // If the gap is out by more than is tolerated, the next sound won't be placed by it.
  in_buffer = (@gap - @true_gap).clamp(-tolerance(jump), tolerance(jump))
  (in_buffer + allowance_for(reported)).clamp(0.0, longest_delay + jump)
}

fn tolerance(jump: F64) -> F64 { max(tolerated_drift, jump + tolerated_jitter) }

fn allowance_for(reported: F64?) -> F64 {
  claim 0.0 <= result <= 0.6

  match reported {
    some(delay) if delay.is_finite() and delay > 0.0 => min(delay, longest_delay)
    else => 0.0
  }
}
