// Turns a moment on the page's clock into one on the audio clock. Times are in seconds.

// The audio clock moves in jumps, so following it closely would make the pulse wobble. The gap
// between the two clocks is left alone until it seems to be out by this much.
const tolerated_jitter = 0.03

// No two clocks run at quite the same speed. Making that up by this much a step can't be heard.
const nudge = 0.0002

// A gap that's out by more than this, and by more than one jump can explain, means that the audio
// clock has stalled, or has just started.
const tolerated_drift = 0.06

pub type ClockLink { gap: F64 = 0.0 }

pub fn ClockLink.new() -> ClockLink { ClockLink {} }

// `measured` is how far ahead of the page's clock the audio clock seems to be now, and `jump` is
// how far it moves at a time.
pub fn ClockLink.place(edit self, at: F64, measured: F64, jump: F64) -> F64 {
  // This allows for a tab that's thirty years old, and asks that the moment is still to come.
  spec is_real = 0.0 <= at <= 1e9
    and measured.abs() <= 1e9
    and (old @gap).abs() <= 1e9
    and at + measured >= 0.0
    and 0.0 <= jump <= 1.0
  spec limit = if jump > 0.03 { jump + 0.03 } else { 0.06 }

  // The sound stays with the picture.
  claim if is_real { (result - (at + measured)).abs() <= limit + 0.0001 }

  // Every moment is shifted alike, so the pulse is kept, and drift never makes it lurch.
  spec error = (measured - old @gap).abs()
  claim identical(result, max(at + @gap, 0.0))
  claim if error <= 0.03 { identical(@gap, old @gap) }
  claim if is_real and error <= limit { (@gap - old @gap).abs() <= 0.0005 }

  drift = measured - @gap
  if drift.abs() > max(tolerated_drift, jump + tolerated_jitter) {
    @gap = measured
  } else if drift > tolerated_jitter {
    @gap += nudge
  } else if drift < -tolerated_jitter {
    @gap -= nudge
  }

  max(at + @gap, 0.0)
}
