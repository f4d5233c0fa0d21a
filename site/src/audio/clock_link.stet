// Turns a moment on the page's clock into one on the audio clock. Times are in seconds.

// The audio clock moves in jumps, so following it closely would make the pulse wobble. The gap
// between the two clocks is left alone until it seems to be out by this much.
const tolerated_jitter = 0.03

// No two clocks run at quite the same speed. Making that up by this much a step can't be heard.
const nudge = 0.0002

// A gap that's out by more than this means that the audio clock has stalled, or has just started.
const tolerated_drift = 0.06

pub type ClockLink { gap: F64 = 0.0 }

pub fn ClockLink.new() -> ClockLink { ClockLink {} }

// `measured` is how far ahead of the page's clock the audio clock seems to be now.
pub fn ClockLink.place(edit self, at: F64, measured: F64) -> F64 {
  // This allows for a tab that's thirty years old, and asks that the moment is still to come.
  spec is_real =
    0.0 <= at <= 1e9 and measured.abs() <= 1e9 and (old @gap).abs() <= 1e9 and at + measured >= 0.0

  // The sound stays with the picture.
  claim if is_real { (result - (at + measured)).abs() <= 0.0601 }

  // Every moment is shifted alike, so the pulse is kept, and drift never makes it lurch.
  spec error = (measured - old @gap).abs()
  claim identical(result, max(at + @gap, 0.0))
  claim if error <= 0.03 { identical(@gap, old @gap) }
  claim if is_real and error <= 0.06 { (@gap - old @gap).abs() <= 0.0005 }

  drift = measured - @gap
  if drift.abs() > tolerated_drift {
    @gap = measured
  } else if drift > tolerated_jitter {
    @gap += nudge
  } else if drift < -tolerated_jitter {
    @gap -= nudge
  }

  max(at + @gap, 0.0)
}
