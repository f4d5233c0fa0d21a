// Turns a moment on the page's clock into one on the audio clock. Times are in seconds.

// The audio clock moves in jumps, so following it closely would make the pulse wobble. The gap
// between the two clocks is measured again only when it's out by this much.
const tolerated_drift = 0.06

pub type ClockLink { gap: F64 = 0.0 }

pub fn ClockLink.new() -> ClockLink { ClockLink {} }

// `measured` is how far ahead of the page's clock the audio clock seems to be now.
pub fn ClockLink.place(edit self, at: F64, measured: F64) -> F64 {
  if (measured - @gap).abs() > tolerated_drift { @gap = measured }
  max(at + @gap, 0.0)
}
