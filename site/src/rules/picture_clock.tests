// In milliseconds, up to the longest delay on top of Chromium's longest buffer.
type Wait = Int where 0 <= it <= 786

test "however the wait changes, the picture skips nothing and is in step within a second" (
  waits: List<Wait>,
) {
  var picture = PictureClock(), clock = 0.0
  for wait in waits.map(it => F64(it) / 1000.0) {
    for _ in 0..50 {
      before = picture.now
      clock += 0.02
      picture.follow(clock, wait)
      expect before <= picture.now < before + 0.05
    }

    expect picture.now.is_near(clock - wait, 1e-9) and picture.lag().is_near(wait, 1e-9)
  }
}
