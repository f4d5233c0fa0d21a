// The picture has its own clock, which runs behind the page's while a sound is on its way to the
// ear. Times are in seconds.

// A picture that's behind hurries, since a jump would leave drops unseen.
const catch_up_speed = 2.0

// `now` is the moment that's shown, and `read_at` is what the page's clock then said.
pub type PictureClock { pub readonly now: F64 = 0.0, read_at: F64 = 0.0 }

pub fn PictureClock.new() -> PictureClock { PictureClock {} }

pub fn PictureClock.lag(self) -> F64 { @read_at - @now }

// `wait` is how far behind the page's `clock` the picture should be.
pub fn PictureClock.follow(edit self, clock: F64, wait: F64) {
  // It never runs backwards, whatever it's told.
  claim not (@now < old @now)

  // It stands still rather than show what hasn't been heard.
  claim if @now > old @now { @now <= clock - wait }

  @now = (clock - wait).clamp(@now, @now + catch_up_speed * (clock - @read_at))
  @read_at = clock
}
