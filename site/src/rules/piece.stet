import ./market { Market }
import ./storm { Easing, steps_per_beat }
import ./tuning { Tuning }

pub const slowest = 70
pub const fastest = 140

// In beats a minute.
pub type Tempo = Int where slowest <= it <= fastest

// A market and its storm. This is everything that the music depends on.
pub data Piece {
  market: Market = Market(),
  tuning: Tuning = :palm_wine,
  easing: Easing = :slowly,
  tempo: Tempo = 100,
}

pub fn Piece.step_seconds(self) -> F64 {
  // A step is a sixteenth, so four of them make a beat.
  claim (4.0 * result * F64(@tempo) - 60.0).abs() <= 1e-9
  claim 0.1 <= result <= 0.22

  60.0 / F64(@tempo * steps_per_beat)
}
