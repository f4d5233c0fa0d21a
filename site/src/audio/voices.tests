import math { tau }

import ./synth { resampled }

// How much of one frequency there is in a sound.
fn strength(wave: [F32], frequency: F64) -> F64 {
  var real = 0.0, imaginary = 0.0
  for index, sample in wave {
    angle = tau * frequency * F64(index) / 44100.0
    real += F64(sample) * angle.cos()
    imaginary += F64(sample) * angle.sin()
  }

  real.hypot(imaginary)
}

test "every voice speaks at once, stays in range, ends without a click and never varies" {
  recipe = recipe_for(voices[each(0..9)])
  wave = recipe.render()
  expect wave[0] == 0.0 and wave[..441].any(sample => sample.abs() > 0.4)
  expect wave.all(sample => sample.abs() <= 1.0)
  expect wave[wave.size - 100..].all(sample => sample.abs() < 0.005)
  expect wave == recipe.render()
}

test "the tuned voices are on D, and not a semitone to either side" {
  (voice, pitch) = each(
    (Voice.stall(:basin), 293.66),
    (Voice.stall(:bottles), 587.33),
    (Voice.stall(:calabash), 293.66),
    (Voice.stall(:jerrycan), 73.42),
    (Voice.tarp, 146.83),
  )
  wave = recipe_for(voice).render()
  for neighbor in [pitch * 1.06, pitch / 1.06] {
    expect strength(wave, pitch) > 2.0 * strength(wave, neighbor)
  }
}

// How many milliseconds a sound takes to fade to a tenth.
fn ring(wave: [F32]) -> Int {
  (wave.find_last_where(it => it.abs() > 0.1) else 0) * 10 / 441
}

// Roughly its frequency, from how often it crosses zero in its first tenth of a second.
fn brightness(wave: [F32]) -> Int {
  5 * List.filled_by(4410, at => at).count(at => (wave[at] < 0.0) != (wave[at + 1] < 0.0))
}

table sounds_like(ring: Int, brightness: Int) -> Voice? {
  700..=1500  | 200..=400   => :stall(:basin)     // A ring.
  250..=600   | 500..=900   => :stall(:bottles)   // A chime.
  120..=250   | 6000..=9999 => :stall(:zinc)      // A rattle.
  100..=250   | 40..=160    => :stall(:rice)      // A thud.
  50..=200    | 300..=450   => :stall(:calabash)  // A knock.
  300..=600   | 40..=160    => :stall(:jerrycan)  // A boom.
  50..=200    | 161..=299   => :tarp              // A drum.
  30..=119    | 2000..=5999 => :gutter            // A splash.
  1000..=3000 | 800..=2000  => :thunder           // A crack that rolls on.
  _           | _           => none
}

test "each voice can be told from the others by how long it rings and how bright it is" {
  for voice in voices {
    wave = recipe_for(voice).render()
    expect sounds_like(ring(wave), brightness(wave)) == voice
  }
}

test "a tone keeps its pitch and its length at any device's rate" {
  rate = each(8000, 16_000, 44_100, 48_000, 192_000)
  tone = List.filled_by(4410, index => F32((tau * 440.0 * F64(index) / 44100.0).sin()))
  wave = resampled(tone, F64(rate))
  expect rate / 10 - wave.size is 0 | 1
  for index, sample in wave {
    expect F64(sample).is_near((tau * 440.0 * F64(index) / F64(rate)).sin(), 0.001)
  }
}
