import math { tau }

// How much of one frequency there is in a sound.
fn strength(wave: [F32], frequency: F64) -> F64 {
  var real = 0.0, imaginary = 0.0
  for index, sample in wave {
    angle = tau * frequency * F64(index) / 44100.0
    real += F64(sample) * angle.cos()
    imaginary += F64(sample) * angle.sin()
  }

  real.hypot(imaginary)
}

test "every voice speaks at once, stays in range, ends without a click and never varies" {
  recipe = recipe_for(voices[each(0..9)])
  wave = recipe.render()
  expect wave[0] == 0.0 and wave[..441].any(sample => sample.abs() > 0.4)
  expect wave.all(sample => sample.abs() <= 1.0)
  expect wave[wave.size - 100..].all(sample => sample.abs() < 0.005)
  expect wave == recipe.render()
}

test "the tuned voices are on D, and not a semitone to either side" {
  (voice, pitch) = each(
    (Voice.stall(:basin), 293.66),
    (Voice.stall(:bottles), 587.33),
    (Voice.stall(:calabash), 293.66),
    (Voice.stall(:jerrycan), 73.42),
    (Voice.tarp, 146.83),
  )
  wave = recipe_for(voice).render()
  for neighbor in [pitch * 1.06, pitch / 1.06] {
    expect strength(wave, pitch) > 2.0 * strength(wave, neighbor)
  }
}
