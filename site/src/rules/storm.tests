// Each column that's rained on, with its cups.
fn wet_columns(step: Step, easing: Easing = :slowly) -> List<(Int, Int)> {
  var wet = List<(Int, Int)>()
  for column, cups in weather_at(step, easing).rain {
    if cups > 0 { wet.push((column, cups)) }
  }

  wet
}

fn cups_in_bar(bar: Bar, easing: Easing) -> Int {
  List.filled_by(16, i => wet_columns((bar - 1) * 16 + i, easing).sum(wet => wet.1)).sum()
}

test "the phases follow each other with no gap" {
  var next = 0
  for phase in Phase.all {
    expect phase.first_step() == next
    expect phase_at(phase.first_step()) == phase and phase_at(phase.last_step()) == phase
    next = phase.last_step() + 1
  }

  expect next == step_count
}

test "the early rain is one thin band, which crosses the market once a bar" {
  for step in 0..64 { expect wet_columns(step) == [(step % 16, 1)] }
}

test "thunder counts down from four to the cloudburst" {
  claps = List.filled_by(step_count, step => step).filter_map(step => (step, try thunder_at(step)))
  expect claps == [(192, 4), (208, 3), (224, 2), (240, 1), (256, 0)]
}

test "a dry beat comes before the cloudburst, and an echo after it" {
  expect wet_columns(251) == [(11, 3)]
  expect wet_columns(each(252..256)) == []
  expect wet_columns(256).size == 16
  expect wet_columns(257) == [(1, 8), (14, 1)]
}

test "no bar is as wet as those of the downpour" (easing: Easing) {
  for bar in 1..=bar_count {
    expect (cups_in_bar(bar, easing) >= 144) == (17 <= bar <= 24)
  }
}

test "each easing has its own shape, and ends dry" {
  shapes = Easing.all.map(easing => List.filled_by(8, gone => cups_in_bar(25 + gone, easing)))
  expect shapes == [
    [96, 64, 48, 32, 32, 16, 16, 0],
    [16, 96, 0, 80, 16, 0, 48, 0],
    [80, 64, 48, 48, 32, 16, 16, 0],
    [16, 8, 8, 6, 4, 3, 2, 0],
  ]
}

test "rain that goes back out to sea plays the market backward" {
  expect wet_columns(384, easing: :seaward) == [(15, 5)]
  expect wet_columns(385, easing: :seaward) == [(14, 5)]
}
