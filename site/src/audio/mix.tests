const basin = Note { voice: :stall(:basin), cents: 0, column: 0, force: 1 }

test "an octave up plays twice as fast, and the left of the hill is on the left" {
  sounds = mix([basin, Note { ..basin, cents: 1200, column: 15 }])
  expect sounds.map(sound => (sound.rate, sound.pan)) == [(1.0, -0.55), (2.0, 0.55)]
}

test "of two copies of a note the harder is heard, and the downpour's is over twice as loud" {
  hard = Note { ..basin, force: 8 }
  expect mix([hard, basin]) == mix([hard])
  expect mix([hard])[0].gain > 2.0 * mix([basin])[0].gain
}

test "a crowded step is turned down, and a dry one is silent" {
  crowd = mix(List.filled_by(40, index => Note { ..basin, cents: index, force: 500 }))
  expect crowd.size == 40 and crowd.sum(sound => sound.gain).is_near(3.0, 1e-9)
  expect mix([]).is_empty()
}
