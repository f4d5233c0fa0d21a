import ../rules/grid { Column, Terrace }
import ../rules/tuning { Tuning }

const basin = Note { voice: :stall(:basin), cents: 0, column: 0, force: 1 }

test "an octave up plays twice as fast, and the left of the hill is on the left" {
  sounds = mix([basin, Note { ..basin, cents: 1200, column: 15 }])
  expect sounds.map(sound => (sound.rate, sound.pan)) == [(1.0, -0.55), (2.0, 0.55)]
}

test "of two copies of a note the harder is heard, and the downpour's is over twice as loud" {
  hard = Note { ..basin, force: 8 }
  expect mix([hard, basin]) == mix([hard])
  expect mix([hard])[0].gain > 2.0 * mix([basin])[0].gain
}

test "a crowded step is turned down, and a dry one is silent" {
  crowd = mix(List.filled_by(40, index => Note { ..basin, cents: index, force: 500 }))
  expect crowd.size == 40 and crowd.sum(sound => sound.gain.powi(2)).is_near(1.8 * 1.8, 1e-9)
  expect mix([]).is_empty()
}

test "each voice plays at its note's pitch, but a thud or a rattle moves half as far" (
  voice: Voice,
) {
  (cents, tuned, untuned) =
    each((0, 1.0, 1.0), (700, 1.4983, 1.2241), (1900, 2.9966, 1.7311), (-480, 0.7579, 0.8706))
  expected = if voice is :stall(:rice) | :stall(:zinc) { untuned } else { tuned }
  expect mix([Note { ..basin, voice, cents }])[0].rate.is_near(expected, 0.0001)
}

test "no sound is dropped by being turned down to nothing" (
  struck: List<(Voice, Terrace, Column, u16)>,
  tuning: Tuning,
) {
  notes = struck.map(((voice, terrace, column, extra)) => {
    Note { voice, cents: tuning.cents(terrace), column, force: Int(extra) + 1 }
  })

  // The faintest that there can be is one cup in the gutter, under every other note at full force.
  for sound in mix(notes) { expect 0.004 < sound.gain < 1.5 and sound.pan.abs() < 1.0 }
}

// Sounds that differ add up by their power, and not by their gain.
fn power_of(notes: [Note]) -> F64 { mix(notes).sum(sound => sound.gain.powi(2)) }

test "a step is never quieter for striking more things, or for striking them harder" (
  struck: List<(Voice, Terrace, u8)>,
  tuning: Tuning,
) {
  notes = struck.map(((voice, terrace, extra)) => {
    Note { voice, cents: tuning.cents(terrace), column: 0, force: Int(extra) % 12 + 1 }
  })

  for count in 1..=notes.size {
    (fewer, more) = (notes[..count - 1], notes[..count])
    harder = more.map(note => Note { ..note, force: note.force + 1 })
    expect power_of(more) > power_of(fewer) - 1e-9
    expect power_of(harder) > power_of(more) - 1e-9
  }
}
