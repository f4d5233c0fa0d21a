import ./performance { perform }
import ./piece { Tempo }
import ./sketch { sketch }
import ./storm { Easing }
import ./tarp { Tarp }
import ./timed_tarp { TimedTarp }

test "every step lands on the pulse, however unevenly the clock is read" (
  tempo: Tempo,
  gaps: List<u8>,
) {
  var playback = Playback(), now = 0.0
  for gap in gaps {
    for cue in playback.cue_ahead(now, Piece { tempo }, false) {
      expect cue.at.is_near(0.45 + F64(cue.beat.step) * 15.0 / F64(tempo), 1e-9)
      expect cue.at > now
    }

    // A longer gap is a hold-up, which the next tests cover.
    now += F64(gap) / 256.0 * (lookahead - least_notice)
  }
}

test "whatever the pauses, steps come in order and with time to be seen falling" (gaps: List<u8>) {
  var playback = Playback(), now = 0.0, next_step = 0
  for gap in gaps {
    for cue in playback.cue_ahead(now, Piece {}, false) {
      expect cue.beat.step == next_step and cue.at - now > 0.05
      next_step += 1
    }

    now += F64(gap) / 500.0
  }
}

test "after the page is held up, no step is skipped, late or bunched" {
  var playback = Playback()
  cues = [0.0, 0.3, 9.0, 9.38].flat_map(now => playback.cue_ahead(now, Piece {}, false))
  expect cues.map(cue => "{cue.beat.step} at {cue.at.to_fixed(2)}")
    == ["0 at 0.45", "1 at 9.45", "2 at 9.60"]
}

test "a jump keeps the pulse" {
  var playback = Playback()
  for now in [0.0, 0.3] { _ = playback.cue_ahead(now, Piece {}, false) }
  playback.jump_to(256, Piece {})
  cue = playback.cue_ahead(0.4, Piece {}, false)[0]
  expect cue.beat.step == 256 and cue.at.is_near(0.6, 1e-9)

  // The picture moves on once the last step from before the jump has landed.
  expect playback.step(0.44) == 0 and playback.step(0.46) == 256
}

test "the last phase can loop, and otherwise the storm ends" {
  is_looping = each(true, false)
  var playback = Playback()
  playback.jump_to(511, Piece {})
  steps = [0.0, 0.38]
    .flat_map(now => playback.cue_ahead(now, Piece {}, is_looping))
    .map(cue => Int(cue.beat.step))
  if is_looping { expect steps == [511, 384] } else { expect steps == [511] }
  expect playback.is_over() == not is_looping
}

test "rounding doesn't pull an hour of repeats off the beat, even in a tab that's a month old" {
  set_time_limit(120s)
  (tempo, opened) = (each(70, 97, 140), 30.0 * 86_400.0)
  var playback = Playback(), played = 0
  for tick in 0..36_000 {
    for cue in playback.cue_ahead(opened + F64(tick) / 10.0, Piece { tempo }, true) {
      expect cue.beat.step == played % 64
      expect (cue.at - opened).is_near(0.45 + F64(played) * 15.0 / F64(tempo), 2e-5)
      played += 1
    }
  }

  expect played >= 240 * tempo - 4
}

test "a storm that's paused on the way is still the one that a recording plays" (
  tarps: List<Tarp>,
  timed: List<TimedTarp>,
  easing: Easing,
  tempo: Tempo,
  pauses: List<u8>,
) {
  piece = Piece {
    market: sketch(["bizr", "", "", "", "", "cjcjcjcjcjcjcjcj"], tarps, timed: timed),
    easing,
    tempo,
  }

  var playback = Playback(), now = 0.0, beats = List<Beat>()
  for tick in 0..3000 {
    for cue in playback.cue_ahead(now, piece, false) { beats.push(cue.beat) }
    now += if pauses.any(pause => Int(pause) * 2 == tick) { 5.0 } else { 0.1 }
  }

  expect beats == perform(piece.market, easing)
}

test "playing on soon after a pause and a jump doesn't show the old bar again" {
  var playback = Playback()
  for now in [0.0, 0.3] { _ = playback.cue_ahead(now, Piece {}, false) }
  playback.jump_to(96, Piece {})
  expect playback.bar(0.5) == 7
  for now in [0.7, 0.95] { _ = playback.cue_ahead(now, Piece {}, false) }
  expect playback.coming(1.0)?.beat.step == 96 and playback.bar(1.0) == 7
}
