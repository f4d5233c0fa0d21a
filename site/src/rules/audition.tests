import ./grid { Spot }
import ./market { Ware }
import ./performance { perform }
import ./piece { Piece, Tempo }
import ./playback { Playback }
import ./score { Note, notes }
import ./sketch { sketch, span }
import ./timed_tarp { TimedTarp }
import ./tuning { Tuning }

fn basin_at(terrace: Int, column: Int) -> Stall {
  Stall { spot: Spot { terrace, column }, ware: :basin }
}

// What's heard of these stalls while the storm is stopped.
fn heard(stalls: [Stall], market: Market, bar: Bar, tuning: Tuning = :palm_wine) -> List<Note> {
  var auditions = Auditions()
  for stall in stalls { auditions.add(stall) }
  notes(auditions.join(Playback().rest(0.0, Piece {}), market, bar).beat, tuning)
}

test "in any bar, a stall's note is the one that the storm gives it in bar 1" {
  (ware, tuning) = (Ware.all[each(0..6)], Tuning.all[each(0..4)])
  for terrace in 0..6 {
    stall = Stall { spot: Spot { terrace, column: 3 * terrace }, ware }
    var market = Market()
    market.set_stall(stall.spot, ware)
    early = notes(perform(market, :slowly)[3 * terrace], tuning)
    expect early.size == 1
    for bar in 1..=32 { expect heard([stall], market, bar, tuning: tuning) == early }
  }
}

test "a stall is quiet in just the bars in which it's covered" {
  market = sketch(["bb"], timed: [TimedTarp { tarp: span(0, 0, 0, :left), first: 5, last: 6 }])
  for bar in 1..=32 {
    columns = heard([basin_at(0, 0), basin_at(0, 1)], market, bar).map(note => Int(note.column))
    expect columns == if bar is 5 | 6 { [1] } else { [0, 1] }
  }
}

test "a drop joins one cue, and is kept for the picture until its splash has faded" {
  piece = Piece { market: sketch(["r", "...b"]) }
  var playback = Playback(), auditions = Auditions()
  auditions.add(basin_at(1, 3))
  cues = [0.0, 0.38].flat_map(now => playback.cue_ahead(now, piece, false))
  joined = cues.map(cue => notes(auditions.join(cue, piece.market, 1).beat, :palm_wine))
  expect joined.map(step => step.map(note => note.cents)) == [[1200, 900], []]

  auditions.forget_faded(0.45 + 0.4)
  expect auditions.cues.map(cue => (cue.at, cue.beat.hits.size)) == [(0.45, 1)]
  auditions.forget_faded(2.0)
  expect auditions.cues.is_empty()
}

test "a drop that falls in a pause is on the pulse if that goes on, and before it if not" (
  tempo: Tempo,
  until_drop: u8,
  until_play: u8,
) {
  piece = Piece { tempo }
  var playback = Playback()
  for now in [0.0, 0.2] { _ = playback.cue_ahead(now, piece, false) }
  set_out = 0.2 + F64(until_drop) / 500.0
  lands = playback.rest(set_out, piece).at
  expect set_out + 0.05 < lands < set_out + 0.5

  resumed = set_out + F64(until_play) / 500.0
  cues = [0.0, 0.15, 0.3].flat_map(later => playback.cue_ahead(resumed + later, piece, false))
  expect cues[0].at == lands or cues[0].at > lands + 0.34
}
