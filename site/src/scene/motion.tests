import ../rules/presets { presets }
import ../rules/score { notes }
import ../rules/sketch { sketch, span }
import ../rules/storm { Phase }

test "in a whole storm, water is seen to arrive at each note and to splash as it sounds" {
  set_time_limit(120s)
  piece = presets[each(0..4)].piece
  var playback = Playback(), clock = 0.0, checked = 0
  while not playback.is_over() {
    for cue in playback.cue_ahead(clock, piece, false) {
      heard = notes(cue.beat, piece.tuning).filter(note => note.voice != :thunder)
      seen = splashes(playback.cues, cue.at).filter(splash => splash.age == 0.0)
      expect seen.map(splash => splash.at.x) == heard.map(note => 31.0 + 62.0 * F64(note.column))

      before = cue.at - 0.001
      arriving = drops(playback.cues, before).map(drop => drop.at)
        + streams(playback, before, piece.market)
          .filter(it => it.tail == 0.0 and it.head > 0.9)
          .map(it => it.to)
      for splash in seen {
        expect arriving.any(point => point.x == splash.at.x and point.y.is_near(splash.at.y, 30.0))
      }

      checked += seen.size
    }

    clock += 0.1
  }

  expect checked > 500
}

test "the dotted line ends at the next tarp under the lip, or else in the gutter" {
  market = sketch([], [span(0, 2, 4, :right), span(1, 1, 3, :left), span(3, 4, 4, :left)])
  expect end_of_spill(market.tarps[0], market) == Point { x: 279.0, y: 222.5 }
  expect end_of_spill(market.tarps[1], market) == Point { x: 93.0, y: 448.0 }
}

type Change = stretch(Tarp) | take_down(which: u8) | turn(which: u8)

// The market is changed, and then a few frames go by.
data Move { change: Change, is_raining: Bool, frames: Frames }
type Frames = Int where 1 <= it <= 20
type Moves = List<Move> where it.size <= 12

fn Change.apply(self, edit market: Market) {
  match self {
    :stretch(tarp) => market.stretch(tarp)
    _ if market.tarps.is_empty() => {}
    :take_down(which) => market.take_down(market.tarps[Int(which) % market.tarps.size])
    :turn(which) => market.stretch(market.tarps[Int(which) % market.tarps.size].turned())
  }
}

test "every cup is in the picture and falls in its own column, however the tarps change" (
  phase: Phase,
  moves: Moves,
) {
  set_time_limit(120s)
  var piece = copy presets[0].piece, playback = Playback(), now = 0.0
  playback.jump_to(phase.first_step(), piece)
  for move in moves {
    move.change.apply(edit piece.market)
    for _ in 0..move.frames {
      if move.is_raining { _ = playback.cue_ahead(now, piece, false) }
      hill = playback.hill(now)

      // A gush whose head has landed is only the trace of water that's now further down.
      gushes = streams(playback, now, piece.market).filter(gush => gush.head < 1.0)
      in_gauges = piece.market.tarps.sum(tarp => hill.held_by(tarp))
      in_drops = stranded(hill, piece.market).sum(drop => drop.cups)
      expect in_gauges + in_drops + gushes.sum(gush => gush.cups) == hill.caught - hill.drained
      for gush in gushes {
        expect (gush.from.x / 62.0).floor() == (gush.to.x / 62.0).floor()
      }

      now += 0.05
    }
  }
}
