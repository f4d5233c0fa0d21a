import random

import ../rules/market { Market, Ware }
import ../rules/performance { perform }
import ../rules/piece { Piece, Tempo }
import ../rules/presets { big_market, congo_market, dove_cot, king_jimmy, kroo_town_road }
import ../rules/scope { Scope }
import ../rules/score { Note, notes }
import ../rules/sketch { sketch, span }
import ../rules/storm { Bar, Easing, Phase }
import ../rules/timed_tarp { TimedTarp }
import ../rules/tuning { Tuning }

test "in a whole storm, water is seen to arrive at each note and to splash as it sounds" {
  set_time_limit(120s)
  piece = each(big_market, kroo_town_road, dove_cot, king_jimmy, congo_market)
  var playback = Playback(), clock = 0.0, checked = 0
  while not playback.is_over() {
    for cue in playback.cue_ahead(clock, piece, false) {
      heard = notes(cue.beat, piece.tuning).filter(note => note.voice != :thunder)
      seen = splashes(playback.cues, cue.at).filter(splash => splash.age == 0.0)
      expect seen.map(splash => splash.at.x) == heard.map(note => 31.0 + 62.0 * F64(note.column))

      before = cue.at - 0.001
      arriving = drops(playback.cues, before).map(drop => drop.at)
        + streams(playback, before, piece.market.in_bar(playback.bar(before)))
          .filter(it => it.tail == 0.0 and it.head > 0.9)
          .map(it => it.to)
      for splash in seen {
        expect arriving.any(point => point.x == splash.at.x and point.y.is_near(splash.at.y, 30.0))
      }

      checked += seen.size
    }

    clock += 0.1
  }

  expect checked > 500
}

test "the dotted line ends at the next tarp under the lip, or else in the gutter" {
  setup = sketch([], [span(0, 2, 4, :right), span(1, 1, 3, :left), span(3, 4, 4, :left)]).in_bar(1)
  expect end_of_spill(setup.tarps[0], setup) == Point { x: 279.0, y: 222.5 }
  expect end_of_spill(setup.tarps[1], setup) == Point { x: 93.0, y: 448.0 }
}

type Change =
  | stretch(Tarp)
  | stretch_for_a_bar(Tarp, is_next: Bool)
  | take_down(which: u8)
  | turn(which: u8)

// The market is changed, and then a few frames go by.
data Move { change: Change, is_from_bar: Bool, is_raining: Bool, frames: Frames }
type Frames = Int where 1 <= it <= 20
type LagFrames = Int where 0 <= it <= 16
type Moves = List<Move> where it.size <= 12

fn Change.apply(self, edit market: Market, scope: Scope) {
  up = market.tarps.filter(it => it.is_up(scope.bar))
  match self {
    :stretch(tarp) => market.stretch(TimedTarp { tarp }, scope)
    :stretch_for_a_bar(tarp, is_next) => {
      bar = if is_next { min(scope.bar + 1, 32) } else { scope.bar }
      market.stretch(TimedTarp { tarp, first: bar, last: bar }, Scope { ..scope, bar })
    }
    _ if up.is_empty() => {}
    :take_down(which) => market.take_down(up[Int(which) % up.size].tarp, scope)
    :turn(which) => {
      held = up[Int(which) % up.size]
      market.stretch(TimedTarp { ..held, tarp: held.tarp.turned() }, scope)
    }
  }
}

// Returns how many cups are hanging with no tarp.
fn expect_every_cup_seen(playback: Playback, now: F64, market: Market) -> ignorable Int {
  (hill, setup) = (playback.hill(now), market.in_bar(playback.bar(now)))

  // A gush whose head has landed is only the trace of water that's now further down.
  gushes = streams(playback, now, setup).filter(gush => gush.head < 1.0)
  in_gauges = setup.tarps.sum(tarp => hill.held_by(tarp))
  in_drops = stranded(hill, setup).sum(drop => drop.cups)
  expect in_gauges + in_drops + gushes.sum(gush => gush.cups) == hill.caught - hill.drained
  for gush in gushes {
    expect (gush.from.x / 62.0).floor() == (gush.to.x / 62.0).floor()
  }

  in_drops
}

test "every cup is in the picture and falls in its own column, however the tarps change" (
  phase: Phase,
  moves: Moves,
  lag_frames: LagFrames,
) {
  set_time_limit(120s)
  var piece = copy big_market, playback = Playback(), now = 0.0
  lag = 0.05 * F64(lag_frames)
  playback.jump_to(phase.first_step(), piece)
  for move in moves {
    move.change.apply(edit piece.market, Scope {
      bar: playback.bar(now),
      is_from_bar: move.is_from_bar,
    })

    for _ in 0..move.frames {
      if move.is_raining { _ = playback.cue_ahead(now + lag, piece, false, lag: lag) }
      expect_every_cup_seen(playback, now, piece.market)
      now += 0.05
    }
  }
}

test "every cup is in the picture as tarps come and go by themselves, and none is left hanging" {
  set_time_limit(120s)
  (piece, lag) = (congo_market, each(0.0, 0.56))
  (phase, is_looping) = each((Phase.early, false), (Phase.darkening, true), (Phase.thunder, true))
  var playback = Playback()
  playback.jump_to(phase.first_step(), piece)
  for frame in 0..1500 {
    now = 0.05 * F64(frame)
    _ = playback.cue_ahead(now + lag, piece, is_looping, lag: lag)
    hanging = expect_every_cup_seen(playback, now, piece.market)

    // The water falls on the very step on which its tarp is seen to go.
    expect hanging == 0 or playback.landed(now) is none
  }
}

// All that someone can do to a storm that's under way.
type Act =
  | rig(Change)
  | set_stall(Spot, Ware?)
  | set_tempo(Tempo)
  | set_easing(Easing)
  | jump(Bar)
  | toggle_from_bar
  | toggle_pause
  | toggle_loop

// Each act is followed by some frames.
type Session = List<(Act, Frames)> where it.size <= 24

const frame_seconds = 0.025

data Picture { drops: List<Drop> = [], gushes: List<Stream> = [], splashes: List<Splash> = [] }

// The terrace and the column of a point. The gutter is terrace 6.
fn tile_of(point: Point) -> (Int, Int) {
  ((point.y / 72.0).floor().to_int_clamped(), (point.x / 62.0).floor().to_int_clamped())
}

// The notes sound between these two frames, `wait` seconds after the first.
fn expect_seen(heard: [Note], tuning: Tuning, before: Picture, wait: F64, after: Picture) {
  fresh = after.splashes.filter(splash => splash.age < 0.1)
  expect fresh.size == heard.size
  for index, note in heard {
    splash = fresh[index]
    (terrace, column) = tile_of(splash.at)
    expect column == note.column and (terrace == 6) == (note.voice == :gutter)
    if note.voice is :stall(_) { expect note.cents == tuning.rising[5 - terrace] }

    spills = before.gushes.filter(it => {
      tile_of(it.to) == (terrace, column) and it.tail == 0.0 and it.head > 0.75
    })

    // The rest is in a drop, which at 550 pixels a second is just high enough to land on the beat.
    rain = splash.cups - spills.sum(it => it.cups)
    expect splash.cups > 0
    expect rain == 0 or before.drops.any(drop => {
      drop.cups == rain
        and drop.at.x == splash.at.x
        and drop.at.y.is_near(splash.at.y - 550.0 * wait, 0.01)
    })
  }
}

// Plays a session frame by frame, and returns how many notes were heard.
fn watch(take piece: Piece, phase: Phase, session: [(Act, Frames)]) -> Int {
  var playback = Playback(), is_playing = true, is_looping = false, is_from_bar = false, now = 0.0
  var queued = List<(F64, List<Note>)>(), before = Picture {}, count = 0
  playback.jump_to(phase.first_step(), piece)
  for (act, frames) in session {
    match act {
      :rig(change) => change.apply(edit piece.market, Scope { bar: playback.bar(now), is_from_bar })
      :set_stall(spot, ware) => piece.market.set_stall(spot, ware)
      :set_tempo(tempo) => piece.tempo = tempo
      :set_easing(easing) => piece.easing = easing
      :jump(target) => playback.jump_to(16 * (target - 1), piece)
      :toggle_from_bar => is_from_bar = not is_from_bar
      :toggle_pause => is_playing = not is_playing
      :toggle_loop => is_looping = not is_looping
    }

    for _ in 0..frames {
      if is_playing {
        for cue in playback.cue_ahead(now, piece, is_looping) {
          queued.push((cue.at, notes(cue.beat, piece.tuning).filter(it => it.voice != :thunder)))
        }
      } else {
        playback.forget_faded(now)
      }

      after = Picture {
        drops: drops(playback.cues, now),
        gushes: streams(playback, now, piece.market.in_bar(playback.bar(now))),
        splashes: splashes(playback.cues, now),
      }

      for (at, heard) in queued {
        if at > now { continue }
        expect_seen(heard, piece.tuning, before, at - (now - frame_seconds), after)
        count += heard.size
      }

      queued.retain(it => it.0 > now)
      before = after
      now += frame_seconds
    }
  }

  count
}

test "on any market, whatever is done in the rain, each note's water is seen to arrive" (
  tarps: List<Tarp>,
  phase: Phase,
  session: Session,
) {
  set_time_limit(120s)
  market =
    sketch(["b.i.z.r.c.j.b.i.", ".ccc", "", "zzzzzzzzzzzzzzzz", "", "r..j..r..j..r..j"], tarps)
  _ = watch(Piece { market }, phase, session)
}

test "each note's water is seen while a wide tarp is dragged about in the downpour" {
  (tempo, frames): (Tempo, Frames) = (each(70, 140), each(1, 3, 7))
  var session = List<(Act, Frames)>()
  for index in 0..200 {
    left = index * 4 % 9
    session.push((:rig(:stretch(span(index % 6, left, left + 7, :left))), frames))
    session.push((:rig(if index % 3 == 0 { :turn(0) } else { :take_down(0) }), frames))
  }

  expect watch(Piece { ..kroo_town_road, tempo }, :downpour, session) > 200
}

// `hills` has the water before each step, in a storm that's played straight through.
fn expect_one_moment(playback: Playback, now: F64, market: Market, hills: [Hill]) {
  (step, setup) = (playback.step(now), market.in_bar(playback.bar(now)))
  if step + 1 >= hills.size { return }

  // The step that's shown is about to land, or has just landed.
  expect hills[step..step + 2].has(playback.hill(now))

  // What's still draining or settling is from no more than a step earlier.
  recent = hills[max(step - 1, 0)..step + 2]
  for gush in streams(playback, now, setup) {
    column = tile_of(gush.from).1
    expect recent.any(hill => hill.levels.any(level => level.falling[column] == gush.cups))
  }

  for tarp in setup.tarps {
    fullness = sheet_of(tarp, playback, now).fullness
    shares = recent.map(hill => Sheet(tarp, F64(hill.held_by(tarp))).fullness)
    expect shares.any(it => it <= fullness + 1e-9) and shares.any(it => it >= fullness - 1e-9)
  }
}

test "through any jumps and pauses, the bar, its tarps and its water are of one moment" {
  set_time_limit(120s)
  (piece, lag) = (each(big_market, kroo_town_road, congo_market), each(0.0, 0.56))
  hills = perform(piece.market, piece.easing).map(beat => copy beat.hill_before)
  var rng = random.new(1), playback = Playback(), is_playing = true, now = 0.0
  for _ in 0..100 {
    if rng.below(if is_playing { 6 } else { 2 }) == 0 {
      is_playing = not is_playing
    } else {
      playback.jump_to(16 * rng.below(32), piece)
    }

    for _ in 0..1 + rng.below(40) {
      if is_playing { _ = playback.cue_ahead(now + lag, piece, false, lag: lag) }
      expect_one_moment(playback, now, piece.market, hills)
      now += frame_seconds
    }
  }
}
