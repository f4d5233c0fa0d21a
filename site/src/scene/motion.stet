// Where the moving water is at one moment. All of it comes from the same cues as the sound.
import ../rules/grid { Column, Spot, spots, terrace_count }
import ../rules/hill { Hill }
import ../rules/hit { Hit }
import ../rules/playback { Cue, Playback }
import ../rules/setup { Setup }
import ../rules/tarp { Tarp }
import ./layout { left_of, market_height, middle_of, top_of }
import ./sheet { Point, Sheet }

const fall_seconds = 0.2
const fall_height = 110.0
const splash_seconds = 0.4
const stall_top = 30.0
const gutter_y = market_height + 16.0

// `age` runs from 0 as it lands to 1 as it fades.
pub data Splash { at: Point, cups: Int, age: F64 }
pub data Drop { at: Point, cups: Int }

// The water lies between `tail` and `head`, which are shares of the way from `from` to `to`.
pub data Stream { from: Point, to: Point, cups: Int, tail: F64, head: F64 }

pub fn drops(cues: [Cue], now: F64) -> List<Drop> {
  cues.filter(cue => 0.0 < cue.at - now <= fall_seconds).flat_map(cue => {
    height = (cue.at - now) / fall_seconds * fall_height
    cue.beat.hits.filter(hit => hit.rain > 0).map(hit => {
      target = impact(hit)
      Drop { at: Point { ..target, y: target.y - height }, cups: hit.rain }
    })
  })
}

// Water with no tarp hangs in one drop, at the point where its gush will start.
pub fn stranded(hill: Hill, setup: Setup) -> List<Drop> {
  spots.filter_map(spot => {
    cups = hill.stranded_at(spot, setup)
    if cups > 0 { Drop { at: on_stall(spot), cups } } else { none }
  })
}

pub fn splashes(cues: [Cue], now: F64) -> List<Splash> {
  var found = List<Splash>()
  for cue in cues {
    age = splash_age(cue, now) else continue
    for hit in cue.beat.hits {
      found.push(Splash { at: impact(hit), cups: hit.rain + hit.spill, age })
    }

    for column, cups in cue.beat.gutter {
      if cups > 0 { found.push(Splash { at: in_gutter(column), cups, age }) }
    }
  }

  found
}

// How far each stall that's just been struck is squashed, by its spot's index. It springs back.
pub fn squashes(cues: [Cue], now: F64) -> Map<Int, F64> {
  var found = Map<Int, F64>()
  for cue in cues {
    age = splash_age(cue, now) else continue
    for hit in cue.beat.hits {
      if hit.surface is :stall(_) {
        found[hit.spot.index()] = 0.24 * (1.0 - age).powi(2) * (9.0 * age).cos()
      }
    }
  }

  found
}

// A gush reaches down to its target in the step before it lands, and drains away in the one after.
pub fn streams(playback: Playback, now: F64, setup: Setup) -> List<Stream> {
  reach = playback.coming(now).map(cue => 1.0 - (cue.at - now) / cue.length) else 0.0
  var found = falling_from(playback.hill(now), setup, 0.0, max(reach, 0.2))
  if playback.landed(now) is some(cue) and now - cue.at < cue.length {
    found.append(falling_from(cue.beat.hill_before, setup, (now - cue.at) / cue.length, 1.0))
  }

  found
}

fn falling_from(hill: Hill, setup: Setup, tail: F64, head: F64) -> List<Stream> {
  spots.filter_map(spot => {
    cups = hill.levels[spot.terrace].falling[spot.column]
    if cups == 0 { return none }

    // A tarp may have been put here since the water left, with its lip somewhere else.
    from = match setup.tarp_over(spot) {
      some(tarp) if tarp.lip_column() == spot.column =>
        on_hill(tarp, Sheet(tarp, 0.0, tilt: 1.0).lip)
      else => on_stall(spot)
    }

    Stream { from, to: landing_below(spot, hill, setup), cups, tail, head }
  })
}

fn landing_below(spot: Spot, hill: Hill, setup: Setup) -> Point {
  below = Spot.at(spot.terrace + 1, spot.column) else return in_gutter(spot.column)
  tarp = setup.tarp_over(below) else return on_stall(below)
  on_tarp(tarp, hill.held_by(tarp), below.column)
}

// Where a tarp's spill will stop, which is the next tarp down or else the gutter.
pub fn end_of_spill(tarp: Tarp, setup: Setup) -> Point {
  column = tarp.lip_column()
  for terrace in tarp.terrace + 1..terrace_count {
    if setup.tarp_over(Spot { terrace, column }) is some(lower) { return on_tarp(lower, 0, column) }
  }

  in_gutter(column)
}

// A tarp eases from how it hung before the latest step to how it hangs after it.
pub fn sheet_of(tarp: Tarp, playback: Playback, now: F64) -> Sheet {
  (cups, tilt) = pose(tarp, playback.hill(now))
  cue = playback.landed(now) else return Sheet(tarp, cups, tilt: tilt)
  (old_cups, old_tilt) = pose(tarp, cue.beat.hill_before)
  lag = max(1.0 - (now - cue.at) / cue.length, 0.0).powi(3)
  Sheet(tarp, cups + (old_cups - cups) * lag, tilt: tilt + (old_tilt - tilt) * lag)
}

fn pose(tarp: Tarp, hill: Hill) -> (F64, F64) {
  is_pouring = hill.levels[tarp.terrace].falling[tarp.lip_column()] > 0
  (F64(hill.held_by(tarp)), if is_pouring { 1.0 } else { 0.0 })
}

// How hard it's raining on a column, from 0 to 1. The band fades in ahead, and trails off behind.
pub fn wetness(column: Column, cues: [Cue], now: F64) -> F64 {
  var most = 0.0
  for cue in cues {
    cups = cue.beat.weather.rain[column]
    if cups == 0 { continue }
    steps_ago = (now - cue.at) / cue.length
    nearness = if steps_ago < 0.0 { 1.0 + steps_ago } else { 1.0 - steps_ago / 1.8 }
    most = max(most, nearness * (0.6 + 0.05 * F64(cups)))
  }

  most
}

fn splash_age(cue: Cue, now: F64) -> F64? {
  age = (now - cue.at) / splash_seconds
  if 0.0 <= age < 1.0 { age } else { none }
}

fn impact(hit: Hit) -> Point {
  match hit.surface {
    :stall(_) => on_stall(hit.spot)
    :tarp(tarp, load) => on_tarp(tarp, load, hit.spot.column)
  }
}

fn on_stall(spot: Spot) -> Point {
  Point { x: middle_of(spot.column), y: top_of(spot.terrace) + stall_top }
}

fn in_gutter(column: Column) -> Point { Point { x: middle_of(column), y: gutter_y } }

fn on_tarp(tarp: Tarp, cups: Int, column: Column) -> Point {
  from_lip = (F64((tarp.lip_column() - column).abs()) + 0.5) / F64(tarp.width)
  cloth = on_hill(tarp, Sheet(tarp, F64(cups)).point(1.0 - from_lip))
  Point { x: middle_of(column), y: cloth.y - 6.0 }
}

fn on_hill(tarp: Tarp, point: Point) -> Point {
  Point { x: left_of(tarp.left) + point.x, y: top_of(tarp.terrace) + point.y }
}
