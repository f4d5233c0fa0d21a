// A slow, plain storm, written from README.md. It shares only the weather and the tunings' table
// with the real one, so it also checks the helpers that the claims share with the code.
import random

import ./grid { Spot }
import ./market { Market, Ware }
import ./performance { perform }
import ./presets { presets }
import ./score { Note, notes }
import ./sketch { sketch, span }
import ./storm { Easing, weather_at }
import ./tarp { Tarp }
import ./timed_tarp { TimedTarp }
import ./tuning { Tuning }

data Bucket { tarp: Tarp, cups: Int = 0, gushes: Int = 0 }

fn Bucket.lip(self) -> Int {
  if @tarp.lip is :left { @tarp.left } else { @tarp.left + @tarp.width - 1 }
}

// `terrace` is the one that it's about to land on, and the gutter is 6.
data Spill { terrace: Int, column: Int, cups: Int }

data Model { stalls: List<Ware?>, buckets: List<Bucket>, spills: List<Spill> = [] }

// Puts up this bar's tarps. Each bucket's water goes to the one that's now over its lip's tile,
// which finishes the pour if its own lip is there. Returns the water that's left with none.
fn Model.change_tarps(edit self, tarps: [TimedTarp], bar: Int) -> List<Spill> {
  up = tarps.filter(it => it.first <= bar and bar <= it.last).map(it => Bucket { tarp: it.tarp })
  var left_over = List<Spill>()
  for earlier in replace(edit @buckets, up) {
    (terrace, column) = (earlier.tarp.terrace, earlier.lip())
    if @bucket_over(terrace, column) is some(index) {
      edit bucket = @buckets[index]
      bucket.cups += earlier.cups
      if bucket.lip() == column { bucket.gushes = earlier.gushes }
    } else {
      left_over.push(Spill { terrace: terrace + 1, column, cups: earlier.cups })
    }
  }

  left_over
}

// Lets one step's rain and spills land, and returns what's heard.
fn Model.land(edit self, rain: [Int], tuning: Tuning) -> List<Note> {
  landing = replace(edit @spills, [])
  held = @buckets.map(bucket => bucket.cups)
  var heard = List<Note>()
  for terrace in 0..=6 {
    for column in 0..16 {
      spill = landing.filter(it => it.terrace == terrace and it.column == column).sum(it => it.cups)
      if terrace == 6 {
        if spill > 0 {
          heard.push(Note { voice: :gutter, cents: 0, column, force: spill })
        }

        continue
      }

      force = rain[column] + 2 * spill
      if force == 0 { continue }
      if @bucket_over(terrace, column) is some(index) {
        edit bucket = @buckets[index]
        bucket.cups += rain[column] + spill
        fifths = min(5 * (held[index] + rain[column] + spill) / bucket.tarp.width.pow(2), 5)
        heard.push(Note { voice: :tarp, cents: tuning.rising[5 - fifths], column, force })
        continue
      }

      if spill > 0 {
        @spills.push(Spill { terrace: terrace + 1, column, cups: spill })
      }

      if @stalls[16 * terrace + column] is some(ware) {
        heard.push(Note { voice: :stall(ware), cents: tuning.rising[5 - terrace], column, force })
      }
    }
  }

  heard
}

fn Model.bucket_over(self, terrace: Int, column: Int) -> Int? {
  @buckets.find_where(
    it => it.tarp.terrace == terrace and 0 <= column - it.tarp.left < it.tarp.width
  )
}

fn Model.pour(edit self, is_last_bar: Bool) {
  for edit bucket in @buckets {
    Tarp { terrace, width, .. } = bucket.tarp
    if bucket.gushes == 0 and bucket.cups >= width * width { bucket.gushes = width }
    if is_last_bar { bucket.gushes = 1 }
    if bucket.gushes == 0 { continue }

    cups = (bucket.cups + bucket.gushes - 1) / bucket.gushes
    @spills.push(Spill { terrace: terrace + 1, column: bucket.lip(), cups })
    bucket.cups -= cups
    bucket.gushes -= 1
  }
}

fn compare(market: Market, easing: Easing, tuning: Tuning) {
  var model = Model { stalls: market.stalls, buckets: [] }
  beats = perform(market, easing)
  expect beats.size == 512
  for step, beat in beats {
    left_over = if step % 16 == 0 { model.change_tarps(market.tarps, step / 16 + 1) } else { [] }
    expected = model.land(weather_at(step, easing).rain.map(cups => Int(cups)), tuning)
    model.pour(step >= 496)
    model.spills.extend(left_over)
    expect notes(beat, tuning).filter(note => note.voice != :thunder) == expected
  }
}

test "any market plays the model's notes" (
  stalls: List<(Spot, Ware)>,
  tarps: List<Tarp>,
  timed: List<TimedTarp>,
  easing: Easing,
  tuning: Tuning,
) {
  set_time_limit(120s)
  var market = sketch([], tarps, timed: timed)
  for (spot, ware) in stalls { market.set_stall(spot, ware) }
  compare(market, easing, tuning)
}

test "the ready-made markets play the model's notes" {
  piece = each(presets).piece
  compare(piece.market, piece.easing, piece.tuning)
}

test "a hill that's wholly under tarps plays the model's notes" {
  width = each(1, 2, 4, 8)
  tarps = List.filled_by(96 / width, index => {
    (terrace, left) = (index * width / 16, index * width % 16)
    span(terrace, left, left + width - 1, if index % 3 == 0 { :left } else { :right })
  })

  compare(sketch(["bizrcj"], tarps), :squalls, :hymn)
}

test "tarps that keep taking each other's places play the model's notes" {
  var rng = random.new(each(0..6))
  timed = List.filled_by(200, _ => {
    (left, first) = (rng.below(9), 1 + rng.below(32))
    tarp =
      span(rng.below(3), left, left + rng.below(8), if rng.below(2) == 0 { :left } else { :right })
    TimedTarp { tarp, first, last: min(first + rng.below(3), 32) }
  })

  compare(sketch(["bizrcjbizrcjbizr"; 4], timed: timed), :slowly, :palm_wine)
}
