// This listens to real samples, from Chromium's own Web Audio.
import test_tabs { BrowserTab, open_tab, wait }

import ../audio/voices { recipe_for }
import ../rules/code { encode }
import ../rules/grid { Spot }
import ../rules/market { Ware }
import ../rules/piece { Piece }
import ../rules/presets { big_market, congo_market, kroo_town_road }
import ../rules/sketch { sketch, span }
import ../rules/timed_tarp { TimedTarp }
import ./helpers/page { click_tile, open_piece }
import ./helpers/storage { saved_piece }

with test_tabs

fn recording_of(piece: Piece) -> List<u8> { record_in(open_piece(piece)) }

fn record_in(tab: BrowserTab) -> List<u8> {
  // Tabs share their downloads.
  earlier = tab.downloads().size
  tab.click("Share")
  tab.click("Download the sound")

  // Rendering takes real time, which the page's clock doesn't count. The test's own limit does.
  while tab.downloads().size == earlier { wait(100ms) }
  expect tab.downloads().size == earlier + 1
  tab.downloads()[earlier].body
}

// The left channel's peak in the ten milliseconds from `start`.
fn peak(file: [u8], start: Duration) -> Int {
  first = start.ms() * 441 / 10
  samples =
    List.filled_by(441, index => file.le16(44 + 4 * (first + index)) else panic("it's too short"))
  samples.map(sample => Int(i16.wrap(sample)).abs()).max() else 0
}

test "a recording is the whole storm, quiet until each drop lands and loudest in the downpour" {
  set_time_limit(120s)
  file = recording_of(Piece { market: sketch(["....c"]) })
  expect file.size == 44 + 4 * 4410 * 788
  expect peak(file, 590ms) == 0
  for bar in 0..12 {
    lands = 600ms + 2400ms * bar
    expect peak(file, lands - 10ms) < 10 and peak(file, lands) > 2000
  }

  expect peak(file, 600ms + 2400ms * 20) > 2 * peak(file, 600ms)
}

// Both channels of some steps.
fn samples_of(file: [u8], piece: Piece, first_step: Int, steps: Int) -> List<Int> {
  first = first_step * 15 * 44100 / piece.tempo
  List.filled_by(2 * steps * 15 * 44100 / piece.tempo, index => {
    Int(i16.wrap(file.le16(44 + 4 * first + 2 * index) else panic("it's too short")))
  })
}

test "the cloudburst is louder than each clap that led up to it, and the downpour isn't clipped" {
  set_time_limit(120s)
  piece = each(big_market, kroo_town_road, congo_market)
  file = recording_of(piece)
  cloudburst = samples_of(file, piece, 256, 1).sum(it => it * it)
  for clap in [192, 208, 224, 240] {
    expect cloudburst > samples_of(file, piece, clap, 1).sum(it => it * it)
  }

  // The limiter's ceiling is 31,704.
  expect samples_of(file, piece, 256, 128).all(it => it.abs() < 31_600)
}

const excerpt_size = 1000

// Channel 0 is the left.
fn excerpt(file: [u8], first: Int, channel: Int) -> List<F64> {
  List.filled_by(excerpt_size, index => {
    F64(i16.wrap(file.le16(44 + 4 * (first + index) + 2 * channel) else panic("it's too short")))
  })
}

fn sped_up(wave: [F32], rate: F64) -> List<F64> {
  List.filled_by(excerpt_size, index => {
    place = F64(index) * rate
    at = place.floor().to_int_clamped()
    F64(wave[at]) + (place - F64(at)) * F64(wave[at + 1] - wave[at])
  })
}

fn dot(a: [F64], b: [F64]) -> F64 { List.filled_by(a.size, at => a[at] * b[at]).sum() }

test "each ware is heard in its own voice, at its terrace's pitch, on its side of the hill" {
  set_time_limit(120s)
  market = sketch(["c", "...z", "......r", ".........i", "............j", "...............b"])
  file = recording_of(Piece { market, tuning: :harmattan })

  // The roof and the sack move by half of their terraces' 1000 and 700 cents.
  wares = [
    (Ware.calabash, 1200),
    (:zinc, 500),
    (:rice, 350),
    (:bottles, 500),
    (:jerrycan, 300),
    (:basin, 0),
  ]
  for index, (ware, cents) in wares {
    lands = 3 * index * 6615
    (left, right) = (excerpt(file, lands, 0), excerpt(file, lands, 1))
    voice = sped_up(recipe_for(:stall(ware)).render(), (F64(cents) / 1200.0).exp2())
    likeness = dot(left, voice) / (dot(left, left) * dot(voice, voice)).sqrt()
    expect likeness > 0.9
    expect (dot(left, left) > dot(right, right)) == (index < 3)
  }
}

test "a recording has a stall covered in just its tarp's bars, and then the tarp's water" {
  set_time_limit(120s)
  timed = [TimedTarp { tarp: span(0, 0, 7, :right), first: 5, last: 6 }]
  piece = Piece { market: sketch([".b", "", ".......r"], timed: timed) }
  file = recording_of(piece)

  for bar in 1..=8 {
    lands = (16 * (bar - 1) + 1) * 6615
    heard = excerpt(file, lands, 0)
    basin = sped_up(recipe_for(:stall(:basin)).render(), 2.0)
    likeness = dot(heard, basin) / (dot(heard, heard) * dot(basin, basin)).sqrt()
    expect if bar is 5 | 6 { likeness < 0.3 } else { likeness > 0.9 }
  }

  // The sack is struck on the third step of bar 7, and harder than by the rain.
  expect peak(file, 2400ms * 6 + 300ms) > peak(file, 2400ms * 7 + 1050ms)
  expect peak(file, 2400ms * 6 + 300ms) > 2 * peak(file, 2400ms * 7 + 300ms)
}

test "hearing a stall leaves nothing in the piece, or in a recording that's made straight away" {
  set_time_limit(120s)
  var piece = copy big_market
  piece.market.set_stall(Spot { terrace: 4, column: 0 }, :zinc)
  tab = open_tab("/")
  for button in ["Bar 5", "Zinc roof"] { tab.click(button) }
  click_tile(tab, 4, 0)
  (made, linked) = (record_in(tab), recording_of(piece))
  expect saved_piece(tab) == piece
  expect tab.value("Link").ends_with("#{encode(piece)}")
  expect made.size == linked.size
  differences = List.filled_by((made.size - 44) / 2, index => {
    (sample_at(made, index) - sample_at(linked, index)).abs()
  })

  // Chromium's rounding differs this much even between two recordings of one link.
  expect differences.all(it => it <= 1)
}

fn sample_at(file: [u8], index: Int) -> Int {
  Int(i16.wrap(file.le16(44 + 2 * index) else panic("it's too short")))
}
