import ./presets { big_market, presets }
import ./sketch { sketch, span }

// Links that people have shared depend on these bytes never changing.
const known_bytes: List<u8> =
  concat([[1, 1, 2, 90], [1, 2, 3, 4, 5, 6], [0; 90], [2, 3, 4, 1], [255]])

test "the format is as it was first published" {
  market = sketch(["bizrcj"], [span(2, 3, 6, :right)])
  piece = Piece { market, tuning: :harmattan, easing: :seaward, tempo: 90 }
  expect to_bytes(piece) == known_bytes and from_bytes(known_bytes) == piece
}

test "every preset reads back" {
  for preset in presets { expect decode(encode(preset.piece)) == preset.piece }
}

test "a link that's been cut short is refused, and isn't taken for another piece" {
  code = encode(big_market)
  for size in 0..code.size { expect decode(code[..size]) is none }
}

test "a damaged byte is refused, or read as just what it says" (place: u8, byte: u8) {
  var bytes = known_bytes
  bytes[place % 105] = byte
  if from_bytes(bytes) is some(piece) { expect to_bytes(piece) == bytes }
}

test "tarps that overlap, are doubled or hang off the hill are refused" {
  start = known_bytes[..104]
  second: [u8; 4] = each([2, 6, 2, 0], [2, 3, 4, 1], [0, 14, 3, 0])
  expect from_bytes(concat([start, second, [255]])) is none
  expect from_bytes(concat([start, [2, 7, 2, 0, 255]])) is not none
}

// The same tarp is up in bars 5 and 6, and another has some of its tiles from bar 7.
const known_timed_bytes: List<u8> = concat([
  [2, 1, 2, 90],
  [1, 2, 3, 4, 5, 6],
  [0; 90],
  [2, 3, 4, 1, 5, 6],
  [2, 6, 2, 0, 7, 32],
  [255],
])

test "the format with bars is as it was first published" {
  market = sketch(["bizrcj"], timed: [
    TimedTarp { tarp: span(2, 3, 6, :right), first: 5, last: 6 },
    TimedTarp { tarp: span(2, 6, 7, :left), first: 7 },
  ])
  piece = Piece { market, tuning: :harmattan, easing: :seaward, tempo: 90 }
  expect to_bytes(piece) == known_timed_bytes and from_bytes(known_timed_bytes) == piece
}

test "a code with bars is refused if it's cut short, and isn't misread if it's damaged" (
  place: u8,
  byte: u8,
) {
  var bytes = known_timed_bytes
  expect from_bytes(bytes[..place % 113]) is none
  bytes[place % 113] = byte
  if from_bytes(bytes) is some(piece) { expect to_bytes(piece) == bytes }
}

test "bars that are out of range, run backwards or clash are refused" {
  bars: [u8; 2] = each([0, 4], [7, 33], [9, 8], [6, 32], [1, 5])
  expect from_bytes(concat([known_timed_bytes[..110], bars, [255]])) is none
  expect from_bytes(concat([known_timed_bytes[..110], [1, 4, 255]])) is not none
}
