import ./presets { big_market, presets }
import ./sketch { sketch, span }

// Links that people have shared depend on these bytes never changing.
const known_bytes: List<u8> =
  concat([[1, 1, 2, 90], [1, 2, 3, 4, 5, 6], [0; 90], [2, 3, 4, 1], [255]])

test "the format is as it was first published" {
  market = sketch(["bizrcj"], [span(2, 3, 6, :right)])
  piece = Piece { market, tuning: :harmattan, easing: :seaward, tempo: 90 }
  expect to_bytes(piece) == known_bytes and from_bytes(known_bytes) == piece
}

test "every preset reads back" {
  for preset in presets { expect decode(encode(preset.piece)) == preset.piece }
}

test "a link that's been cut short is refused, and isn't taken for another piece" {
  code = encode(big_market)
  for size in 0..code.size { expect decode(code[..size]) is none }
}

test "a damaged byte is refused, or read as just what it says" (place: u8, byte: u8) {
  var bytes = known_bytes
  bytes[place % 105] = byte
  if from_bytes(bytes) is some(piece) { expect to_bytes(piece) == bytes }
}

test "tarps that overlap, are doubled or hang off the hill are refused" {
  start = known_bytes[..104]
  second: [u8; 4] = each([2, 6, 2, 0], [2, 3, 4, 1], [0, 14, 3, 0])
  expect from_bytes(concat([start, second, [255]])) is none
  expect from_bytes(concat([start, [2, 7, 2, 0, 255]])) is not none
}
