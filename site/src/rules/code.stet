// A piece as a short text, for links and for the browser's storage. It's the base64 of a header, a
// byte for each spot, four bytes for each tarp, and an end mark.
import codec

import ./grid { Column, Terrace, column_count, spot_count }
import ./market { Market, Ware }
import ./piece { Piece, Tempo }
import ./storm { Easing }
import ./tarp { Side, Tarp, Width }
import ./tuning { Tuning }

// Wares, tunings and easings are written by their positions, so add new ones at the end.
const version = 1
const header_size = 4
const tarps_start = header_size + spot_count
const tarp_size = 4

// Without this, a link that was cut short could pass for a market with fewer tarps.
const end_mark: u8 = 255

pub fn encode(piece: Piece) -> Text { codec.base64_url(to_bytes(piece)) }

// Returns none for anything that isn't a whole, valid code.
pub fn decode(code: Str) -> Piece? {
  from_bytes(try codec.from_base64_exact(code, codec.base64_url_safe))
}

pub proof fn a_code_gives_back_its_piece(piece: Piece) {
  claim decode(encode(piece)) == piece

  bytes = to_bytes(piece)
  prove read_stalls(bytes[header_size..tarps_start]) == piece.market.stalls
  prove read_tarps(bytes[tarps_start..bytes.size - 1]) == piece.market.tarps
  prove from_bytes(bytes) == piece
}

fn to_bytes(piece: Piece) -> List<u8> {
  header: List<u8> = [version, u8(Int(piece.tuning)), u8(Int(piece.easing)), u8(piece.tempo)]
  header + piece.market.stalls.map(stall_byte) + tarp_bytes(piece.market.tarps) + [end_mark]
}

fn from_bytes(bytes: [u8]) -> Piece? {
  if bytes.size <= tarps_start or bytes[0] != version or bytes.last() != end_mark { return none }
  stalls = try read_stalls(bytes[header_size..tarps_start])
  tarps = try read_tarps(bytes[tarps_start..bytes.size - 1])
  Piece {
    market: try Market.of(stalls, tarps),
    tuning: try Tuning.all.get(bytes[1]),
    easing: try Easing.all.get(bytes[2]),
    tempo: try Tempo.of(bytes[3]),
  }
}

fn stall_byte(stall: Ware?) -> u8 {
  if stall is some(ware) { u8(Int(ware) + 1) } else { 0 }
}

fn read_stalls(bytes: [u8]) -> List<Ware?>? {
  if bytes.any(byte => byte > Ware.all.size) { return none }
  bytes.map(byte => if byte == 0 { none } else { some(Ware.all[byte - 1]) })
}

fn tarp_bytes(tarps: [Tarp]) -> List<u8> {
  claim result.size == tarps.size * tarp_size
  claim every index in 0..tarps.size { read_tarp(result, index) == tarps[index] }

  var bytes = List<u8>()
  for tarp in tarps {
    bytes.extend([u8(tarp.terrace), u8(tarp.left), u8(tarp.width), u8(Int(tarp.lip))])
  }

  bytes
}

fn read_tarps(bytes: [u8]) -> List<Tarp>? {
  if bytes.size % tarp_size != 0 { return none }
  var tarps = List<Tarp>()
  for index in 0..bytes.size / tarp_size { tarps.push(try read_tarp(bytes, index)) }
  tarps
}

fn read_tarp(bytes: [u8], index: Int) -> Tarp? {
  at = index * tarp_size
  (left, width) = (try Column.of(bytes[at + 1]), try Width.of(bytes[at + 2]))
  if left + width > column_count { return none }
  Tarp { terrace: try Terrace.of(bytes[at]), left, width, lip: try Side.all.get(bytes[at + 3]) }
}
