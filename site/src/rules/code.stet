// A piece as a short text, for links and for the browser's storage. It's the base64 of a header, a
// byte for each spot, four or six bytes for each tarp, and an end mark.
import codec

import ./grid { Column, Terrace, column_count, spot_count }
import ./market { Market, Ware }
import ./piece { Piece, Tempo }
import ./storm { Bar, Easing }
import ./tarp { Side, Tarp, Width }
import ./timed_tarp { TimedTarp }
import ./tuning { Tuning }

// A timed code has each tarp's two bars as well.
table Version | number: u8 | tarp_size: Int {
  untimed     | 1          | 4
  timed       | 2          | 6
}

// Wares, tunings and easings are written by their positions, so add new ones at the end.
const header_size = 4
const tarps_start = header_size + spot_count

// Without this, a link that was cut short could pass for a market with fewer tarps.
const end_mark: u8 = 255

pub fn encode(piece: Piece) -> Text { codec.base64_url(to_bytes(piece)) }

// Returns none for anything that isn't a whole, valid code.
pub fn decode(code: Str) -> Piece? {
  from_bytes(try codec.from_base64_exact(code, codec.base64_url_safe))
}

pub proof fn a_code_gives_back_its_piece(piece: Piece) {
  claim decode(encode(piece)) == piece

  bytes = to_bytes(piece)
  prove read_stalls(bytes[header_size..tarps_start]) == piece.market.stalls
  prove read_tarps(bytes[tarps_start..bytes.size - 1], version_for(piece)) == piece.market.tarps
  prove from_bytes(bytes) == piece
}

// A piece that makes no use of bars has the code that it always had.
fn version_for(piece: Piece) -> Version {
  if piece.market.tarps.all(it => it.is_up_throughout()) { :untimed } else { :timed }
}

fn to_bytes(piece: Piece) -> List<u8> {
  version = version_for(piece)
  header: List<u8> = [version.number, u8(Int(piece.tuning)), u8(Int(piece.easing)), u8(piece.tempo)]
  header
    + piece.market.stalls.map(stall_byte)
    + tarp_bytes(piece.market.tarps, version)
    + [end_mark]
}

fn from_bytes(bytes: [u8]) -> Piece? {
  if bytes.size <= tarps_start or bytes.last() != end_mark { return none }
  version = try Version.all.first_where(it => it.number == bytes[0])
  stalls = try read_stalls(bytes[header_size..tarps_start])
  tarps = try read_tarps(bytes[tarps_start..bytes.size - 1], version)
  Piece {
    market: try Market.of(stalls, tarps),
    tuning: try Tuning.all.get(bytes[1]),
    easing: try Easing.all.get(bytes[2]),
    tempo: try Tempo.of(bytes[3]),
  }
}

fn stall_byte(stall: Ware?) -> u8 {
  if stall is some(ware) { u8(Int(ware) + 1) } else { 0 }
}

fn read_stalls(bytes: [u8]) -> List<Ware?>? {
  if bytes.any(byte => byte > Ware.all.size) { return none }
  bytes.map(byte => if byte == 0 { none } else { some(Ware.all[byte - 1]) })
}

fn tarp_bytes(tarps: [TimedTarp], version: Version) -> List<u8> {
  proved require version is :timed or tarps.all(it => it.is_up_throughout())
  claim result.size == tarps.size * version.tarp_size
  claim every index in 0..tarps.size { read_tarp(result, index, version) == tarps[index] }

  var bytes = List<u8>()
  for timed in tarps {
    tarp = timed.tarp
    bytes.extend([u8(tarp.terrace), u8(tarp.left), u8(tarp.width), u8(Int(tarp.lip))])
    if version is :timed { bytes.extend([u8(timed.first), u8(timed.last)]) }
  }

  bytes
}

fn read_tarps(bytes: [u8], version: Version) -> List<TimedTarp>? {
  if bytes.size % version.tarp_size != 0 { return none }
  var tarps = List<TimedTarp>()
  for index in 0..bytes.size / version.tarp_size {
    tarps.push(try read_tarp(bytes, index, version))
  }

  tarps
}

fn read_tarp(bytes: [u8], index: Int, version: Version) -> TimedTarp? {
  at = index * version.tarp_size
  (left, width) = (try Column.of(bytes[at + 1]), try Width.of(bytes[at + 2]))
  if left + width > column_count { return none }
  tarp = Tarp {
    terrace: try Terrace.of(bytes[at]),
    left,
    width,
    lip: try Side.all.get(bytes[at + 3]),
  }

  if version is :untimed { return TimedTarp { tarp } }

  (first, last) = (try Bar.of(bytes[at + 4]), try Bar.of(bytes[at + 5]))
  if first > last { return none }
  TimedTarp { tarp, first, last }
}
