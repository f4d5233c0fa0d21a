// Markets that are written in the source are drawn as text, with a line for each terrace.
import ./grid { Column, Spot, Terrace }
import ./market { Market, Ware }
import ./scope { Scope }
import ./tarp { Side, Tarp }
import ./timed_tarp { TimedTarp }

table ware_for(letter: u8) -> Ware? {
  'b'  => :basin
  'i'  => :bottles
  'z'  => :zinc
  'r'  => :rice
  'c'  => :calabash
  'j'  => :jerrycan
  else => none
}

// `tarps` are up throughout, and `timed` ones come and go.
pub fn sketch(lines: [Str], tarps: [Tarp] = [], timed: [TimedTarp] = []) -> Market {
  var market = Market()
  for terrace, line in lines {
    for column, letter in line.bytes {
      market.set_stall(Spot { terrace, column }, ware_for(letter))
    }
  }

  for tarp in tarps { market.stretch(TimedTarp { tarp }, Scope {}) }
  for tarp in timed { market.stretch(tarp, Scope { bar: tarp.first }) }
  market
}

// A tarp over the columns from `left` to `right`, including both.
pub fn span(terrace: Terrace, left: Column, right: Column, lip: Side) -> Tarp {
  Tarp { terrace, left, width: right - left + 1, lip }
}
