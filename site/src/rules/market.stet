import ./grid { Spot, spot_count }
import ./setup { Setup }
import ./storm { Bar }
import ./tarp { Tarp }

pub table Ware | label: Str  | verb: Str {
  basin        | "Basin"     | "rings"
  bottles      | "Bottles"   | "chime"
  zinc         | "Zinc roof" | "rattles"
  rice         | "Rice sack" | "thuds"
  calabash     | "Calabash"  | "knocks"
  jerrycan     | "Jerrycan"  | "booms"
}

// What stands on the hill, and what's stretched over it.
pub type Market { pub readonly stalls: List<Ware?>, pub readonly tarps: List<Tarp> }
  claim @stalls.size == spot_count
  claim every later in 0..@tarps.size {
    every earlier in 0..later { not @tarps[earlier].overlaps(@tarps[later]) }
  }

pub fn Market.new() -> Market { Market { stalls: List.filled(spot_count, none), tarps: [] } }

// Returns none if there isn't one stall for each spot, or if any tarps overlap.
pub fn Market.of(take stalls: List<Ware?>, take tarps: List<Tarp>) -> Market? {
  if stalls.size != spot_count { return none }
  for index, tarp in tarps {
    if tarps[..index].any(earlier => earlier.overlaps(tarp)) { return none }
  }

  Market { stalls, tarps }
}

pub fn Market.ware_at(self, spot: Spot) -> Ware? { @stalls[spot.index()] }

pub fn Market.in_bar(self, _bar: Bar) -> Setup { Setup(@stalls, @tarps) }

pub fn Market.tarp_over(self, spot: Spot) -> Tarp? {
  claim if result is some(tarp) { @tarps.has(tarp) and tarp.covers(spot) }
  claim every tarp in @tarps {
    if tarp.covers(spot) { result == tarp }
  }

  @tarps.first_where(tarp => tarp.covers(spot))
}

// Sets out a stall, or clears the spot if `ware` is none.
pub fn Market.set_stall(edit self, spot: Spot, ware: Ware?) {
  claim @ware_at(spot) == ware and @tarps == old @tarps
  claim every other: Spot {
    other == spot or @ware_at(other) == (old self).ware_at(other)
  }

  @stalls[spot.index()] = ware
}

// Puts up a tarp, in place of any that are in its way.
pub fn Market.stretch(edit self, tarp: Tarp) {
  claim @tarps.has(tarp) and @stalls == old @stalls
  claim every other in old @tarps { other.overlaps(tarp) or @tarps.has(other) }

  if @tarps.has(tarp) { return }
  @tarps.retain(other => not other.overlaps(tarp))
  @tarps.push(tarp)
}

pub fn Market.take_down(edit self, tarp: Tarp) {
  claim not @tarps.has(tarp) and @stalls == old @stalls
  claim every other in old @tarps { other == tarp or @tarps.has(other) }

  @tarps.retain(other => other != tarp)
}
