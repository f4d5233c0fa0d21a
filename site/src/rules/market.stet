import ./grid { Spot, spot_count }
import ./setup { Setup }
import ./storm { Bar }
import ./tarp { Tarp }
import ./timed_tarp { TimedTarp }

pub table Ware | label: Str  | verb: Str {
  basin        | "Basin"     | "rings"
  bottles      | "Bottles"   | "chime"
  zinc         | "Zinc roof" | "rattles"
  rice         | "Rice sack" | "thuds"
  calabash     | "Calabash"  | "knocks"
  jerrycan     | "Jerrycan"  | "booms"
}

// What stands on the hill, and what's stretched over it.
pub type Market { pub readonly stalls: List<Ware?>, pub readonly tarps: List<TimedTarp> }
  claim @stalls.size == spot_count
  claim every later in 0..@tarps.size {
    every earlier in 0..later { not @tarps[earlier].clashes(@tarps[later]) }
  }

pub fn Market.new() -> Market { Market { stalls: List.filled(spot_count, none), tarps: [] } }

// Returns none if there isn't one stall for each spot, or if any tarps clash.
pub fn Market.of(take stalls: List<Ware?>, take tarps: List<TimedTarp>) -> Market? {
  if stalls.size != spot_count { return none }
  for index, tarp in tarps {
    if tarps[..index].any(earlier => earlier.clashes(tarp)) { return none }
  }

  Market { stalls, tarps }
}

pub fn Market.ware_at(self, spot: Spot) -> Ware? { @stalls[spot.index()] }

pub fn Market.in_bar(self, bar: Bar) -> Setup {
  claim every spot: Spot { result.ware_at(spot) == @ware_at(spot) }
  claim every tarp: Tarp {
    result.tarps.has(tarp) == @tarps.any(it => it.tarp == tarp and it.first <= bar <= it.last)
  }

  Setup(@stalls, @tarps.filter(it => it.is_up(bar)).map(it => it.tarp))
}

pub fn Market.tarp_over(self, spot: Spot, bar: Bar) -> TimedTarp? {
  claim if result is some(it) { @tarps.has(it) and it.is_up(bar) and it.tarp.covers(spot) }

  // No tile has two tarps in one bar.
  claim every it in @tarps {
    if it.is_up(bar) and it.tarp.covers(spot) { result == it }
  }

  @tarps.first_where(it => it.is_up(bar) and it.tarp.covers(spot))
}

// Sets out a stall, or clears the spot if `ware` is none.
pub fn Market.set_stall(edit self, spot: Spot, ware: Ware?) {
  claim @ware_at(spot) == ware and @tarps == old @tarps
  claim every other: Spot {
    other == spot or @ware_at(other) == (old self).ware_at(other)
  }

  @stalls[spot.index()] = ware
}

// Puts up a tarp, in place of any that are in its way.
pub fn Market.stretch(edit self, tarp: TimedTarp) {
  claim @tarps.has(tarp) and @stalls == old @stalls
  claim every other in old @tarps { other.clashes(tarp) or @tarps.has(other) }

  if @tarps.has(tarp) { return }
  @tarps.retain(other => not other.clashes(tarp))
  @tarps.push(tarp)
}

pub fn Market.take_down(edit self, tarp: TimedTarp) {
  claim not @tarps.has(tarp) and @stalls == old @stalls
  claim every other in old @tarps { other == tarp or @tarps.has(other) }

  @tarps.retain(other => other != tarp)
}
