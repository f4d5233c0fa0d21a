import ./grid { Spot, spot_count }
import ./scope { Scope }
import ./setup { Setup }
import ./storm { Bar }
import ./tarp { Tarp }
import ./timed_tarp { TimedTarp }

pub table Ware | label: Str  | verb: Str {
  basin        | "Basin"     | "rings"
  bottles      | "Bottles"   | "chime"
  zinc         | "Zinc roof" | "rattles"
  rice         | "Rice sack" | "thuds"
  calabash     | "Calabash"  | "knocks"
  jerrycan     | "Jerrycan"  | "booms"
}

pub data Stall { spot: Spot, ware: Ware }

// What stands on the hill, and what's stretched over it.
pub type Market { pub readonly stalls: List<Ware?>, pub readonly tarps: List<TimedTarp> }
  claim @stalls.size == spot_count
  claim every later in 0..@tarps.size {
    every earlier in 0..later { not @tarps[earlier].clashes(@tarps[later]) }
  }

pub fn Market.new() -> Market { Market { stalls: List.filled(spot_count, none), tarps: [] } }

// Returns none if there isn't one stall for each spot, or if any tarps clash.
pub fn Market.of(take stalls: List<Ware?>, take tarps: List<TimedTarp>) -> Market? {
  if stalls.size != spot_count { return none }
  for index, tarp in tarps {
    if tarps[..index].any(earlier => earlier.clashes(tarp)) { return none }
  }

  Market { stalls, tarps }
}

pub fn Market.ware_at(self, spot: Spot) -> Ware? { @stalls[spot.index()] }

pub fn Market.in_bar(self, bar: Bar) -> Setup {
  claim every spot: Spot { result.ware_at(spot) == @ware_at(spot) }
  claim every tarp: Tarp {
    result.tarps.has(tarp) == @tarps.any(it => it.tarp == tarp and it.first <= bar <= it.last)
  }

  Setup(@stalls, up_in(@tarps, bar))
}

fn up_in(tarps: [TimedTarp], bar: Bar) -> List<Tarp> {
  tarps.filter(it => it.is_up(bar)).map(it => it.tarp)
}

pub fn Market.tarp_over(self, spot: Spot, bar: Bar) -> TimedTarp? {
  claim if result is some(it) { @tarps.has(it) and it.is_up(bar) and it.tarp.covers(spot) }

  // No tile has two tarps in one bar.
  claim every it in @tarps {
    if it.is_up(bar) and it.tarp.covers(spot) { result == it }
  }

  @tarps.first_where(it => it.is_up(bar) and it.tarp.covers(spot))
}

// Sets out a stall, or clears the spot if `ware` is none.
pub fn Market.set_stall(edit self, spot: Spot, ware: Ware?) {
  claim @ware_at(spot) == ware and @tarps == old @tarps
  claim every other: Spot {
    other == spot or @ware_at(other) == (old self).ware_at(other)
  }

  @stalls[spot.index()] = ware
}

// Puts up a tarp, in place of any that are up and in its way. It stops short of any others.
pub fn Market.stretch(edit self, wanted: TimedTarp, scope: Scope) {
  require wanted.is_up(scope.bar)
  claim @stalls == old @stalls and @agrees_before(scope.first(), old self)
  claim @tarps.any(it => it.tarp == wanted.tarp and it.is_up(scope.bar))
  claim every other in old @tarps { other.is_in_way(wanted.tarp, scope.bar) or @tarps.has(other) }

  // It has each bar that it wanted and may have, unless another tarp cuts that off from this one.
  claim every bar: Bar {
    (low, high) = (min(bar, scope.bar), max(bar, scope.bar))
    is_cut_off = any other in @tarps[..@tarps.size - 1] {
      other.tarp.overlaps(wanted.tarp) and other.first <= high and low <= other.last
    }

    @tarps[@tarps.size - 1].is_up(bar)
      == (wanted.is_up(bar) and bar >= scope.first() and not is_cut_off)
  }

  @take_down(wanted.tarp, scope)

  var first = max(wanted.first, scope.first()), last = wanted.last
  for other in @tarps {
    if not other.tarp.overlaps(wanted.tarp) { continue }
    if other.last < scope.bar {
      first = max(first, other.last + 1)
    } else {
      last = min(last, other.first - 1)
    }
  }

  @tarps.push(TimedTarp { ..wanted, first, last })
}

// Takes down whatever is up on this tarp's tiles.
pub fn Market.take_down(edit self, tarp: Tarp, scope: Scope) {
  claim @stalls == old @stalls and @agrees_before(scope.first(), old self)
  claim every other in @tarps { not other.is_in_way(tarp, scope.bar) }
  claim every other in old @tarps { other.is_in_way(tarp, scope.bar) or @tarps.has(other) }

  prove every bar in 1..scope.first() {
    up_in(out_of_way(@tarps, tarp, scope), bar) == up_in(@tarps, bar)
  } by {
    earlier_bars_keep_their_tarps(@tarps, tarp, scope, bar)
  }

  @tarps = out_of_way(@tarps, tarp, scope)
}

fn out_of_way(tarps: [TimedTarp], tarp: Tarp, scope: Scope) -> List<TimedTarp> {
  tarps.filter_map(it => if it.is_in_way(tarp, scope.bar) { it.before(scope.first()) } else { it })
}

proof fn earlier_bars_keep_their_tarps(tarps: [TimedTarp], tarp: Tarp, scope: Scope, bar: Bar) {
  require bar < scope.first()
  claim up_in(out_of_way(tarps, tarp, scope), bar) == up_in(tarps, bar)

  if tarps.size > 0 {
    earlier_bars_keep_their_tarps(tarps[..tarps.size - 1], tarp, scope, bar)
  }
}

pub type Refusal = out_of_range | backwards | clash(TimedTarp)

// Gives a tarp other bars, and returns it as it now is.
pub fn Market.set_bars(edit self, timed: TimedTarp, first: Int, last: Int) -> TimedTarp {
  require @tarps.has(timed)
  spec is_free = every other in old @tarps {
    other == timed
      or not other.tarp.overlaps(timed.tarp)
      or other.last < first
      or last < other.first
  }

  claim succeeds == (1 <= first <= last <= 32 and is_free)
  claim if fails { identical(self, old self) }
  claim if succeeds {
    result.tarp == timed.tarp and result.first == first and result.last == last
  }

  claim if succeeds {
    @stalls == old @stalls
      and @tarps == (old @tarps).map(it => if it == timed { result } else { it })
  }

  (some(from), some(to)) = (Bar.of(first), Bar.of(last)) else fail Refusal.out_of_range
  if from > to { fail Refusal.backwards }
  changed = TimedTarp { ..timed, first: from, last: to }
  if @tarps.first_where(it => it != timed and it.clashes(changed)) is some(other) {
    fail Refusal.clash(other)
  }

  @tarps = @tarps.map(it => if it == timed { changed } else { it })
  changed
}

// Whether the same tarps are up in both markets, in each bar before `end`.
pub spec fn Market.agrees_before(self, end: Bar, other: Market) -> Bool {
  every bar in 1..end { @in_bar(bar).tarps == other.in_bar(bar).tarps }
}
