import ./grid { Spot, spot_count }
import ./market { Ware }
import ./tarp { Tarp }

// A market as the water finds it: the stalls, and the tarps that are up.
pub type Setup { stalls: List<Ware?>, pub readonly tarps: List<Tarp> }
  claim @stalls.size == spot_count
  claim are_apart(@tarps)

spec fn are_apart(tarps: [Tarp]) -> Bool {
  every later in 0..tarps.size {
    every earlier in 0..later { not tarps[earlier].overlaps(tarps[later]) }
  }
}

pub fn Setup.new(take stalls: List<Ware?>, take tarps: List<Tarp>) -> Setup {
  proved require stalls.size == spot_count and are_apart(tarps)

  Setup { stalls, tarps }
}

pub fn Setup.ware_at(self, spot: Spot) -> Ware? { @stalls[spot.index()] }

pub fn Setup.tarp_over(self, spot: Spot) -> Tarp? {
  claim if result is some(tarp) { @tarps.has(tarp) and tarp.covers(spot) }
  claim every tarp in @tarps {
    if tarp.covers(spot) { result == tarp }
  }

  @tarps.first_where(tarp => tarp.covers(spot))
}
