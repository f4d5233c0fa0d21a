// What the water strikes on one step. The sound and the splashes are both made from these.
import ./grid { Spot, spots }
import ./hill { Hill }
import ./market { Market, Ware }
import ./storm { Cups, Weather }
import ./tarp { Tarp }

// `load` is what the tarp holds, with the water that has just struck it.
pub type Surface = stall(Ware) | tarp(tarp: Tarp, load: Int)

// There's no hit without water, whether it's rain from the sky or a spill from above.
pub type Hit {
  pub readonly spot: Spot,
  pub readonly surface: Surface,
  pub readonly rain: Cups,
  pub readonly spill: Cups,
}
  claim @rain + @spill > 0

pub fn hits(hill: Hill, market: Market, weather: Weather) -> List<Hit> {
  spots.filter_map(spot => hit_at(spot, hill, market, weather))
}

fn hit_at(spot: Spot, hill: Hill, market: Market, weather: Weather) -> Hit? {
  spec is_covered = market.tarps.any(tarp => tarp.covers(spot))
  spec is_wet = weather.rain[spot.column] > 0 or hill.spills_onto(spot.terrace)[spot.column] > 0
  claim (result is not none) == (is_wet and (is_covered or market.ware_at(spot) is not none))
  claim if result is some(hit) {
    hit.spot == spot and match hit.surface {
      :stall(ware) => not is_covered and market.ware_at(spot) == ware
      :tarp(tarp, _) => market.tarps.has(tarp) and tarp.covers(spot)
    }
  }

  rain = weather.rain[spot.column]
  spill = hill.spills_onto(spot.terrace)[spot.column]
  if rain + spill == 0 { return none }

  surface: Surface = match market.tarp_over(spot) {
    some(tarp) => :tarp(tarp, hill.held_by(tarp) + rain + spill)
    none => :stall(try market.ware_at(spot))
  }

  Hit { spot, surface, rain, spill }
}
