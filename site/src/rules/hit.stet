// What the water strikes on one step. The sound and the splashes are both made from these.
import ./grid { Spot, spots }
import ./hill { Hill }
import ./market { Stall, Ware }
import ./setup { Setup }
import ./storm { Cups, Weather, early_cups }
import ./tarp { Tarp }

// `load` is what the tarp held before this step, with the water that has just struck this spot.
pub type Surface = stall(Ware) | tarp(tarp: Tarp, load: Int)

// There's no hit without water, whether it's rain from the sky or a spill from above.
pub type Hit {
  pub readonly spot: Spot,
  pub readonly surface: Surface,
  pub readonly rain: Cups,
  pub readonly spill: Cups,
}
  claim @rain + @spill > 0

pub fn early_drop_on(stall: Stall) -> Hit {
  Hit { spot: stall.spot, surface: :stall(stall.ware), rain: early_cups, spill: 0 }
}

// Whether water is landing on something at this spot.
spec fn is_struck(spot: Spot, hill: Hill, setup: Setup, weather: Weather) -> Bool {
  is_bare = setup.ware_at(spot) is none and not setup.tarps.any(tarp => tarp.covers(spot))
  (weather.rain[spot.column] > 0 or hill.spill_at(spot) > 0) and not is_bare
}

// A stall is hit only if there's no tarp over it.
spec fn Hit.is_on_top(self, setup: Setup) -> Bool {
  match @surface {
    :stall(ware) => setup.ware_at(@spot) == ware and not setup.tarps.any(tarp => tarp.covers(@spot))
    :tarp(tarp, _) => setup.tarps.has(tarp) and tarp.covers(@spot)
  }
}

spec fn Hit.has_its_water(self, hill: Hill, weather: Weather) -> Bool {
  @rain == weather.rain[@spot.column] and @spill == hill.spill_at(@spot) and match @surface {
    :stall(_) => true
    :tarp(tarp, load) => load == hill.held_by(tarp) + @rain + @spill
  }
}

pub fn hits(hill: Hill, setup: Setup, weather: Weather) -> List<Hit> {
  claim every hit in result {
    is_struck(hit.spot, hill, setup, weather) and hit.is_on_top(setup)
  }

  claim every hit in result { hit.has_its_water(hill, weather) }
  claim every spot: Spot {
    if is_struck(spot, hill, setup, weather) { result.any(hit => hit.spot == spot) }
  }

  // Early rain alone strikes an open stall just as the drop that it's set out with does.
  claim every stall: Stall {
    is_open = setup.ware_at(stall.spot) == stall.ware and setup.tarp_over(stall.spot) is none
    if is_open
        and weather.rain[stall.spot.column] == early_cups
        and hill.spill_at(stall.spot) == 0 {
      result.has(early_drop_on(stall))
    }
  }

  // No spot is hit twice.
  claim every later in 0..result.size {
    every earlier in 0..later { result[earlier].spot.index() < result[later].spot.index() }
  }

  prove every spot: Spot { spots[spot.index()] == spot }
  prove every index, spot in spots { spot.index() == index }

  spots.filter_map(spot => hit_at(spot, hill, setup, weather))
}

fn hit_at(spot: Spot, hill: Hill, setup: Setup, weather: Weather) -> Hit? {
  claim (result is not none) == is_struck(spot, hill, setup, weather)
  claim if result is some(hit) { hit.spot == spot and hit.is_on_top(setup) }
  claim if result is some(hit) { hit.has_its_water(hill, weather) }

  rain = weather.rain[spot.column]
  spill = hill.spills_onto(spot.terrace)[spot.column]
  if rain + spill == 0 { return none }

  surface: Surface = match setup.tarp_over(spot) {
    some(tarp) => :tarp(tarp, hill.held_by(tarp) + rain + spill)
    none => :stall(try setup.ware_at(spot))
  }

  Hit { spot, surface, rain, spill }
}
