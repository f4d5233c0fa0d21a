// All the water that the tarps have caught, on its way down to the gutter.
import ./grid { Spot, Terrace, column_count, spots, terrace_count }
import ./level { Level, a_tarp_catches_all_the_rain_over_it, rain_caught }
import ./setup { Setup }
import ./storm { Cups, Row, Weather, dry_row }
import ./tarp { Tarp }

pub type Hill {
  pub readonly levels: [Level; terrace_count],
  pub readonly caught: Int = 0,
  pub readonly drained: Int = 0,
}
  // Every cup that was caught is in a tarp, is falling, or has reached the gutter.
  claim @caught == @levels.sum(level => level.water()) + @drained

// Whether the terraces above `edge` hold nothing, and only the lowest of them is still dripping.
pub spec fn Hill.is_dry_above(self, edge: Int) -> Bool {
  every terrace in 0..terrace_count {
    (terrace >= edge or @levels[terrace].held() == 0)
      and (terrace >= edge - 1 or @levels[terrace].water() == 0)
  }
}

// What's about to land on a spot from the one straight above it.
pub spec fn Hill.spill_at(self, spot: Spot) -> Int {
  if spot.terrace == 0 { 0 } else { @levels[spot.terrace - 1].falling[spot.column] }
}

// All that a tarp has once the next step's water has landed on it, and before it pours.
pub spec fn Hill.load(self, tarp: Tarp, weather: Weather) -> Int {
  @levels[tarp.terrace].load(tarp, weather.rain, @spills_onto(tarp.terrace))
}

// Water falls straight down through a spot that has no tarp, and changes column only by running to
// a tarp's lip. `next` is the spot's terrace, one step later.
spec fn Hill.runs_true(self, next: Level, spot: Spot, setup: Setup, weather: Weather) -> Bool {
  (held, falling) = (next.pools[spot.column].cups, next.falling[spot.column])
  match setup.tarp_over(spot) {
    none => held == 0 and falling == @pool_at(spot) + @spill_at(spot)
    some(tarp) if spot.column == tarp.lip_column() => held + falling == @load(tarp, weather)
    some(_) => held == 0 and falling == 0
  }
}

// A tarp pours by the rule in `has_poured`, and nothing counts down gushes but a tarp's lip.
spec fn Hill.tips_on_time(self, next: Level, spot: Spot, setup: Setup, weather: Weather) -> Bool {
  (before, after) = (@levels[spot.terrace].pools[spot.column], next.pools[spot.column])
  match setup.tarp_over(spot) {
    some(tarp) if spot.column == tarp.lip_column() =>
      after.has_poured(tarp, @load(tarp, weather), before.gushes_left, weather.is_clearing)
    else => after.gushes_left == 0
  }
}

pub fn Hill.new() -> Hill { Hill { levels: [Level {}; terrace_count] } }

pub fn Hill.held(self, setup: Setup) -> Int { setup.tarps.sum(tarp => @held_by(tarp)) }

pub fn Hill.falling(self, setup: Setup) -> Int {
  @levels.sum(level => level.falling.sum()) + spots.sum(spot => @stranded_at(spot, setup))
}

pub fn Hill.held_by(self, tarp: Tarp) -> Int {
  @levels[tarp.terrace].pools[tarp.left..tarp.left + tarp.width].sum(pool => pool.cups)
}

// Water that's been left with no tarp. It waits at this spot, and falls from it at the next step.
pub fn Hill.stranded_at(self, spot: Spot, setup: Setup) -> Cups {
  if setup.tarp_over(spot) is none { @levels[spot.terrace].pools[spot.column].cups } else { 0 }
}

// The water that lands on a terrace at the next step.
pub fn Hill.spills_onto(self, terrace: Terrace) -> Row {
  if terrace == 0 { dry_row } else { @levels[terrace - 1].falling }
}

pub fn Hill.spills_into_gutter(self) -> Row { @levels[terrace_count - 1].falling }

// The hill one step later.
pub fn Hill.next(self, setup: Setup, weather: Weather) -> Hill {
  // A terrace gains only the rain on its own tarps and what fell from the one just above it. What
  // was falling from it has left, so no water stays in the air, skips a terrace or climbs.
  claim every terrace in 0..terrace_count {
    from_above = if terrace == 0 { 0 } else { @levels[terrace - 1].falling.sum() }
    from_sky = rain_caught(setup, terrace, weather).sum()
    result.levels[terrace].water() == @levels[terrace].held() + from_above + from_sky
  }

  claim every spot: Spot {
    @runs_true(result.levels[spot.terrace], spot, setup, weather)
  }

  claim every spot: Spot {
    @tips_on_time(result.levels[spot.terrace], spot, setup, weather)
  }

  claim result.drained == @drained + @levels[terrace_count - 1].falling.sum()
  claim if weather.is_clearing {
    every level in result.levels { level.held() == 0 }
  }

  claim every tarp in setup.tarps {
    if weather.fills(tarp) { result.levels[tarp.terrace].falling[tarp.lip_column()] > 0 }
  }

  var levels = @levels, caught = @caught
  for terrace in 0..terrace_count {
    invariant every done in 0..terrace {
      levels[done].water()
          == @levels[done].held()
            + @spills_onto(done).sum()
            + rain_caught(setup, done, weather).sum()
        and (not weather.is_clearing or levels[done].held() == 0)
    }

    invariant every spot: Spot {
      if spot.terrace < terrace { @runs_true(levels[spot.terrace], spot, setup, weather) }
    }

    invariant every spot: Spot {
      if spot.terrace < terrace { @tips_on_time(levels[spot.terrace], spot, setup, weather) }
    }

    invariant every tarp in setup.tarps {
      if tarp.terrace < terrace and weather.fills(tarp) {
        levels[tarp.terrace].falling[tarp.lip_column()] > 0
      }
    }

    invariant caught
      == levels[..terrace].sum(it => it.water())
        + @levels[terrace..].sum(it => it.water())
        + @drained
        + (if terrace == 0 { 0 } else { @levels[terrace - 1].falling.sum() })

    levels[terrace] = @next_level(terrace, setup, weather)
    caught += rain_caught(setup, terrace, weather).sum()
  }

  Hill { levels, caught, drained: @drained + @spills_into_gutter().sum() }
}

fn Hill.next_level(self, terrace: Terrace, setup: Setup, weather: Weather) -> Level {
  claim result.water()
    == @levels[terrace].held()
      + @spills_onto(terrace).sum()
      + rain_caught(setup, terrace, weather).sum()
  claim every column in 0..column_count {
    @runs_true(result, Spot { terrace, column }, setup, weather)
  }

  claim every column in 0..column_count {
    @tips_on_time(result, Spot { terrace, column }, setup, weather)
  }

  claim if weather.is_clearing { result.held() == 0 }
  claim every tarp in setup.tarps {
    if tarp.terrace == terrace and weather.fills(tarp) { result.falling[tarp.lip_column()] > 0 }
  }

  rain = rain_caught(setup, terrace, weather)
  prove every tarp in setup.tarps {
    if tarp.terrace == terrace {
      @levels[terrace].load(tarp, rain, @spills_onto(terrace)) == @load(tarp, weather)
    }
  } by {
    a_tarp_catches_all_the_rain_over_it(
      @levels[terrace],
      setup,
      tarp,
      weather,
      @spills_onto(terrace),
    )
  }

  var level = @levels[terrace].gather(setup, terrace, rain, @spills_onto(terrace))
  level.tip(setup, terrace, weather.is_clearing)
  level
}

// The gauge is what sets the pitch of the next drop.
pub proof fn a_gauge_gains_what_lands_and_loses_what_pours(
  hill: Hill,
  setup: Setup,
  weather: Weather,
  tarp: Tarp,
) {
  require setup.tarps.has(tarp)

  next = hill.next(setup, weather)
  level = next.levels[tarp.terrace]
  claim next.held_by(tarp) == hill.load(tarp, weather) - level.falling[tarp.lip_column()]

  prove every column in tarp.left..tarp.left + tarp.width {
    hill.runs_true(level, Spot { terrace: tarp.terrace, column }, setup, weather)
  }

  prove every column in tarp.left..tarp.left + tarp.width {
    column == tarp.lip_column() or level.pools[column].cups == 0
  }
}

// `setup` needn't be the one that caught the water, since it can be changed at any moment.
pub proof fn the_count_adds_up_and_agrees_with_the_gauges(hill: Hill, setup: Setup) {
  claim hill.held(setup) == setup.tarps.sum(tarp => hill.held_by(tarp))
  claim hill.caught == hill.held(setup) + hill.falling(setup) + hill.drained

  // Add up the tarps' shares of the pools by tarp, and again by spot.
  prove every tarp in setup.tarps {
    hill.held_by(tarp) == spots.sum(spot => hill.share(tarp, spot))
  } by {
    a_tarp_holds_what_it_covers(hill, tarp)
  }

  prove every spot in spots {
    setup.tarps.sum(tarp => hill.share(tarp, spot))
      == hill.pool_at(spot) - hill.stranded_at(spot, setup)
  } by {
    a_pool_is_in_one_tarp_or_stranded(hill, setup, spot)
  }

  sum_by_rows_or_columns(
    setup.tarps,
    spots,
    (tarp, spot) => hill.share(tarp, spot),
    tarp => spots.sum(spot => hill.share(tarp, spot)),
    spot => hill.pool_at(spot) - hill.stranded_at(spot, setup),
  )
  every_pool_is_at_one_spot(hill)
  prove hill.held(setup) == setup.tarps.sum(tarp => spots.sum(spot => hill.share(tarp, spot)))
  prove spots.sum(spot => hill.pool_at(spot) - hill.stranded_at(spot, setup))
    == spots.sum(spot => hill.pool_at(spot)) - spots.sum(spot => hill.stranded_at(spot, setup))
  prove hill.levels.sum(level => level.water())
    == hill.levels.sum(level => level.held()) + hill.levels.sum(level => level.falling.sum())
}

spec fn Hill.pool_at(self, spot: Spot) -> Int { @levels[spot.terrace].pools[spot.column].cups }

spec fn Hill.share(self, tarp: Tarp, spot: Spot) -> Int {
  if tarp.covers(spot) { @pool_at(spot) } else { 0 }
}

proof fn a_tarp_holds_what_it_covers(hill: Hill, tarp: Tarp) {
  claim hill.held_by(tarp) == spots.sum(spot => hill.share(tarp, spot))

  first = tarp.terrace * column_count + tarp.left
  prove every index, spot in spots { spot.index() == index }
  prove spots[..first].sum(spot => hill.share(tarp, spot)) == 0
  prove spots[first + tarp.width..].sum(spot => hill.share(tarp, spot)) == 0
  prove every width in 0..=tarp.width {
    spots[first..first + width].sum(spot => hill.share(tarp, spot))
      == hill.levels[tarp.terrace].pools[tarp.left..tarp.left + width].sum(pool => pool.cups)
  }
}

proof fn a_pool_is_in_one_tarp_or_stranded(hill: Hill, setup: Setup, spot: Spot) {
  claim setup.tarps.sum(tarp => hill.share(tarp, spot))
    == hill.pool_at(spot) - hill.stranded_at(spot, setup)
}

proof fn every_pool_is_at_one_spot(hill: Hill) {
  claim spots.sum(spot => hill.pool_at(spot)) == hill.levels.sum(level => level.held())
}
