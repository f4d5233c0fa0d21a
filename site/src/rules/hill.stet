// All the water that the tarps have caught, on its way down to the gutter.
import ./grid { Terrace, column_count, terrace_count }
import ./level { Level, rain_caught }
import ./market { Market }
import ./storm { Row, Weather, dry_row }
import ./tarp { Tarp }

pub type Hill {
  pub readonly levels: [Level; terrace_count],
  pub readonly caught: Int = 0,
  pub readonly drained: Int = 0,
}
  // Every cup that was caught is in a tarp, is falling, or has reached the gutter.
  claim @caught == @levels.sum(level => level.water()) + @drained

// Whether the terraces above `edge` hold nothing, and only the lowest of them is still dripping.
pub spec fn Hill.is_dry_above(self, edge: Int) -> Bool {
  every terrace in 0..terrace_count {
    (terrace >= edge or @levels[terrace].held() == 0)
      and (terrace >= edge - 1 or @levels[terrace].water() == 0)
  }
}

pub fn Hill.new() -> Hill { Hill { levels: [Level {}; terrace_count] } }

pub fn Hill.held(self) -> Int { @levels.sum(level => level.pools.sum(pool => pool.cups)) }
pub fn Hill.falling(self) -> Int { @levels.sum(level => level.falling.sum()) }

pub fn Hill.held_by(self, tarp: Tarp) -> Int {
  @levels[tarp.terrace].pools[tarp.left..tarp.left + tarp.width].sum(pool => pool.cups)
}

// The water that lands on a terrace at the next step.
pub fn Hill.spills_onto(self, terrace: Terrace) -> Row {
  if terrace == 0 { dry_row } else { @levels[terrace - 1].falling }
}

pub fn Hill.spills_into_gutter(self) -> Row { @levels[terrace_count - 1].falling }

// The hill one step later.
pub fn Hill.next(self, market: Market, weather: Weather) -> Hill {
  // A terrace gains only the rain on its own tarps and what fell from the one just above it. What
  // was falling from it has left, so no water stays in the air, skips a terrace or climbs.
  claim every terrace in 0..terrace_count {
    from_above = if terrace == 0 { 0 } else { @levels[terrace - 1].falling.sum() }
    from_sky = rain_caught(market, terrace, weather).sum()
    result.levels[terrace].water() == @levels[terrace].held() + from_above + from_sky
  }

  claim result.drained == @drained + @levels[terrace_count - 1].falling.sum()
  claim if weather.is_clearing {
    every level in result.levels { level.held() == 0 }
  }

  claim every tarp in market.tarps {
    if weather.fills(tarp) { result.levels[tarp.terrace].falling[tarp.lip_column()] > 0 }
  }

  var levels = @levels, caught = @caught
  for terrace in 0..terrace_count {
    invariant every done in 0..terrace { levels[done] == @next_level(done, market, weather) }
    invariant caught
      == levels[..terrace].sum(it => it.water())
        + @levels[terrace..].sum(it => it.water())
        + @drained
        + (if terrace == 0 { 0 } else { @levels[terrace - 1].falling.sum() })

    levels[terrace] = @next_level(terrace, market, weather)
    caught += rain_caught(market, terrace, weather).sum()
  }

  Hill { levels, caught, drained: @drained + @spills_into_gutter().sum() }
}

fn Hill.next_level(self, terrace: Terrace, market: Market, weather: Weather) -> Level {
  claim result.water()
    == @levels[terrace].held()
      + @spills_onto(terrace).sum()
      + rain_caught(market, terrace, weather).sum()
  claim if weather.is_clearing { result.held() == 0 }
  claim every tarp in market.tarps {
    if tarp.terrace == terrace and weather.fills(tarp) { result.falling[tarp.lip_column()] > 0 }
  }

  rain = rain_caught(market, terrace, weather)
  var level = @levels[terrace].gather(market, terrace, rain, @spills_onto(terrace))
  level.tip(market, terrace, weather.is_clearing)
  level
}

// `market` needn't be the one that caught the water, since it can be changed at any moment.
pub proof fn the_count_adds_up_and_agrees_with_the_gauges(hill: Hill, market: Market) {
  claim hill.held() == market.tarps.sum(tarp => hill.held_by(tarp))
  claim hill.caught == hill.held() + hill.falling() + hill.drained
}
