// The water on one terrace, and what one step does to it.
import ./grid { Column, Spot, Terrace, column_count }
import ./setup { Setup }
import ./storm { Cups, Row, Weather, dry_row }
import ./tarp { Tarp }

// The water in a tarp. While the tarp is tipping, `gushes_left` counts the steps that it has to go.
pub type Pool { pub readonly cups: Cups = 0, pub readonly gushes_left: Size = 0 }
  // A tarp never runs dry before its last gush, so a fill has no gaps.
  claim @cups >= @gushes_left

// Whether this is what's left in a tarp that had `cups`, and `gushes_left`, once it has poured what
// it should on one step. Each gush is an even share of what's still to pour, rounded up.
pub spec fn Pool.has_poured(
  self,
  tarp: Tarp,
  cups: Int,
  gushes_left: Int,
  is_clearing: Bool,
) -> Bool {
  is_full = cups >= tarp.width * tarp.width
  if is_clearing { return self == Pool {} }
  if gushes_left == 0 and not is_full { return @cups == cups and @gushes_left == 0 }
  gushes = if gushes_left > 0 { gushes_left } else { tarp.width }
  @cups == cups - cups.ceil_div(gushes) and @gushes_left == gushes - 1
}

// A tarp's pool is kept at the column of its lip, and not with the tarp. So the market can be
// changed at any moment, and water that's left without a tarp simply falls at the next step.
// `falling` is the water that has left this terrace, and lands on the next at the next step.
pub data Level { pools: [Pool; column_count] = [Pool {}; column_count], falling: Row = dry_row }

pub spec fn Level.held(self) -> Int { @pools.sum(pool => pool.cups) }
pub spec fn Level.water(self) -> Int { @held() + @falling.sum() }

// All that a tarp has once a step's water has landed on it, and before it pours.
pub spec fn Level.load(self, tarp: Tarp, rain: Row, spills: Row) -> Int {
  @water_between(tarp.left, tarp.left + tarp.width, rain, spills)
}

spec fn Level.water_between(self, from: Int, to: Int, rain: Row, spills: Row) -> Int {
  range_list(from, to).sum(column => @pools[column].cups + rain[column] + spills[column])
}

// Whether one spot is as it should be, once the water of the first `done` columns has been
// gathered.
spec fn Level.has_gathered(
  self,
  before: Level,
  done: Int,
  spot: Spot,
  setup: Setup,
  rain: Row,
  spills: Row,
) -> Bool {
  column = spot.column
  (pool, falling) = (@pools[column], @falling[column])
  match setup.tarp_over(spot) {
    none if column < done =>
      pool == Pool {} and falling == before.pools[column].cups + rain[column] + spills[column]
    some(tarp) if column == tarp.lip_column() => {
      end = done.clamp(tarp.left, tarp.left + tarp.width)
      gushes_left = if column < done { before.pools[column].gushes_left } else { 0 }
      pool.cups == before.water_between(tarp.left, end, rain, spills)
        and pool.gushes_left == gushes_left
        and falling == 0
    }
    else => pool == Pool {} and falling == 0
  }
}

spec fn Level.holds_only_in_tarps(self, setup: Setup, terrace: Terrace) -> Bool {
  every column in 0..column_count {
    @pools[column].cups == 0 or setup.tarp_over(Spot { terrace, column }) is not none
  }
}

pub proof fn a_tarp_catches_all_the_rain_over_it(
  level: Level,
  setup: Setup,
  tarp: Tarp,
  weather: Weather,
  spills: Row,
) {
  require setup.tarps.has(tarp)
  claim level.load(tarp, rain_caught(setup, tarp.terrace, weather), spills)
    == level.load(tarp, weather.rain, spills)
}

// How much of this step's rain lands on a tarp, in each column of a terrace.
pub fn rain_caught(setup: Setup, terrace: Terrace, weather: Weather) -> Row {
  claim every column in 0..column_count {
    is_covered = setup.tarps.any(tarp => tarp.covers(Spot { terrace, column }))
    result[column] == if is_covered { weather.rain[column] } else { 0 }
  }

  var caught = dry_row
  for column, cups in weather.rain {
    if setup.tarp_over(Spot { terrace, column }) is not none { caught[column] = cups }
  }

  caught
}

// Water runs to the lip of the tarp that it's on. Where there's no tarp, it goes on downhill.
// `rain` is what the tarps have caught, and `spills` is what lands from the terrace above.
pub fn Level.gather(self, setup: Setup, terrace: Terrace, rain: Row, spills: Row) -> Level {
  claim result.water() == @held() + spills.sum() + rain.sum()
  claim result.holds_only_in_tarps(setup, terrace)
  claim every tarp in setup.tarps {
    if tarp.terrace == terrace and Weather { rain }.fills(tarp) {
      result.pools[tarp.lip_column()].cups >= tarp.capacity()
    }
  }

  claim every column in 0..column_count {
    result.has_gathered(self, column_count, Spot { terrace, column }, setup, rain, spills)
  }

  var level = Level {}
  for column, pool in @pools {
    invariant level.water()
      == @pools[..column].sum(it => it.cups) + spills[..column].sum() + rain[..column].sum()

    invariant every other in 0..column_count {
      level.has_gathered(self, column, Spot { terrace, column: other }, setup, rain, spills)
    }

    cups = pool.cups + spills[column] + rain[column]
    if setup.tarp_over(Spot { terrace, column }) is some(tarp) {
      level.pools[tarp.lip_column()].cups += cups
      if column == tarp.lip_column() { level.pools[column].gushes_left = pool.gushes_left }
    } else {
      level.falling[column] += cups
    }
  }

  level
}

// Lets each tarp pour what it's due to.
pub fn Level.tip(edit self, setup: Setup, terrace: Terrace, is_clearing: Bool) {
  proved require @holds_only_in_tarps(setup, terrace)
  claim @water() == old @water()
  claim every column in 0..column_count {
    @pools[column].cups + @falling[column] == (old @pools)[column].cups + (old @falling)[column]
      and @pools[column].cups <= (old @pools)[column].cups
  }

  claim every column in 0..column_count {
    before = (old @pools)[column]
    match setup.tarp_over(Spot { terrace, column }) {
      some(tarp) => @pools[column].has_poured(tarp, before.cups, before.gushes_left, is_clearing)
      none => @pools[column] == before
    }
  }

  claim if is_clearing {
    every pool in @pools { pool.cups == 0 }
  }

  claim every tarp in setup.tarps {
    lip = tarp.lip_column()
    if tarp.terrace == terrace and (old @pools)[lip].cups >= tarp.capacity() { @falling[lip] > 0 }
  }

  for column in 0..column_count {
    invariant every later in column..column_count { @pools[later] == (old @pools)[later] }

    if setup.tarp_over(Spot { terrace, column }) is some(tarp) {
      gush = @pools[column].pour(tarp, is_clearing)
      @falling[column] += gush
    }
  }
}

// Takes out what the tarp spills on this step. Once it's full it tips, and pours out everything in
// as many gushes as it's wide.
fn Pool.pour(edit self, tarp: Tarp, is_clearing: Bool) -> Cups {
  claim @cups + result == old @cups
  claim @has_poured(tarp, old @cups, old @gushes_left, is_clearing)

  if is_clearing {
    @gushes_left = 1
  } else if @gushes_left == 0 and @cups >= tarp.capacity() {
    @gushes_left = tarp.width
  }

  if @gushes_left == 0 { return 0 }
  gush = @cups.ceil_div(@gushes_left)
  @cups -= gush
  @gushes_left -= 1
  gush
}
