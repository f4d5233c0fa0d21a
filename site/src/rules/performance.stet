// A storm passing over a market, one step at a time.
import ./grid { terrace_count }
import ./hill { Hill }
import ./hit { Hit, hits }
import ./market { Market }
import ./storm {
  Bar, Easing, Row, Step, Weather, bar_at, clearing_step, cloudburst_step, dry_row, phase_at,
  step_count, weather_at,
}

// All that happens on one step. `gutter` is what lands at the foot of the hill.
pub data Beat { step: Step, weather: Weather, hits: List<Hit>, gutter: Row, hill_before: Hill }

// Nothing happens on this one, and it's too early in the storm for thunder.
pub const dry_beat = Beat {
  step: 0,
  weather: Weather {},
  hits: [],
  gutter: dry_row,
  hill_before: Hill(),
}

// `step` is the next one to play.
pub type Performance { pub readonly step: Int, pub readonly hill: Hill }
  claim 0 <= @step <= step_count
  // In the last bar the hill dries from the top, by a terrace each step.
  claim @hill.is_dry_above(@step - clearing_step)

pub fn Performance.new() -> Performance { Performance { step: 0, hill: Hill() } }

// The performance as it would be at `step`, had it been played from the beginning.
pub fn Performance.at(step: Step, market: Market, easing: Easing) -> Performance {
  claim result.step == step and result.hill == hill_after(step, market, easing)

  var performance = Performance()
  while performance.step < step {
    invariant performance.hill == hill_after(performance.step, market, easing)

    _ = performance.advance(market, easing)
  }

  performance
}

pub fn Performance.is_over(self) -> Bool {
  // By the end every cup has reached the gutter, whatever was done to the market on the way.
  claim if result { @hill.drained == @hill.caught }

  @step == step_count
}

pub fn Performance.advance(edit self, market: Market, easing: Easing) -> Beat {
  require @step < step_count
  claim result.step == old @step and @step == old @step + 1

  spec standing = market.in_bar(bar_at(old @step))
  claim result.weather == weather_at(result.step, easing) and result.hill_before == old @hill
  claim @hill == (old @hill).next(standing, result.weather)
  claim result.hits == hits(old @hill, standing, result.weather)
  claim result.gutter == (old @hill).levels[terrace_count - 1].falling

  // When the downpour breaks, every tarp overflows.
  claim if old @step == cloudburst_step {
    every tarp in standing.tarps { @hill.levels[tarp.terrace].falling[tarp.lip_column()] > 0 }
  }

  step: Step = @step
  setup = market.in_bar(bar_at(step))
  weather = weather_at(step, easing)
  hill_before = @hill
  @hill = hill_before.next(setup, weather)
  @step += 1
  gutter = hill_before.spills_into_gutter()
  Beat { step, weather, hits: hits(hill_before, setup, weather), gutter, hill_before }
}

// If a phase has just ended, goes back to its beginning. The water stays where it is.
pub fn Performance.repeat_phase(edit self) {
  claim @hill == old @hill

  // A repeat goes back by whole bars, so the groove doesn't stumble.
  claim @step <= old @step and @step % 16 == old @step % 16

  played = Step.of(@step - 1) else return
  if played == phase_at(played).last_step() { @step = phase_at(played).first_step() }
}

// The whole storm, from the first drop to the last.
pub fn perform(market: Market, easing: Easing) -> List<Beat> {
  claim result.size == step_count
  claim every step in 0..step_count { result[step] == beat_at(step, market, easing) }

  var performance = Performance(), beats = List<Beat>()
  while not performance.is_over() {
    invariant beats.size == performance.step
    invariant performance.hill == hill_after(performance.step, market, easing)
    invariant every step in 0..beats.size { beats[step] == beat_at(step, market, easing) }

    beats.push(performance.advance(market, easing))
  }

  beats
}

// The hill once that many steps have been played from the beginning.
spec fn hill_after(steps: Int, market: Market, easing: Easing) -> Hill {
  if not (0 < steps <= step_count) { return Hill() }
  setup = market.in_bar(bar_at(steps - 1))
  hill_after(steps - 1, market, easing).next(setup, weather_at(steps - 1, easing))
}

spec fn beat_at(step: Step, market: Market, easing: Easing) -> Beat {
  (hill_before, weather) = (hill_after(step, market, easing), weather_at(step, easing))
  struck = hits(hill_before, market.in_bar(bar_at(step)), weather)
  Beat { step, weather, hits: struck, gutter: hill_before.spills_into_gutter(), hill_before }
}

// No tarp makes any difference before its first bar.
pub proof fn markets_play_alike_until_they_differ(
  one: Market,
  other: Market,
  end: Bar,
  easing: Easing,
  step: Step,
) {
  require one.stalls == other.stalls and one.agrees_before(end, other) and bar_at(step) < end
  claim perform(one, easing)[step] == perform(other, easing)[step]
}
