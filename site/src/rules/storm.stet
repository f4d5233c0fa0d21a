// A storm is 32 bars of weather. Nothing in it is random.
import ./grid { Column, column_count }
import ./tarp { Tarp, max_width }

pub const steps_per_beat = 4
pub const steps_per_bar = column_count
pub const bar_count = 32
pub const step_count = bar_count * steps_per_bar

pub type Step = Int where 0 <= it < step_count

// Bars count from 1, as they're shown.
pub type Bar = Int where 1 <= it <= bar_count
pub type Cups = Int where it >= 0

// Some water for each column.
pub type Row = [Cups; column_count]
pub const dry_row: Row = [0; column_count]

pub table Phase | label: Str    | first_bar: Bar | bars: Int {
  early         | "Early rain"  | 1              | 4
  darkening     | "Sky darkens" | 5              | 8
  thunder       | "Thunder"     | 13             | 4
  downpour      | "Downpour"    | 17             | 8
  easing        | "Easing"      | 25             | 8
}

pub table Easing | label: Str {
  slowly         | "Slowly"
  squalls        | "In squalls"
  seaward        | "Back out to sea"
  drips          | "Drip by drip"
}

// The downpour opens by falling on the whole hill at once.
pub const cloudburst_step = Phase.downpour.first_step()

// The last bar is dry, and the traders tip out their tarps.
pub const clearing_step = step_count - steps_per_bar

pub const early_cups = 1

// This is enough to fill even the widest tarp in one pass.
const downpour_cups = max_width

// `rain` is what falls on every terrace of each column.
pub data Weather { rain: Row = dry_row, is_clearing: Bool = false }

// Whether this one step's rain would fill a tarp from empty.
pub spec fn Weather.fills(self, tarp: Tarp) -> Bool {
  every column in tarp.left..tarp.left + tarp.width { @rain[column] >= tarp.width }
}

pub fn Phase.first_step(self) -> Step { first_step_of(@first_bar) }
pub fn Phase.last_step(self) -> Step { @first_step() + @bars * steps_per_bar - 1 }

pub fn first_step_of(bar: Bar) -> Step { (bar - 1) * steps_per_bar }

pub fn bar_at(step: Step) -> Bar {
  claim 16 * (result - 1) <= step < 16 * result

  step / steps_per_bar + 1
}

pub fn phase_at(step: Step) -> Phase {
  Phase.all.first_where(phase => step <= phase.last_step()) else panic("the phases fill the storm")
}

// If it thunders on this step, returns how many bars are left before the downpour.
pub fn thunder_at(step: Step) -> Int? {
  claim if result is some(bars) { bars >= 0 and step + bars * steps_per_bar == cloudburst_step }

  is_clap = Phase.thunder.first_step() <= step <= cloudburst_step and step % steps_per_bar == 0
  if is_clap { (cloudburst_step - step) / steps_per_bar } else { none }
}

pub fn weather_at(step: Step, easing: Easing) -> Weather {
  claim if step < steps_per_bar { result.rain[step] == early_cups }

  if step >= clearing_step { return Weather { is_clearing: true } }

  if step == cloudburst_step { return Weather { rain: [downpour_cups; column_count] } }

  column = step % steps_per_bar
  match phase_at(step) {
    :early => band(column, early_cups)
    :darkening => band(column, 2)
    // The rain holds its breath for the last beat before the cloudburst.
    :thunder => band(column, if step < cloudburst_step - steps_per_beat { 3 } else { 0 })
    :downpour => downpour(column)
    :easing => easing.weather(bar_at(step) - Phase.easing.first_bar, column)
  }
}

fn band(column: Column, cups: Cups) -> Weather {
  var weather = Weather {}
  weather.rain[column] = cups
  weather
}

// A lighter band follows three steps behind the heavy one, and echoes the groove.
fn downpour(column: Column) -> Weather {
  var weather = band(column, downpour_cups)
  weather.rain[(column - 3).floor_mod(column_count)] = 1
  weather
}

// `bars_gone` is how many have been played since the downpour.
fn Easing.weather(self, bars_gone: Int, column: Column) -> Weather {
  match self {
    :slowly => band(column, [6, 4, 3, 2, 2, 1, 1][bars_gone])
    :squalls => band(column, [1, 6, 0, 5, 1, 0, 3][bars_gone])
    :seaward => band(column_count - 1 - column, [5, 4, 3, 3, 2, 1, 1][bars_gone])
    :drips => band(column, if column % [1, 2, 2, 3, 4, 6, 8][bars_gone] == 0 { 1 } else { 0 })
  }
}
