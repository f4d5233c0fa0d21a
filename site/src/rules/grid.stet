// The hillside is a grid. A column is one step of a bar, and terrace 0 is the top of the hill.

pub const column_count = 16
pub const terrace_count = 6
pub const spot_count = column_count * terrace_count

pub type Column = Int where 0 <= it < column_count
pub type Terrace = Int where 0 <= it < terrace_count

pub data Spot { terrace: Terrace, column: Column }

// Every spot, from the top left to the bottom right.
pub const spots: List<Spot> = List.filled_by(spot_count, index => {
  Spot { terrace: index / column_count, column: index % column_count }
})

// Returns none for a place that's off the hill.
pub fn Spot.at(terrace: Int, column: Int) -> Spot? {
  Spot { terrace: try Terrace.of(terrace), column: try Column.of(column) }
}

pub fn Spot.nearest(terrace: Int, column: Int) -> Spot {
  Spot { terrace: terrace.clamp(0, terrace_count - 1), column: column.clamp(0, column_count - 1) }
}

pub fn Spot.index(self) -> Int { @terrace * column_count + @column }
