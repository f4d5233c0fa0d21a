// Where things are in the picture. The market is drawn as a level grid, and then sheared so that it
// climbs to the right. A shear leaves upright lines upright, so water still falls straight down.
import ../rules/grid { Spot, column_count, terrace_count }

pub const scene_width = 1120.0
pub const scene_height = 700.0
pub const view_box = "0 0 {scene_width} {scene_height}"

pub const tile_width = 62.0
pub const tile_height = 72.0
pub const market_width = tile_width * F64(column_count)
pub const market_height = tile_height * F64(terrace_count)

// The ledge that stalls stand on is this far below the top of a tile.
pub const ledge_y = 64.0

pub const market_left = 104.0
const market_top = 226.0
const slope = 0.065
pub const onto_hill = "matrix(1 {-slope} 0 1 {market_left} {market_top})"

pub fn left_of(column: Int) -> F64 { F64(column) * tile_width }
pub fn middle_of(column: Int) -> F64 { left_of(column) + tile_width / 2.0 }
pub fn top_of(terrace: Int) -> F64 { F64(terrace) * tile_height }

// The terrace and the column at a point of the picture. They go on counting beyond the hill.
pub fn cell_under(x: F64, y: F64) -> (Int, Int) {
  across = x - market_left
  down = y - market_top + across * slope
  ((down / tile_height).floor().to_int_clamped(), (across / tile_width).floor().to_int_clamped())
}

expect cell_under(105.0, 227.0) == (0, 0)
expect cell_under(1095.0, 163.0) == (0, 15)
expect cell_under(1095.0, 593.0) == (5, 15)
expect cell_under(1095.0, 595.0) == (6, 15)
expect cell_under(103.0, 225.0) == (-1, -1)
