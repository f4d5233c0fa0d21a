// Where things are in the picture. The market is drawn as a level grid, and then sheared so that it
// climbs to the right. A shear leaves upright lines upright, so water still falls straight down.
import ../rules/grid { Spot, column_count, terrace_count }
import ../rules/place { Place, tile }

pub const scene_width = 1120.0
pub const scene_height = 700.0
pub const view_box = "0 0 {scene_width} {scene_height}"

pub const tile_width = 62.0
pub const tile_height = 72.0
pub const market_width = tile_width * F64(column_count)
pub const market_height = tile_height * F64(terrace_count)

// The ledge that stalls stand on is this far below the top of a tile.
pub const ledge_y = 64.0

pub const market_left = 104.0
const market_top = 226.0
const slope = 0.065
pub const onto_hill = "matrix(1 {-slope} 0 1 {market_left} {market_top})"

pub fn left_of(column: Int) -> F64 { F64(column) * tile_width }
pub fn middle_of(column: Int) -> F64 { left_of(column) + tile_width / 2.0 }
pub fn top_of(terrace: Int) -> F64 { F64(terrace) * tile_height }

// The place at a point of the picture.
pub fn place_under(x: F64, y: F64) -> Place {
  across = x - market_left
  down = y - market_top + across * slope
  Place {
    down: (down / tile_height * F64(tile)).floor().to_int_clamped(),
    across: (across / tile_width * F64(tile)).floor().to_int_clamped(),
  }
}

expect place_under(105.0, 227.0).spot() == Spot { terrace: 0, column: 0 }
expect place_under(1095.0, 163.0).spot() == Spot { terrace: 0, column: 15 }
expect place_under(1095.0, 593.0).spot() == Spot { terrace: 5, column: 15 }
expect place_under(1095.0, 595.0) == Place { down: 601, across: 1598 }
expect place_under(103.0, 225.0) == Place { down: -2, across: -2 }
