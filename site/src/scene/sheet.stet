// The shape of a tarp, measured from the top left corner of its first tile.
import ../rules/tarp { Tarp }
import ./layout { tile_width }

pub data Point { x: F64, y: F64 }

// A sheet hangs in a parabola, whose middle is `sag` below the line between its ends.
pub data Sheet { high_end: Point, lip: Point, sag: F64, fullness: F64 }

// `tilt` is 0 for a tarp at rest, and 1 for one that's pouring.
pub fn Sheet.new(tarp: Tarp, cups: F64, tilt: F64 = 0.0) -> Sheet {
  fullness = min(cups / F64(tarp.capacity()), 1.0)
  (left, right) = (5.0, F64(tarp.width) * tile_width - 5.0)
  (high_x, lip_x) = if tarp.lip is :right { (left, right) } else { (right, left) }
  Sheet {
    high_end: Point { x: high_x, y: 7.0 },
    lip: Point { x: lip_x, y: 12.0 + 20.0 * tilt },
    sag: (3.0 + fullness.sqrt() * (16.0 + 2.0 * F64(tarp.width))) * (1.0 - 0.4 * tilt),
    fullness,
  }
}

// `along` runs from 0 at the high end to 1 at the lip.
pub fn Sheet.point(self, along: F64) -> Point {
  Point {
    x: @high_end.x + (@lip.x - @high_end.x) * along,
    y: @high_end.y + (@lip.y - @high_end.y) * along + 4.0 * @sag * along * (1.0 - along),
  }
}

pub fn Sheet.cloth_path(self) -> Text { @middle_path(1.0) }
pub fn Sheet.water_path(self) -> Text { @middle_path(@fullness.pow(0.15)) + "Z" }

// The curve of the middle of the sheet, where `share` is how much of its length to take.
fn Sheet.middle_path(self, share: F64) -> Text {
  (from, to) = (@point(0.5 - share / 2.0), @point(0.5 + share / 2.0))
  bottom = @point(0.5)
  control = Point { x: bottom.x, y: 2.0 * bottom.y - (from.y + to.y) / 2.0 }
  "M{from.text()}Q{control.text()} {to.text()}"
}

pub fn Point.text(self) -> Text { "{@x.to_fixed(1)} {@y.to_fixed(1)}" }

test "a sheet sags as it fills, and its lip is the lower end" (tarp: Tarp) {
  (empty, full) = (Sheet(tarp, 0.0), Sheet(tarp, F64(tarp.capacity())))
  expect full.point(0.5).y > empty.point(0.5).y + 10.0
  expect empty.lip.y > empty.high_end.y
  expect (empty.lip.x > empty.high_end.x) == (tarp.lip is :right)
}
