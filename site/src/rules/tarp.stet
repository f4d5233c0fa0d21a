import ./grid { Column, Spot, Terrace, column_count }

pub const max_width = 8

pub type Width = Int where 1 <= it <= max_width
pub type Side = left | right

// A tarp is stretched along one terrace. Its lip is the lower end, which it pours from.
pub data Tarp { terrace: Terrace, left: Column, width: Width, lip: Side }
  where left + width <= column_count

pub fn Tarp.right(self) -> Column { @left + @width - 1 }

pub fn Tarp.lip_column(self) -> Column {
  if @lip is :left { @left } else { @right() }
}

// A tarp catches one cup a bar for each column in the early rain, so one that's three columns wide
// holds for three bars.
pub fn Tarp.capacity(self) -> Int { @width * @width }

pub fn Tarp.covers(self, spot: Spot) -> Bool {
  spot.terrace == @terrace and @left <= spot.column < @left + @width
}

pub fn Tarp.overlaps(self, other: Tarp) -> Bool {
  @terrace == other.terrace and @left <= other.right() and other.left <= @right()
}

pub fn Tarp.turned(self) -> Tarp {
  Tarp { ..self, lip: if @lip is :left { :right } else { :left } }
}
