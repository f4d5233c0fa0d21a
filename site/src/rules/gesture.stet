// What a press, a drag and a release do to a market. A gesture changes nothing by itself, so one
// that's interrupted can simply be dropped.
import ./grid { Spot, column_count, terrace_count }
import ./market { Market, Ware }
import ./tarp { Tarp, max_width }

pub type Tool = stall(Ware) | tarp | broom

// `end` is the nearest spot to the pointer, and `trail` has every spot that it has crossed.
pub type Gesture { tool: Tool, start: Spot, end: Spot, trail: Set<Spot>, is_off_hill: Bool = false }

pub fn Gesture.new(tool: Tool, start: Spot) -> Gesture {
  Gesture { tool, start, end: start, trail: Set.of([start]) }
}

pub fn Gesture.move_to(edit self, terrace: Int, column: Int) {
  @is_off_hill = Spot.at(terrace, column) is none
  target = Spot.nearest(terrace, column)

  // A quick pointer jumps over tiles, so walk through those between.
  while @end != target {
    @end = @end.moved(
      (target.terrace - @end.terrace).clamp(-1, 1),
      (target.column - @end.column).clamp(-1, 1),
    )
    @trail.add(@end)
  }
}

// The market as it would be if the gesture ended now.
pub fn Gesture.applied_to(self, before: Market) -> Market {
  var market = before
  match @tool {
    :stall(ware) => @arrange(edit market, ware)
    :tarp => @rig(edit market)
    :broom => @sweep(edit market)
  }

  market
}

fn Gesture.is_tap(self) -> Bool { @trail.size == 1 and not @is_off_hill }

fn Gesture.arrange(self, edit market: Market, ware: Ware) {
  match market.ware_at(@start) {
    none => for spot in @trail {
      if market.ware_at(spot) is none { market.set_stall(spot, ware) }
    }
    some(standing) if @is_tap() =>
      market.set_stall(@start, if standing == ware { none } else { ware })
    some(carried) if not @is_off_hill => {
      market.set_stall(@start, market.ware_at(@end))
      market.set_stall(@end, carried)
    }
    some(_) => market.set_stall(@start, none)
  }
}

fn Gesture.rig(self, edit market: Market) {
  match market.tarp_over(@start) {
    none => market.stretch(@new_tarp())
    some(tarp) if @is_tap() => market.stretch(tarp.turned())
    some(tarp) if @is_off_hill => market.take_down(tarp)
    some(tarp) => {
      left = (tarp.left + @end.column - @start.column).clamp(0, column_count - tarp.width)
      moved = Tarp { ..tarp, terrace: @end.terrace, left }
      if moved != tarp { market.take_down(tarp) }
      market.stretch(moved)
    }
  }
}

// The end that's pulled becomes the lip.
fn Gesture.new_tarp(self) -> Tarp {
  width = min((@end.column - @start.column).abs() + 1, max_width)
  if @end.column >= @start.column {
    Tarp { terrace: @start.terrace, left: @start.column, width, lip: :right }
  } else {
    Tarp { terrace: @start.terrace, left: @start.column - width + 1, width, lip: :left }
  }
}

// A tarp shelters its stalls from the stroke that takes it down.
fn Gesture.sweep(self, edit market: Market) {
  for spot in @trail {
    if market.tarp_over(spot) is none { market.set_stall(spot, none) }
  }

  for spot in @trail {
    if market.tarp_over(spot) is some(tarp) { market.take_down(tarp) }
  }
}
