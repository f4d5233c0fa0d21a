// What a press, a drag and a release do to a market. A gesture changes nothing by itself, so one
// that's interrupted can simply be dropped.
import ./grid { Spot, column_count }
import ./market { Market, Stall, Ware }
import ./performance { markets_play_alike_until_they_differ, perform }
import ./piece { Piece }
import ./place { Place }
import ./scope { Scope }
import ./storm { Step }
import ./tarp { Tarp, max_width }
import ./timed_tarp { TimedTarp }

pub type Tool = stall(Ware) | tarp | broom | pick

// `trail` has every spot that the pointer has passed over or close by. `has_moved` is whether it
// has ever been nearer to another spot than to `start`.
pub type Gesture {
  tool: Tool,
  scope: Scope,
  start: Spot,
  pointer: Place,
  trail: Set<Spot>,
  has_moved: Bool = false,
}
  claim @trail.has(@start) and (@has_moved or @pointer.nearest_spot() == @start)

pub fn Gesture.new(tool: Tool, pointer: Place, scope: Scope = Scope {}) -> Gesture {
  claim result.pointer == pointer and result.scope == scope
  claim if pointer.spot() is some(pressed) {
    result.start == pressed and every spot in result.trail { spot == pressed }
  }

  start = pointer.nearest_spot()
  Gesture { tool, scope, start, pointer, trail: Set.of([start]) }
}

pub fn Gesture.move_to(edit self, place: Place) {
  // A drag belongs to the bar in which it was pressed.
  claim @pointer == place and @scope == old @scope
  claim every spot in @trail {
    (old @trail).has(spot) or (old @pointer).passes_close_by(spot, place)
  }

  for spot in @pointer.spots_on_the_way(place) { @trail.add(spot) }
  @pointer = place
  if place.nearest_spot() != @start { @has_moved = true }
}

// The market as it would be if the gesture ended now.
pub fn Gesture.applied_to(self, before: Market) -> Market {
  // A stroke of the broom or of a ware changes nothing away from its trail.
  spec is_stroke = @tool is :broom or (@tool is :stall(_) and before.ware_at(@start) is none)
  claim every spot: Spot {
    if is_stroke and not @trail.has(spot) { result.ware_at(spot) == before.ware_at(spot) }
  }

  claim every timed in before.tarps {
    if is_stroke {
      result.tarps.has(timed) or any spot in @trail { timed.tarp.covers(spot) }
    }
  }

  // The broom sets nothing out, and a row starts on the tile that was pressed.
  claim every spot: Spot {
    if @tool is :broom {
      result.ware_at(spot) is none or result.ware_at(spot) == before.ware_at(spot)
    }
  }

  claim if is_stroke and @tool is :stall(ware) { result.ware_at(@start) == ware }

  claim if @tool is :tarp { result.stalls == before.stalls }
  claim if @tool is :pick { result == before }

  // No tool touches a tarp that isn't up.
  claim every timed in before.tarps { timed.is_up(@scope.bar) or result.tarps.has(timed) }
  claim if @scope.is_from_bar { result.agrees_before(@scope.bar, before) }

  var market = before
  match @tool {
    :stall(ware) => @arrange(edit market, ware)
    :tarp => @rig(edit market)
    :broom => @sweep(edit market)
    :pick => {}
  }

  market
}

// The stall that would be heard if the gesture ended now: the first that it set out, or the one
// that it carried.
pub fn Gesture.stall_set_out(self, before: Market) -> Stall? {
  // It's a stall that's new to its tile, and there's one whenever any tile has a new stall.
  spec after = @applied_to(before)
  claim match result {
    some(stall) =>
      after.ware_at(stall.spot) == stall.ware and before.ware_at(stall.spot) != stall.ware
    none => every spot: Spot {
      after.ware_at(spot) is none or after.ware_at(spot) == before.ware_at(spot)
    }
  }

  claim if result is some(stall) {
    match before.ware_at(@start) {
      some(carried) if @has_moved => stall == Stall { spot: @pointer.nearest_spot(), ware: carried }
      else => stall.spot == @start and @tool == :stall(stall.ware)
    }
  }

  spot = if before.ware_at(@start) is none { @start } else { @end() }
  ware = try @applied_to(before).ware_at(spot)
  if before.ware_at(spot) == ware { none } else { Stall { spot, ware } }
}

// A step's notes are made from its beat and the tuning alone. `changed` has the gesture's tarps,
// and the stalls as they were, since those stand throughout.
pub proof fn from_this_bar_changes_no_earlier_note(
  gesture: Gesture,
  piece: Piece,
  changed: Market,
  step: Step,
) {
  require gesture.scope.is_from_bar and step < 16 * (gesture.scope.bar - 1)
  require changed.tarps == gesture.applied_to(piece.market).tarps
  require changed.stalls == piece.market.stalls
  claim perform(changed, piece.easing)[step] == perform(piece.market, piece.easing)[step]

  markets_play_alike_until_they_differ(changed, piece.market, gesture.scope.bar, piece.easing, step)
}

fn Gesture.end(self) -> Spot { @pointer.nearest_spot() }
fn Gesture.is_off_hill(self) -> Bool { @pointer.spot() is none }
fn Gesture.is_tap(self) -> Bool { not @has_moved and not @is_off_hill() }

fn Gesture.arrange(self, edit market: Market, ware: Ware) {
  match market.ware_at(@start) {
    none => for spot in @trail {
      invariant market.ware_at(@start) == ware
        or (_rest.has(@start) and market.ware_at(@start) is none)

      if market.ware_at(spot) is none { market.set_stall(spot, ware) }
    }
    some(standing) if @is_tap() =>
      market.set_stall(@start, if standing == ware { none } else { ware })
    some(carried) if not @is_off_hill() => {
      market.set_stall(@start, market.ware_at(@end()))
      market.set_stall(@end(), carried)
    }
    some(_) => market.set_stall(@start, none)
  }
}

fn Gesture.rig(self, edit market: Market) {
  match market.tarp_over(@start, @scope.bar) {
    none => market.stretch(TimedTarp { tarp: @new_tarp() }, @scope)
    some(held) if @is_tap() =>
      market.stretch(TimedTarp { ..held, tarp: held.tarp.turned() }, @scope)
    some(held) if @is_off_hill() => market.take_down(held.tarp, @scope)
    some(held) => {
      tarp = held.tarp
      left = (tarp.left + @end().column - @start.column).clamp(0, column_count - tarp.width)
      moved = Tarp { ..tarp, terrace: @end().terrace, left }
      if moved == tarp { return }
      market.take_down(tarp, @scope)
      market.stretch(TimedTarp { ..held, tarp: moved }, @scope)
    }
  }
}

// The end that's pulled becomes the lip.
fn Gesture.new_tarp(self) -> Tarp {
  width = min((@end().column - @start.column).abs() + 1, max_width)
  if @end().column >= @start.column {
    Tarp { terrace: @start.terrace, left: @start.column, width, lip: :right }
  } else {
    Tarp { terrace: @start.terrace, left: @start.column - width + 1, width, lip: :left }
  }
}

// A tarp shelters its stalls from the stroke that takes it down.
fn Gesture.sweep(self, edit market: Market) {
  for spot in @trail {
    if market.tarp_over(spot, @scope.bar) is none { market.set_stall(spot, none) }
  }

  for spot in @trail {
    if market.tarp_over(spot, @scope.bar) is some(held) { market.take_down(held.tarp, @scope) }
  }
}
