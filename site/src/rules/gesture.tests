import random

import ./performance { perform }
import ./score { notes }
import ./sketch { sketch, span }
import ./tarp { Side }

// Presses at the first point, which is a terrace and a column, and drags through the others.
fn after(market: Market, tool: Tool, points: [(Int, Int)], scope: Scope = Scope {}) -> Market {
  places = points.map(point => Place { down: 100 * point.0 + 50, across: 100 * point.1 + 50 })
  after_moving(market, tool, places, scope: scope)
}

fn after_moving(market: Market, tool: Tool, places: [Place], scope: Scope = Scope {}) -> Market {
  var gesture = Gesture(tool, places[0], scope: scope)
  for place in places { gesture.move_to(place) }
  gesture.applied_to(market)
}

test "a tap sets out a ware, changes another, or takes the same one away" {
  expect after(sketch([".z"]), :stall(:basin), [(0, 0)]) == sketch(["bz"])
  expect after(sketch([".z"]), :stall(:basin), [(0, 1)]) == sketch([".b"])
  expect after(sketch([".z"]), :stall(:zinc), [(0, 1)]) == Market()
}

test "a quick drag from a bare tile fills each bare tile on the way" {
  expect after(sketch(["..z"]), :stall(:rice), [(0, 0), (0, 4)]) == sketch(["rrzrr"])
}

test "a quick drag on a slant keeps to its line" {
  expect after(Market(), :stall(:rice), [(0, 0), (2, 12)])
    == sketch(["rrrr", "...rrrrrrr", ".........rrrr"])
}

test "a stroke reaches half a tile off each side of the hill, and no further" {
  (off, stalls) = each((50, 40), (51, 1))
  (top, left, foot, right) = (-off, -off, 600 + off, 1600 + off)
  lap = [(50, 50), (top, 50), (top, right), (foot, right), (foot, left), (top, left)]
  market =
    after_moving(Market(), :stall(:rice), lap.map(((down, across)) => Place { down, across }))
  expect market.stalls.count(stall => stall is not none) == stalls
}

test "a stall or a tarp that's carried through the sky and back isn't taken to be tapped" {
  market = sketch(["b"], [span(0, 0, 1, :right)])
  tool = each(Tool.stall(:basin), Tool.tarp)
  expect after(market, tool, [(0, 0), (-3, 0), (-3, 9), (-3, 0), (0, 0)]) == market
}

test "a stall that's carried swaps places, or is thrown off the hill" {
  market = sketch(["b", ".z"])
  expect after(market, :stall(:rice), [(0, 0), (1, 1)]) == sketch(["z", ".b"])
  expect after(market, :stall(:rice), [(0, 0), (-1, 0)]) == sketch(["", ".z"])
  expect after(market, :stall(:basin), [(0, 0), (1, 1), (0, 0)]) == market
}

test "a tarp pours from the end that was pulled, and stops at its widest or at the edge" {
  expect after(Market(), :tarp, [(2, 3), (4, 5)]).in_bar(1).tarps == [span(2, 3, 5, :right)]
  expect after(Market(), :tarp, [(2, 12), (2, 0)]).in_bar(1).tarps == [span(2, 5, 12, :left)]
  expect after(Market(), :tarp, [(2, 13), (2, 40)]).in_bar(1).tarps == [span(2, 13, 15, :right)]
}

test "a tarp is turned by a tap, moved by a drag, and thrown off the hill" {
  market = sketch([], [span(1, 4, 6, :right)])
  expect after(market, :tarp, [(1, 5)]).in_bar(1).tarps == [span(1, 4, 6, :left)]
  expect after(market, :tarp, [(1, 5), (3, 9)]).in_bar(1).tarps == [span(3, 8, 10, :right)]
  expect after(market, :tarp, [(1, 6), (1, 0)]).in_bar(1).tarps == [span(1, 0, 2, :right)]
  expect after(market, :tarp, [(1, 5), (6, 5)]).tarps.is_empty()
}

test "a tarp that's carried over another and back disturbs nothing" {
  market = sketch([], [span(1, 0, 1, :right), span(1, 4, 6, :right)])
  expect after(market, :tarp, [(1, 0), (1, 5), (1, 0)]) == market
}

test "the broom takes a tarp and leaves the stalls that were under it" {
  market = sketch(["bbbb"], [span(0, 1, 2, :left)])
  expect after(market, :broom, [(0, 0), (0, 3)]) == sketch([".bb."])
}

test "wares never disturb tarps, nor tarps wares" (
  tarps: List<Tarp>,
  start: Spot,
  path: List<(i8, i8)>,
) {
  market = sketch(["bizr", "..cj..b", "", "zzzzzzzzzzzzzzzz"], tarps)
  var points: List<(Int, Int)> = [(start.terrace, start.column)]
  for point in path { points.push((point.0, point.1)) }
  expect after(market, :tarp, points).stalls == market.stalls
  expect after(market, :stall(:basin), points).tarps == market.tarps
}

// The ware, terrace and column of the stall that's heard after a drag through these points.
fn stall_heard(market: Market, tool: Tool, points: [(Int, Int)]) -> (Ware, Int, Int)? {
  places = points.map(point => Place { down: 100 * point.0 + 50, across: 100 * point.1 + 50 })
  var gesture = Gesture(tool, places[0])
  for place in places { gesture.move_to(place) }
  stall = try gesture.stall_set_out(market)
  (stall.ware, Int(stall.spot.terrace), Int(stall.spot.column))
}

test "the stall that's heard is the new one, the first of a row, or the one that's carried" {
  market = sketch(["b", ".z"])
  expect stall_heard(market, :stall(:rice), [(2, 3)]) == (Ware.rice, 2, 3)
  expect stall_heard(market, :stall(:rice), [(1, 1)]) == (Ware.rice, 1, 1)
  expect stall_heard(market, :stall(:rice), [(3, 9), (0, 0), (-3, 0)]) == (Ware.rice, 3, 9)
  expect stall_heard(market, :stall(:rice), [(0, 0), (4, 4)]) == (Ware.basin, 4, 4)
  expect stall_heard(market, :stall(:rice), [(0, 0), (1, 1)]) == (Ware.basin, 1, 1)
}

test "no stall is heard for one that's removed, a drag that changes nothing, or another tool" {
  market = sketch(["b.bz"])
  expect stall_heard(market, :stall(:basin), [(0, 0)]) is none
  expect stall_heard(market, :stall(:rice), [(0, 0), (-1, each(0, 1, 3))]) is none
  expect stall_heard(market, :stall(:rice), [(0, 0), (0, 3), (0, 0)]) is none
  expect stall_heard(market, :stall(:rice), [(0, 0), (0, 2)]) is none
  for tool in [Tool.tarp, Tool.broom, Tool.pick] {
    expect stall_heard(market, tool, [(0, 0), (0, 3)]) is none
      and stall_heard(market, tool, [(0, 1)]) is none
  }
}

const wide = span(0, 0, 7, :right)
const in_3_to_9 = sketch(["b"], timed: [TimedTarp { tarp: wide, first: 3, last: 9 }])

fn bars_of(market: Market) -> List<(Tarp, Int, Int)> {
  market.tarps.map(it => (it.tarp, Int(it.first), Int(it.last)))
}

test "with the switch off, a tarp keeps its bars or goes altogether" {
  scope = Scope { bar: 5 }
  expect bars_of(after(Market(), :tarp, [(0, 0), (0, 7)], scope: scope)) == [(wide, 1, 32)]
  expect bars_of(after(in_3_to_9, :tarp, [(0, 0)], scope: scope)) == [(wide.turned(), 3, 9)]
  expect bars_of(after(in_3_to_9, :tarp, [(0, 0), (1, 1)], scope: scope))
    == [(span(1, 1, 8, :right), 3, 9)]
  expect after(in_3_to_9, :tarp, [(0, 0), (-1, 0)], scope: scope) == sketch(["b"])
  expect after(in_3_to_9, :broom, [(0, 0)], scope: scope) == sketch(["b"])
}

test "with the switch on, a tarp ends with the bar before, and a changed one takes over" {
  scope = Scope { bar: 5, is_from_bar: true }
  expect bars_of(after(Market(), :tarp, [(0, 0), (0, 7)], scope: scope)) == [(wide, 5, 32)]
  expect bars_of(after(in_3_to_9, :tarp, [(0, 0)], scope: scope))
    == [(wide, 3, 4), (wide.turned(), 5, 9)]
  expect bars_of(after(in_3_to_9, :tarp, [(0, 0), (1, 1)], scope: scope))
    == [(wide, 3, 4), (span(1, 1, 8, :right), 5, 9)]
  expect bars_of(after(in_3_to_9, :tarp, [(0, 0), (-1, 0)], scope: scope)) == [(wide, 3, 4)]
  expect bars_of(after(in_3_to_9, :broom, [(0, 0)], scope: scope)) == [(wide, 3, 4)]
  expect after(in_3_to_9, :broom, [(0, 0)], scope: Scope { ..scope, bar: 3 }) == sketch(["b"])
}

test "a tarp that's carried away and back isn't split" {
  scope = Scope { bar: 5, is_from_bar: true }
  expect after(in_3_to_9, :tarp, [(0, 0), (2, 2), (0, 0)], scope: scope) == in_3_to_9
}

test "a tarp that's moved onto its twin ends that one too" {
  twin = span(1, 0, 7, :right)
  scope = Scope { bar: 5, is_from_bar: true }
  expect bars_of(after(sketch([], [wide, twin]), :tarp, [(0, 0), (1, 0)], scope: scope))
    == [(wide, 1, 4), (twin, 1, 4), (twin, 5, 32)]
}

test "a tarp that isn't up is left alone, and shelters nothing from the broom" {
  scope = Scope { bar: 10, is_from_bar: each(false, true) }
  expect after(in_3_to_9, :broom, [(0, 0)], scope: scope) == sketch([], timed: in_3_to_9.tarps)
  expect bars_of(after(in_3_to_9, :tarp, [(0, 0)], scope: scope))
    == [(wide, 3, 9), (span(0, 0, 0, :right), 10, 32)]
}

// A slow, plain model of the tools, written from README.md. Each tarp lists all of its bars.
data Model { tarps: List<(Tarp, List<Int>)> = [], bar: Int = 1, is_on: Bool = false }

fn tiles_of(tarp: Tarp) -> List<(Int, Int)> {
  List.filled_by(tarp.width, index => (Int(tarp.terrace), tarp.left + index))
}

fn Model.sweep(edit self, tile: (Int, Int)) {
  (bar, is_on) = (@bar, @is_on)
  for edit it in @tarps {
    if tiles_of(it.0).has(tile) and it.1.has(bar) { it.1.retain(kept => is_on and kept < bar) }
  }

  @tarps.retain(it => not it.1.is_empty())
}

fn Model.put_up(edit self, tarp: Tarp, bars: [Int]) {
  for tile in tiles_of(tarp) { @sweep(tile) }
  taken =
    @tarps.filter(it => tiles_of(it.0).any(tile => tiles_of(tarp).has(tile))).flat_map(it => it.1)
  kept = bars.filter(bar => {
    is_cut_off = taken.any(it => min(bar, @bar) <= it <= max(bar, @bar))
    not is_cut_off and (bar >= @bar or not @is_on)
  })

  @tarps.push((tarp, kept))
}

fn Model.drag(edit self, from: (Int, Int), to: (Int, Int)) {
  (tarp, bars) = copy @tarps.first_where(it => tiles_of(it.0).has(from) and it.1.has(@bar)) else {
    side = if to.1 < from.1 { Side.left } else { Side.right }
    stretched = span(from.0, min(from.1, to.1), max(from.1, to.1), side)
    return @put_up(stretched, List.filled_by(32, index => index + 1))
  }

  if to == from { return @put_up(tarp.turned(), bars) }
  if to.0 < 0 { return @sweep(from) }
  moved = Tarp {
    ..tarp,
    terrace: to.0,
    left: (tarp.left + to.1 - from.1).clamp(0, 16 - tarp.width),
  }

  if moved == tarp { return }
  @sweep(from)
  @put_up(moved, bars)
}

// A press and a release in one corner of the hill, so that tarps are often in each other's way.
fn random_drag(edit rng: random.Rng) -> List<(Int, Int)> {
  from = (rng.below(2), rng.below(8))
  [from, if rng.below(4) == 0 { from } else { (rng.below(3) - 1, rng.below(8)) }]
}

test "the tools leave the model's tarps, in any bar and with the switch either way" (seed: u16) {
  var rng = random.new(seed), market = Market(), model = Model {}
  for _ in 0..60 {
    scope = Scope { bar: 1 + rng.below(32), is_from_bar: rng.below(3) > 0 }
    model = Model { ..model, bar: scope.bar, is_on: scope.is_from_bar }
    points = random_drag(edit rng)
    if rng.below(5) == 0 {
      market = after(market, :broom, points[..1], scope: scope)
      model.sweep(points[0])
    } else {
      market = after(market, :tarp, points, scope: scope)
      model.drag(points[0], points[1])
    }

    expect market.tarps.map(
      it => (it.tarp, List.filled_by(it.last - it.first + 1, n => it.first + n))
    ) == model.tarps
  }
}

test "with the switch on, no note before the present bar is changed" {
  set_time_limit(120s)
  var rng = random.new(each(0..3)), market = sketch(["bizrcjbi", "", "cjcjcjcj"])
  for _ in 0..20 {
    scope = Scope { bar: 1 + rng.below(32), is_from_bar: true }
    changed = after(market, :tarp, random_drag(edit rng), scope: scope)
    heard = [market, changed].map(it => {
      perform(it, :slowly)[..16 * (scope.bar - 1)].map(beat => notes(beat, :hymn))
    })

    expect heard[0] == heard[1]
    market = changed
  }
}
