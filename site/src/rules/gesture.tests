import ./sketch { sketch, span }

// Presses at the first point, which is a terrace and a column, and drags through the others.
fn after(market: Market, tool: Tool, points: [(Int, Int)]) -> Market {
  var gesture = Gesture(tool, Spot { terrace: points[0].0, column: points[0].1 })
  for point in points { gesture.move_to(point.0, point.1) }
  gesture.applied_to(market)
}

test "a tap sets out a ware, changes another, or takes the same one away" {
  expect after(sketch([".z"]), :stall(:basin), [(0, 0)]) == sketch(["bz"])
  expect after(sketch([".z"]), :stall(:basin), [(0, 1)]) == sketch([".b"])
  expect after(sketch([".z"]), :stall(:zinc), [(0, 1)]) == Market()
}

test "a quick drag from a bare tile fills each bare tile on the way" {
  expect after(sketch(["..z"]), :stall(:rice), [(0, 0), (0, 4)]) == sketch(["rrzrr"])
}

test "a stall that's carried swaps places, or is thrown off the hill" {
  market = sketch(["b", ".z"])
  expect after(market, :stall(:rice), [(0, 0), (1, 1)]) == sketch(["z", ".b"])
  expect after(market, :stall(:rice), [(0, 0), (-1, 0)]) == sketch(["", ".z"])
  expect after(market, :stall(:basin), [(0, 0), (1, 1), (0, 0)]) == market
}

test "a tarp pours from the end that was pulled, and stops at its widest or at the edge" {
  expect after(Market(), :tarp, [(2, 3), (4, 5)]).tarps == [span(2, 3, 5, :right)]
  expect after(Market(), :tarp, [(2, 12), (2, 0)]).tarps == [span(2, 5, 12, :left)]
  expect after(Market(), :tarp, [(2, 13), (2, 40)]).tarps == [span(2, 13, 15, :right)]
}

test "a tarp is turned by a tap, moved by a drag, and thrown off the hill" {
  market = sketch([], [span(1, 4, 6, :right)])
  expect after(market, :tarp, [(1, 5)]).tarps == [span(1, 4, 6, :left)]
  expect after(market, :tarp, [(1, 5), (3, 9)]).tarps == [span(3, 8, 10, :right)]
  expect after(market, :tarp, [(1, 6), (1, 0)]).tarps == [span(1, 0, 2, :right)]
  expect after(market, :tarp, [(1, 5), (6, 5)]).tarps.is_empty()
}

test "a tarp that's carried over another and back disturbs nothing" {
  market = sketch([], [span(1, 0, 1, :right), span(1, 4, 6, :right)])
  expect after(market, :tarp, [(1, 0), (1, 5), (1, 0)]) == market
}

test "the broom takes a tarp and leaves the stalls that were under it" {
  market = sketch(["bbbb"], [span(0, 1, 2, :left)])
  expect after(market, :broom, [(0, 0), (0, 3)]) == sketch([".bb."])
}

test "wares never disturb tarps, nor tarps wares" (
  tarps: List<Tarp>,
  start: Spot,
  path: List<(i8, i8)>,
) {
  market = sketch(["bizr", "..cj..b", "", "zzzzzzzzzzzzzzzz"], tarps)
  var points: List<(Int, Int)> = [(start.terrace, start.column)]
  for point in path { points.push((point.0, point.1)) }
  expect after(market, :tarp, points).stalls == market.stalls
  expect after(market, :stall(:basin), points).tarps == market.tarps
}
