import ./sketch { sketch, span }

// Presses at the first point, which is a terrace and a column, and drags through the others.
fn after(market: Market, tool: Tool, points: [(Int, Int)]) -> Market {
  places = points.map(point => Place { down: 100 * point.0 + 50, across: 100 * point.1 + 50 })
  after_moving(market, tool, places)
}

fn after_moving(market: Market, tool: Tool, places: [Place]) -> Market {
  var gesture = Gesture(tool, places[0])
  for place in places { gesture.move_to(place) }
  gesture.applied_to(market)
}

test "a tap sets out a ware, changes another, or takes the same one away" {
  expect after(sketch([".z"]), :stall(:basin), [(0, 0)]) == sketch(["bz"])
  expect after(sketch([".z"]), :stall(:basin), [(0, 1)]) == sketch([".b"])
  expect after(sketch([".z"]), :stall(:zinc), [(0, 1)]) == Market()
}

test "a quick drag from a bare tile fills each bare tile on the way" {
  expect after(sketch(["..z"]), :stall(:rice), [(0, 0), (0, 4)]) == sketch(["rrzrr"])
}

test "a quick drag on a slant keeps to its line" {
  expect after(Market(), :stall(:rice), [(0, 0), (2, 12)])
    == sketch(["rrrr", "...rrrrrrr", ".........rrrr"])
}

test "a stroke reaches half a tile off each side of the hill, and no further" {
  (off, stalls) = each((50, 40), (51, 1))
  (top, left, foot, right) = (-off, -off, 600 + off, 1600 + off)
  lap = [(50, 50), (top, 50), (top, right), (foot, right), (foot, left), (top, left)]
  market =
    after_moving(Market(), :stall(:rice), lap.map(((down, across)) => Place { down, across }))
  expect market.stalls.count(stall => stall is not none) == stalls
}

test "a stall or a tarp that's carried through the sky and back isn't taken to be tapped" {
  market = sketch(["b"], [span(0, 0, 1, :right)])
  tool = each(Tool.stall(:basin), Tool.tarp)
  expect after(market, tool, [(0, 0), (-3, 0), (-3, 9), (-3, 0), (0, 0)]) == market
}

test "a stall that's carried swaps places, or is thrown off the hill" {
  market = sketch(["b", ".z"])
  expect after(market, :stall(:rice), [(0, 0), (1, 1)]) == sketch(["z", ".b"])
  expect after(market, :stall(:rice), [(0, 0), (-1, 0)]) == sketch(["", ".z"])
  expect after(market, :stall(:basin), [(0, 0), (1, 1), (0, 0)]) == market
}

test "a tarp pours from the end that was pulled, and stops at its widest or at the edge" {
  expect after(Market(), :tarp, [(2, 3), (4, 5)]).in_bar(1).tarps == [span(2, 3, 5, :right)]
  expect after(Market(), :tarp, [(2, 12), (2, 0)]).in_bar(1).tarps == [span(2, 5, 12, :left)]
  expect after(Market(), :tarp, [(2, 13), (2, 40)]).in_bar(1).tarps == [span(2, 13, 15, :right)]
}

test "a tarp is turned by a tap, moved by a drag, and thrown off the hill" {
  market = sketch([], [span(1, 4, 6, :right)])
  expect after(market, :tarp, [(1, 5)]).in_bar(1).tarps == [span(1, 4, 6, :left)]
  expect after(market, :tarp, [(1, 5), (3, 9)]).in_bar(1).tarps == [span(3, 8, 10, :right)]
  expect after(market, :tarp, [(1, 6), (1, 0)]).in_bar(1).tarps == [span(1, 0, 2, :right)]
  expect after(market, :tarp, [(1, 5), (6, 5)]).tarps.is_empty()
}

test "a tarp that's carried over another and back disturbs nothing" {
  market = sketch([], [span(1, 0, 1, :right), span(1, 4, 6, :right)])
  expect after(market, :tarp, [(1, 0), (1, 5), (1, 0)]) == market
}

test "the broom takes a tarp and leaves the stalls that were under it" {
  market = sketch(["bbbb"], [span(0, 1, 2, :left)])
  expect after(market, :broom, [(0, 0), (0, 3)]) == sketch([".bb."])
}

test "wares never disturb tarps, nor tarps wares" (
  tarps: List<Tarp>,
  start: Spot,
  path: List<(i8, i8)>,
) {
  market = sketch(["bizr", "..cj..b", "", "zzzzzzzzzzzzzzzz"], tarps)
  var points: List<(Int, Int)> = [(start.terrace, start.column)]
  for point in path { points.push((point.0, point.1)) }
  expect after(market, :tarp, points).stalls == market.stalls
  expect after(market, :stall(:basin), points).tarps == market.tarps
}
