import ./grid { spots }
import ./sketch { sketch, span }

test "a sketch puts each ware on its own terrace and column" {
  market = sketch(["b.i", ".zrcj"])
  expect market.stalls[0..3] == [:basin, none, :bottles]
  expect market.stalls[16..21] == [none, :zinc, :rice, :calabash, :jerrycan]
}

test "a tarp covers its own columns, on its own terrace" {
  market = sketch([], [span(2, 3, 5, :left)])
  covered = spots.filter(spot => market.tarp_over(spot, 1) is not none)
  expect covered.map(spot => (spot.terrace, spot.column)) == [(2, 3), (2, 4), (2, 5)]
}

test "a new tarp replaces those in its way, and leaves its neighbors" {
  var market = sketch([], [span(0, 0, 1, :left), span(0, 2, 4, :left), span(1, 2, 4, :left)])
  market.stretch(TimedTarp { tarp: span(0, 2, 2, :right) }, Scope {})
  expect market.in_bar(1).tarps
    == [span(0, 0, 1, :left), span(1, 2, 4, :left), span(0, 2, 2, :right)]
}

test "no spot is ever under two tarps in one bar" (tarps: List<Tarp>, timed: List<TimedTarp>) {
  market = sketch([], tarps + tarps, timed: timed + timed)
  for bar in 1..=32 {
    up = market.tarps.filter(it => it.first <= bar <= it.last)
    for spot in spots { expect up.count(it => it.tarp.covers(spot)) <= 1 }
  }
}
