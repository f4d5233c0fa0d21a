import ./sketch { sketch, span }
import ./timed_tarp { TimedTarp }

// Each hit in the first `steps` steps, as in "4: basin 1+0", which is the rain and then the spill.
fn hits_in(market: Market, steps: Int) -> List<Text> {
  perform(market, :slowly)[..steps].flat_map(beat => beat.hits.map(hit => describe(beat.step, hit)))
}

fn describe(step: Int, hit: Hit) -> Text {
  surface = match hit.surface {
    :stall(ware) => "{ware.name}"
    :tarp(_, load) => "tarp holding {load}"
  }

  "{step}: {surface} {hit.rain}+{hit.spill}"
}

test "the band sounds each open stall once a bar" {
  expect hits_in(sketch(["b...i", "....r"]), 17)
    == ["0: basin 1+0", "4: bottles 1+0", "4: rice 1+0", "16: basin 1+0"]
}

test "a tarp silences its own stall, and later plays the one below its lip" {
  market = sketch(["bb", "", ".z"], [span(0, 0, 1, :right)])
  expect hits_in(market, 32) == [
    "0: tarp holding 1 1+0",
    "1: tarp holding 2 1+0",
    "1: zinc 1+0",
    "16: tarp holding 3 1+0",
    "17: tarp holding 4 1+0",
    "17: zinc 1+0",
    "19: zinc 0+2",
    "20: zinc 0+2",
  ]
}

test "an empty hill is never struck" { expect hits_in(Market(), step_count).is_empty() }

test "jumping into the storm gives what playing up to there would" {
  market = sketch(["b.i.", "", "..z"], [span(0, 0, 4, :right), span(1, 2, 4, :left)])
  step = each(0, 64, 256, 511)
  var performance = Performance.at(step, market, :squalls)
  expect performance.advance(market, :squalls) == perform(market, :squalls)[step]
}

test "a phase repeats only from its end, and keeps its water" {
  market = sketch([], [span(0, 0, 7, :left)])
  var performance = Performance.at(63, market, :slowly)
  performance.repeat_phase()
  expect performance.advance(market, :slowly).step == 63
  performance.repeat_phase()
  expect (performance.step, performance.hill.held(market.in_bar(1))) == (0, 32)
}

test "the order in which tarps went up makes no difference" {
  tarps = [span(0, 0, 3, :right), span(1, 2, 3, :left), span(1, 4, 4, :left), span(3, 0, 2, :left)]
  expect perform(sketch(["bizr"], tarps), :drips)
    == perform(sketch(["bizr"], tarps.reversed()), :drips)
}

// The bar, the step and the cups of each spill that strikes a stall.
fn spills_on_stalls(market: Market) -> List<(Int, Int, Int)> {
  perform(market, :slowly).flat_map(beat => {
    struck = beat.hits.filter(hit => hit.surface is :stall(_) and hit.spill > 0)
    struck.map(hit => (beat.step / 16 + 1, beat.step % 16 + 1, Int(hit.spill)))
  })
}

test "a tarp that comes down in mid-pour drops the rest at once" {
  (last, spills) = each((3, [(4, 1, 3), (4, 2, 6)][..]), (4, [(4, 1, 3), (4, 2, 3), (4, 3, 3)][..]))
  market =
    sketch(["", "...............b"], timed: [TimedTarp { tarp: span(0, 13, 15, :right), last }])
  expect spills_on_stalls(market).filter(it => it.0 == 4) == spills
}

test "only a tarp that's up overflows at the downpour" {
  market = sketch([], timed: [TimedTarp { tarp: span(0, 0, 1, :right), first: 17, last: 17 }])
  wet = perform(market, :slowly).filter(beat => beat.gutter.sum() > 0)
  expect wet.map(beat => (beat.step / 16 + 1, beat.step % 16 + 1, beat.gutter.sum()))
    == [(17, 7, 8), (17, 8, 16), (18, 7, 2)]
}

test "a tarp catches only the rain of its own bars, and all of that reaches the sea" {
  (bar, cups) = each((17, 26), (18, 18), (32, 0))
  market = sketch([], timed: [TimedTarp { tarp: span(0, 0, 1, :right), first: bar, last: bar }])
  hill = Performance.at(511, market, :slowly).hill
  expect (hill.caught, hill.drained) == (cups, cups)
}
