import ./grid { Spot }
import ./market { Market }
import ./performance { perform }
import ./sketch { sketch, span }

// The notes of one voice in the first `steps` steps, each with its step.
fn part(
  market: Market,
  voice: Voice,
  steps: Int,
  tuning: Tuning = :palm_wine,
) -> List<(Int, Note)> {
  perform(market, :slowly)[..steps].flat_map(beat => {
    notes(beat, tuning).filter(note => note.voice == voice).map(note => (Int(beat.step), note))
  })
}

test "a staircase of basins plays the tuning from the top down" {
  market = sketch(["b", ".b", "..b", "...b", "....b", ".....b"])
  heard = part(market, :stall(:basin), 16, tuning: :harmattan)
  expect heard.map(it => it.1.cents) == [1200, 1000, 700, 500, 300, 0]
}

test "every ware plays the same scale, and each tuning has its own" {
  ware = Ware.all[each(0..6)]
  var market = Market()
  for terrace in 0..6 { market.set_stall(Spot { terrace, column: 0 }, ware) }
  scales =
    Tuning.all.map(tuning => part(market, :stall(ware), 1, tuning: tuning).map(it => it.1.cents))
  expect scales == [
    [1200, 900, 700, 400, 200, 0],
    [1200, 1000, 700, 500, 300, 0],
    [1900, 1400, 1100, 700, 400, 0],
    [1200, 857, 686, 343, 171, 0],
  ]
}

test "a tarp drums lower until it tips, and then starts high again" {
  heard = part(sketch([], [span(0, 0, 2, :left)]), :tarp, 49)
  expect heard.map(it => it.1.cents) == [1200, 900, 900, 700, 700, 400, 400, 200, 0, 1200]
}

test "a stall is struck hardest in the downpour" {
  heard = part(sketch(["r"]), :stall(:rice), 257).filter(it => it.0 % 64 == 0)
  expect heard.map(it => it.1.force) == [1, 2, 2, 3, 8]
}

test "a spill is heard in the gutter one step after the lowest terrace" {
  heard = part(sketch([], [span(5, 3, 3, :left)]), :gutter, 16)
  expect heard == [(4, Note { voice: :gutter, cents: 0, column: 3, force: 1 })]
}

test "each thunderclap is louder than the last" {
  expect part(Market(), :thunder, 512).map(it => it.1.force) == [1, 3, 5, 7, 9]
}
