import ./grid { spots }
import ./performance { perform }

test "in Congo Market every stall is heard, though tarps cover some for a while" {
  piece = congo_market
  hits = perform(piece.market, piece.easing).flat_map(beat => beat.hits)
  stalls = spots.filter(spot => piece.market.ware_at(spot) is not none)
  expect stalls.all(spot => hits.any(hit => hit.spot == spot and hit.surface is :stall(_)))
  expect stalls.count(spot => hits.any(hit => hit.spot == spot and hit.surface is :tarp(_, _)))
    == 4 + 4 + 2 + 6  // By terrace.
  expect piece.market.tarps.size == 8 and piece.market.in_bar(1).tarps.is_empty()
}
