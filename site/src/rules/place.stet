// Where the pointer is, on the hill or off it.
import ./grid { Spot, column_count, terrace_count }

pub const tile = 100

// A stroke that wobbles this far off the hill still acts on the nearest tile.
const reach = tile / 2

// In hundredths of a tile, from the hill's top left corner.
pub data Place { down: Int, across: Int }

pub fn Place.middle_of(spot: Spot) -> Place {
  Place { down: spot.terrace * tile + tile / 2, across: spot.column * tile + tile / 2 }
}

// Returns none off the hill.
pub fn Place.spot(self) -> Spot? { Spot.at(@down.floor_div(tile), @across.floor_div(tile)) }

pub fn Place.nearest_spot(self) -> Spot {
  Spot.nearest(@down.floor_div(tile), @across.floor_div(tile))
}

// The spots that a stroke acts on as it goes straight from here to `end`. A quick pointer jumps
// over tiles, and should act on the same ones as a slow one.
pub fn Place.spots_on_the_way(self, end: Place) -> Set<Spot> {
  claim every spot in result { @passes_close_by(spot, end) }

  var found = Set<Spot>()
  for gone in 0..=@distance_to(end) {
    place = @toward(end, gone)
    if place.is_in_reach() { found.add(place.nearest_spot()) }
  }

  found
}

// Whether the line from here to `end` comes within half a tile of the spot's tile.
pub spec fn Place.passes_close_by(self, spot: Spot, end: Place) -> Bool {
  any gone in 0..=@distance_to(end) {
    place = @toward(end, gone)
    -50 <= place.down - 100 * spot.terrace <= 150 and -50 <= place.across - 100 * spot.column <= 150
  }
}

fn Place.is_in_reach(self) -> Bool {
  -reach <= @down <= terrace_count * tile + reach
    and -reach <= @across <= column_count * tile + reach
}

// This is measured down or across, whichever is further.
fn Place.distance_to(self, end: Place) -> Int {
  max((end.down - @down).abs(), (end.across - @across).abs())
}

fn Place.toward(self, end: Place, gone: Int) -> Place {
  whole = @distance_to(end)
  if gone == whole { return end }
  Place {
    down: @down + (end.down - @down) * gone / whole,
    across: @across + (end.across - @across) * gone / whole,
  }
}
