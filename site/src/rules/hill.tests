import ./sketch { sketch, span }
import ./storm { weather_at }

const dry = Weather {}

fn setup_of(tarps: [Tarp]) -> Setup { sketch([], tarps).in_bar(1) }

// Lets early rain fall on the hill, and lists each gush as its step, terrace, column and cups.
fn rain_on(edit hill: Hill, setup: Setup, steps: Int) -> List<(Int, Int, Int, Int)> {
  var gushes = List<(Int, Int, Int, Int)>()
  for step in 0..steps {
    hill = hill.next(setup, weather_at(step % 16, :slowly))
    for terrace, level in hill.levels {
      for column, cups in level.falling {
        if cups > 0 { gushes.push((step, terrace, column, cups)) }
      }
    }
  }

  gushes
}

test "a tarp holds for as many bars as it's wide, and pours for as many steps" {
  width = each(1..=8)
  var hill = Hill()
  setup = setup_of([span(5, 0, width - 1, :left)])
  gushes = rain_on(edit hill, setup, width * 16)
  full_at = (width - 1) * 16 + width - 1
  expect gushes == List.filled_by(width, i => (full_at + i, 5, 0, width))
  expect hill.drained == width * width and hill.held(setup) == 0
}

test "a spill falls straight down from the lip, one terrace a step" {
  var hill = Hill()
  gushes =
    rain_on(edit hill, sketch(["", "", "", "", "..b"], [span(3, 2, 2, :right)]).in_bar(1), 16)
  expect gushes == [(2, 3, 2, 1), (3, 4, 2, 1), (4, 5, 2, 1)]
  expect (hill.caught, hill.drained) == (1, 1)
}

test "a spill tips the tarp below, which carries it sideways" {
  var hill = Hill()
  gushes = rain_on(edit hill, setup_of([span(4, 0, 1, :right), span(5, 1, 3, :right)]), 32)
  expect gushes == [(17, 4, 1, 2), (18, 4, 1, 2), (19, 5, 3, 4), (20, 5, 3, 3), (21, 5, 3, 3)]
}

test "a tarp that's taken down drops its water, and one that's turned keeps it" {
  tarp = span(0, 4, 7, :right)
  var hill = Hill()
  _ = rain_on(edit hill, setup_of([tarp]), 32)
  expect hill.next(setup_of([tarp.turned()]), dry).held_by(tarp) == 8

  hill = hill.next(setup_of([]), dry)
  expect (hill.held_by(tarp), hill.falling(setup_of([])), hill.levels[0].falling[7]) == (0, 8, 8)
}

test "a pour goes on for as long as there's a lip on its tile" {
  var hill = Hill()
  expect rain_on(edit hill, setup_of([span(5, 0, 3, :right)]), 52) == [(51, 5, 3, 4)]

  (swapped_in, gushes) = each(
    (span(5, 3, 3, :left), [4, 4, 4, 0]),
    (span(5, 3, 10, :left), [4, 4, 4, 0]),
    (span(5, 0, 3, :left), [0, 0, 0, 0]),
  )
  for cups in gushes {
    hill = hill.next(setup_of([swapped_in]), dry)
    expect hill.levels[5].falling.sum() == cups
  }
}

test "rain on an open stall isn't caught" {
  var hill = Hill()
  expect rain_on(edit hill, sketch(["bizrcj"]).in_bar(1), 16).is_empty()
  expect hill.caught == 0
}

test "stranded water falls from the spot where it waited, whichever tarps are left" (
  before: List<Tarp>,
  after: List<Tarp>,
) {
  var hill = Hill()
  _ = rain_on(edit hill, setup_of(before), 16)
  setup = setup_of(after)
  next = hill.next(setup, dry)
  for spot in spots {
    if setup.tarp_over(spot) is not none { continue }
    expect next.levels[spot.terrace].falling[spot.column]
      == hill.stranded_at(spot, setup) + hill.spills_onto(spot.terrace)[spot.column]
  }
}
