// These can't tell that a picture is good, but they can that it's the right one, in the right
// place.
import test_tabs { BrowserTab, css, open_tab }

import ../audio/speakers { Speakers }
import ../rules/market { Market, Ware }
import ../rules/sketch { sketch }
import ./helpers/page { click_tile, open_market, play_to, point }
import ./helpers/sound { FakeSpeakers, times_of }

with test_tabs, Speakers = FakeSpeakers {}

// Each picture is known by a part that no other has. These were matched to the wares by eye.
table landmark(ware: Ware) -> Str {
  :basin    => "ellipse[fill='#2f5fc4']"  // The blue rim.
  :bottles  => "path[fill='#27a06b']"     // The green bottle.
  :zinc     => "path[fill='#c3cdd6']"     // The gray sheet.
  :rice     => "path[fill='#f3e6c8']"     // The sackcloth.
  :calabash => "path[fill='#c9803a']"     // The brown gourd.
  :jerrycan => "path[fill='#ffc61a']"     // The yellow plastic.
}

fn pictures_in(tab: BrowserTab, selector: Str) -> List<Ware> {
  Ware.all.filter(ware => tab.is_visible(css("{selector} {landmark(ware)}")))
}

fn tile(terrace: Int, column: Int) -> Text {
  css("g[transform='translate({62 * column} {72 * terrace})'] > rect")
}

test "a ware's button, its preview, its stall and its voice all go together" {
  (ware, label, verb) = each(
    (Ware.basin, "Basin", "rings"),
    (Ware.bottles, "Bottles", "chime"),
    (Ware.zinc, "Zinc roof", "rattles"),
    (Ware.rice, "Rice sack", "thuds"),
    (Ware.calabash, "Calabash", "knocks"),
    (Ware.jerrycan, "Jerrycan", "booms"),
  )
  tab = open_market(Market())
  button = ".tool[aria-label='{label}']"
  expect pictures_in(tab, button) == [ware] and tab.texts(css("{button} small")) == [verb]

  tab.click(label)
  point(tab, 2, 1)
  expect pictures_in(tab, ".board") == [ware]
  click_tile(tab, 2, 1)
  expect pictures_in(tab, ".stall") == [ware] and pictures_in(tab, ".board").is_empty()
  play_to(tab, 1)

  // It's heard as it's set out, 350 ms before the storm's first step, and then on the second.
  expect times_of(:stall(ware)) == [0, 350 + 150]
}

test "each ware stands on its ledge, and fills its tile without spilling over" {
  market = sketch(["b", "...i", "......z", ".........r", "............c", "...............j"])
  tab = open_market(market)
  for terrace, ware in Ware.all {
    stall = tab.bounding_box(css(".stall:has({landmark(ware)})"))
    wall = tab.bounding_box(tile(terrace, 3 * terrace))
    expect wall.x < stall.x and stall.x + stall.width < wall.x + wall.width and wall.y < stall.y
    expect stall.width > 0.4 * wall.width and stall.height > 0.4 * wall.height
    expect 0.9 < (stall.y + stall.height - wall.y) / wall.height < 1.0
  }
}

test "the tiles are mint, peach and lemon, and change color at each beat" {
  (mint, peach, lemon) = ("#b4ead2", "#ffcfb5", "#fbf0a2")
  tab = open_market(Market())
  for column in 0..16 {
    expect tab.attribute(tile(0, column), "fill") == [mint, peach, lemon, mint][column / 4]
    expect tab.attribute(tile(5, column), "fill") == [lemon, mint, peach, lemon][column / 4]
  }
}

test "a market's thumbnail has its stalls and tarps in their places" {
  tab = open_tab("/")
  tab.click("Markets")
  button = "[aria-label='Open Dove Cot']"
  expect tab.count(css("{button} circle")) == 18
  expect tab.count(css("{button} circle[cx='13'][cy='0']")) == 1
  expect tab.count(css("{button} path[d^='M11 0'][d$='h3']")) == 1
}
