// Markets to start from, named after some of Freetown's own.
import ./piece { Piece }
import ./sketch { sketch, span }
import ./timed_tarp { TimedTarp }

pub data Preset { key name: Text, about: Text, piece: Piece }

pub const big_market = Piece {
  market: sketch(
    [
      "...i..i..i.i..i.",
      "i..c....c..b....",
      "..b.c.j....i..b.",
      "...c...c..c.c.i.",
      "....z.......z...",
      "r..j....r.r...j.",
    ],
    [
      span(0, 8, 11, :right), span(2, 11, 12, :right), span(1, 2, 4, :right),
      span(3, 14, 14, :right),
    ],
  ),
}

pub const kroo_town_road = Piece {
  market: sketch(
    [
      "i.i.i.....i...i.",
      "....b.b......b..",
      "......z.c..j...c",
      "..c.....c.b.....",
      "....z..j..z.z...",
      "r..r..r.r..jr.j.",
    ],
    [
      span(0, 1, 4, :right),
      span(2, 4, 6, :right),
      span(3, 6, 8, :right),
      span(4, 8, 8, :right),
      span(1, 10, 11, :right),
      span(3, 11, 12, :right),
    ],
  ),
  tuning: :harmattan,
  easing: :squalls,
  tempo: 116,
}

pub const dove_cot = Piece {
  market: sketch(
    [
      "..b.....i....b..",
      "i....i.....i....",
      "...b.i.....b..i.",
      ".....b..c..i....",
      "..c..b.....b....",
      "j.......b.......",
    ],
    [span(0, 1, 5, :right), span(0, 11, 13, :left), span(1, 8, 9, :left)],
  ),
  tuning: :hymn,
  easing: :drips,
  tempo: 78,
}

pub const king_jimmy = Piece {
  market: sketch(
    [
      "c..c..c...i.i...",
      ".c.....c.c....c.",
      "..c.c...j..c.z..",
      "z....c.z..c..c.c",
      "..z...z...z..cz.",
      "r..jr...r..jr...",
    ],
    [span(0, 8, 13, :right), span(1, 2, 3, :left), span(2, 6, 7, :left), span(3, 0, 0, :left)],
  ),
  tuning: :balangi,
  easing: :seaward,
  tempo: 124,
}

pub const congo_market = Piece {
  market: sketch(
    [
      "..i...i...i...i.",
      "b..b....b.b..b..",
      "....c..c....c..c",
      ".c.c...j..c....j",
      "....z..z....z..z",
      "r.....rjr..r...j",
    ],
    timed: [
      // This one fills and pours just before it comes down, and the next comes down with its water.
      TimedTarp { tarp: span(0, 0, 7, :right), first: 5, last: 8 },
      TimedTarp { tarp: span(0, 9, 15, :right), first: 9, last: 11 },
      TimedTarp { tarp: span(1, 8, 10, :right), first: 7, last: 16 },
      // The bass drops out for two bars, and comes back with the cloudburst.
      TimedTarp { tarp: span(5, 0, 7, :left), first: 15, last: 16 },
      TimedTarp { tarp: span(5, 8, 15, :right), first: 15, last: 16 },
      // One is turned half way through the downpour.
      TimedTarp { tarp: span(1, 0, 3, :right), first: 13, last: 20 },
      TimedTarp { tarp: span(1, 0, 3, :left), first: 21, last: 24 },
      TimedTarp { tarp: span(2, 12, 15, :left), first: 17, last: 28 },
    ],
  ),
  tempo: 108,
}

pub const presets: List<Preset> = [
  Preset {
    name: "Big Market",
    about: "An easy sway, with two tarps in a stack",
    piece: big_market,
  },
  Preset {
    name: "Kroo Town Road",
    about: "A staircase of tarps, each tipping the next",
    piece: kroo_town_road,
  },
  Preset { name: "Dove Cot", about: "Slow bells under wide tarps", piece: dove_cot },
  Preset {
    name: "King Jimmy",
    about: "Quick calabashes, and rain that turns back",
    piece: king_jimmy,
  },
  Preset { name: "Bare hillside", about: "Nothing yet, so it's all yours", piece: Piece {} },
  Preset {
    name: "Congo Market",
    about: "Tarps that go up and come down as it rains",
    piece: congo_market,
  },
]
