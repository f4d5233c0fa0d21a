// The part of the picture that never moves: the bay, the town on the ridge, and the tiled terraces.
import ../rules/grid { Spot, spots, terrace_count }
import ../rules/storm { steps_per_beat }
import ./layout {
  ledge_y, left_of, market_height, market_width, middle_of, onto_hill, tile_height, tile_width,
  top_of,
}

table Enamel | color: Literal {
  mint       | "#b4ead2"
  peach      | "#ffcfb5"
  lemon      | "#fbf0a2"
}

// Each house is its distance along the ridge, and how far it stands above the top terrace.
const houses: List<(Int, Int)> = [
  (395, 24), (560, 34), (640, 40), (880, 38), (950, 30),
  (90, 0), (150, 2), (270, 0), (335, 3), (450, 0), (515, 2), (600, 0), (675, 3), (845, 0), (915, 2),
  (975, 0),
]

pub view Hillside() {
  <Bay/>
  <g transform={onto_hill}>
    <path d="M120 0Q300 -70 420 -62T640 -92T860 -84T1020 -110V0Z" fill="#6fb59b"/>
    <path
      d="M-70 470C-66 330 -46 200 -34 70Q-28 -14 60 -20T330 -36T620 -54T1020 -52V560H-70Z"
      fill="#34876a"
    />
    <CottonTree/>
    for index, house in houses key index {
      <House x={house.0} y={-house.1 - 4} enamel={Enamel.all[index % 3]} is_rusty={index % 2 == 0}/>
    }
    for x in [22, 208, 482] { <Palm x={x}/> }
    <Terraces/>
    <Gutter/>
  </g>
}

view Bay() {
  <rect y="196" width="420" height="504" fill="#58b7c9"/>
  <path
    d="M8 222h26M44 246h18M6 330h22M22 372h20M4 440h24M14 510h18M2 580h20"
    stroke="#d5f3f4"
    stroke-width="2.5"
    stroke-linecap="round"
  />
  <g stroke="#1d2b53" stroke-width="1.5" stroke-linejoin="round">
    <path d="M30 286v-28q14 10 16 24h-16" fill="#fffdf6"/>
    <path d="M8 284q24 6 48 -2l-8 11h-32z" fill="#e2483d"/>
  </g>
}

view CottonTree() {
  <g transform="translate(765 -4)">
    <path
      d="M-22 0q15 -12 14 -44l-22 -22l6 -3l22 16l22 -18l6 4l-18 24q-1 30 14 43z"
      fill="#8d7a68"
    />
    <path
      d="M-66 -58a20 20 0 0 1 10 -32a28 24 0 0 1 42 -16a28 24 0 0 1 46 6a22 22 0 0 1 34 40q-66 12 -132 2z"
      fill="#1f6b55"
    />
    <path
      d="M-44 -84q10 -14 24 -8M2 -98q14 -6 22 6M34 -80q12 -4 18 6"
      fill="none"
      stroke="#4fa382"
      stroke-width="4"
      stroke-linecap="round"
    />
  </g>
}

view House(x: Int, y: Int, enamel: Enamel, is_rusty: Bool) {
  <g transform="translate({x} {y})" stroke="#1d2b53" stroke-width="1.2" stroke-linejoin="round">
    <path d="M-19 4v-24h38v24z" fill={enamel.color}/>
    <path d="M-24 -20l10 -13h28l10 13z" fill={if is_rusty { "#bd5f3c" } else { "#b5c1cb" }}/>
    <path d="M-14 -14h6v7h-6zM8 -14h6v7h-6zM-3 -14h6v17h-6z" fill="#3d4f80" stroke="none"/>
  </g>
}

view Palm(x: Int) {
  <g transform="translate({x} 0)">
    <path d="M0 0q2 -34 -7 -58" fill="none" stroke="#7b6350" stroke-width="4"/>
    <path
      d="M-7 -58q-20 -6 -30 12q16 -8 30 -12q-12 -20 -30 -12q18 2 30 12q0 -20 16 -24q-10 10 -16 24q18 -14 32 -2q-16 -2 -32 2q20 2 24 20q-10 -12 -24 -20"
      fill="#1f6b55"
      stroke="#1f6b55"
      stroke-width="2.5"
      stroke-linejoin="round"
    />
  </g>
}

view Terraces() {
  <rect
    x="-5"
    y="-5"
    width={market_width + 10.0}
    height={market_height + 8.0}
    rx="9"
    fill="#2b3c6b"
  />
  for spot in spots key spot.index() { <Tile spot={spot}/> }
  for terrace in 0..terrace_count {
    y = top_of(terrace) + ledge_y
    <rect
      x="-10"
      y={y}
      width={market_width + 20.0}
      height={tile_height - ledge_y}
      rx="3"
      fill="#b5573a"
    />
    <rect x="-10" y={y} width={market_width + 20.0} height="3" rx="1.5" fill="#dd8760"/>
  }
}

// The color changes at each beat, so that the bar can be read off the wall.
view Tile(spot: Spot) {
  enamel = Enamel.all[(spot.column / steps_per_beat + spot.terrace) % 3]

  <g transform="translate({left_of(spot.column)} {top_of(spot.terrace)})">
    <rect
      x="0.8"
      y="0.8"
      width={tile_width - 1.6}
      height={ledge_y + 4.0}
      rx="6"
      fill={enamel.color}
    />
    <path
      d="M6 17v-6q0 -5 5 -5h10"
      fill="none"
      stroke="#fff"
      stroke-width="2.2"
      stroke-linecap="round"
      opacity="0.75"
    />
    // Some of the enamel is chipped.
    if spot.index() % 11 == 7 { <path d="M52 0q0 5 4 5q1 5 6 5v-10z" fill="#2b3c6b"/> }
  </g>
}

view Gutter() {
  <g transform="translate(0 {market_height})">
    <path d="M-72 30H1020V130H-90Z" fill="#a04c34"/>
    <rect x="-74" width="1100" height="32" rx="4" fill="#55618a"/>
    <path d="M1020 12H-76q-14 0 -18 24h14q2 -10 10 -10H1020Z" fill="#58b7c9"/>
    for beat in 0..4 {
      x = middle_of(beat * steps_per_beat)
      <circle cx={x} cy="19" r="10" fill="#fffdf6" stroke="#1d2b53" stroke-width="2"/>
      <text x={x} y="23.5" text-anchor="middle" font-size="13" font-weight="700" fill="#1d2b53">
        {beat + 1}
      </text>
    }
  </g>
}
