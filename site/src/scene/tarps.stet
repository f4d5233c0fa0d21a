import ../rules/tarp { Tarp, Width }
import ../rules/timed_tarp { TimedTarp }
import ./layout { ledge_y, left_of, tile_width, top_of }
import ./sheet { Point, Sheet }

table cloth_color(width: Width) -> Literal {
  1     => "#d6408b"
  2     => "#f07818"
  3     => "#14935f"
  4..=5 => "#dc3b33"
  else  => "#7247c9"
}

pub view TarpPicture(tarp: Tarp, cups: Int, sheet: Sheet) {
  color = cloth_color(tarp.width)
  outward = if tarp.lip is :right { 1 } else { -1 }

  <g
    class="tarp"
    transform="translate({left_of(tarp.left)} {top_of(tarp.terrace)})"
    stroke-linejoin="round"
  >
    <rect
      x="1"
      y="1"
      width={F64(tarp.width) * tile_width - 2.0}
      height={ledge_y - 1.0}
      rx="5"
      fill="#2648b8"
      opacity="0.3"
    />
    <path
      d="M{sheet.high_end.x} 2V{ledge_y}M{sheet.lip.text()}V{ledge_y}"
      stroke="#5c3d28"
      stroke-width="3.5"
      stroke-linecap="round"
    />
    if sheet.fullness > 0.0 {
      <path
        class="pool"
        d={sheet.water_path()}
        transform="translate(0 -5)"
        fill="#2fa4f2"
        stroke="#fff"
        stroke-width="1.5"
      />
    }
    <g fill="none">
      <path
        class="cloth"
        d={sheet.cloth_path()}
        stroke="#1d2b53"
        stroke-width="13"
        stroke-linecap="round"
      />
      <path d={sheet.cloth_path()} stroke={color} stroke-width="10" stroke-linecap="round"/>
      <path d={sheet.cloth_path()} stroke="#fffdf6" stroke-width="10" stroke-dasharray="0 12 7 1"/>
    </g>
    <path
      class="spout"
      d="M-9 -3H6L7 7L0 18L-8 7Z"
      transform="translate({sheet.lip.text()}) scale({outward} 1)"
      fill={color}
      stroke="#1d2b53"
      stroke-width="1.6"
    />
    <Gauge x={sheet.high_end.x + F64(20 * outward)} cups={cups} capacity={tarp.capacity()}/>
  </g>
}

// A tag on the ledge, which turns yellow when the tarp is close to tipping.
view Gauge(x: F64, cups: Int, capacity: Int) {
  is_nearly_full = cups * 4 >= capacity * 3

  <g transform="translate({x} {ledge_y + 2.0})">
    <rect
      x="-21"
      y="-8"
      width="42"
      height="15"
      rx="7.5"
      fill={if is_nearly_full { "#ffd21f" } else { "#fffdf6" }}
      stroke="#1d2b53"
      stroke-width="1.4"
    />
    <text
      class="gauge"
      y="3.5"
      text-anchor="middle"
      font-size="11"
      font-weight="700"
      fill="#1d2b53"
    >
      "{cups}/{capacity}"
    </text>
  </g>
}

// A dotted line shows where the water will go, and grows bolder as the tarp fills.
pub view SpillPath(tarp: Tarp, end: Point, fullness: F64) {
  lip_x = left_of(tarp.left) + Sheet(tarp, 0.0).lip.x
  top = top_of(tarp.terrace)

  <path
    class="spill-path"
    d="M{lip_x} {top + 34.0}C{lip_x} {top + 62.0} {end.x} {top + 58.0} {end.x} {top + 76.0}L{end.text()}"
    fill="none"
    stroke="#1877e0"
    stroke-width={3.0 + 2.0 * fullness}
    stroke-opacity={0.55 + 0.4 * fullness}
    stroke-linecap="round"
    stroke-dasharray="0.1 9"
  />
}

// A tarp that's about to go up is only a dashed outline, and a tag with its first bar.
pub view WaitingOutline(tarp: Tarp) {
  <Outline
    tarp={tarp}
    class="waiting"
    stroke={cloth_color(tarp.width)}
    stroke-width="3"
    stroke-dasharray="9 7"
  />
}

// The tag is above the stalls' heads. Those on the same tile share its width.
pub view WaitingTag(timed: TimedTarp, waiting: [TimedTarp]) {
  tarp = timed.tarp
  sharing = waiting.filter(it => it.tarp.terrace == tarp.terrace and it.tarp.left == tarp.left)
  width = min((tile_width - 2.0) / F64(sharing.size), 50.0)
  x = left_of(tarp.left) + 1.0 + width * F64(sharing.count(it => it.first < timed.first))

  <g class="tag" transform="translate({x} {top_of(tarp.terrace)})">
    <rect y="2" width={width} height="16" rx="2" fill="#1d2b53" stroke="#fffdf6"/>
    <text
      x={width / 2.0}
      y="15"
      text-anchor="middle"
      font-size={if sharing.size <= 3 { 14 } else { 12 }}
      font-weight="700"
      fill="#fffdf6"
    >
      if sharing.size == 1 { "bar {timed.first}" } else { "{timed.first}" }
    </text>
  </g>
}

// This shows where the picked tarp belongs, even while it's down.
pub view PickedOutline(tarp: Tarp) {
  <Outline tarp={tarp} stroke="#1d2b53" stroke-width="9"/>
  <Outline tarp={tarp} class="picked" stroke="#ffd21f" stroke-width="5"/>
}

view Outline(tarp: Tarp, ...rect) {
  <rect
    x={left_of(tarp.left) + 2.0}
    y={top_of(tarp.terrace) + 2.0}
    width={F64(tarp.width) * tile_width - 4.0}
    height={ledge_y - 3.0}
    rx="5"
    fill="none"
    ...
  />
}
