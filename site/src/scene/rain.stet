import ../rules/grid { Column, column_count }
import ../state/player
import ./layout { left_of, market_height, onto_hill, tile_width }
import ./motion { Drop, Splash, Stream, drops, splashes, stranded, streams, wetness }

// The band starts this far above the market, behind the clouds.
const band_top = -230.0

pub view Rain() {
  <g transform={onto_hill} fill="none" stroke-linecap="round">
    for column in 0..column_count {
      strength = wetness(column, player.cues, player.now)
      if strength > 0.0 { <Band column={column} strength={strength}/> }
    }
    for index, stream in streams(player.playback, player.now, player.setup) key index {
      <Gush stream={stream}/>
    }
    for index, drop in stranded(player.hill, player.setup) key index {
      <StrandedWater drop={drop}/>
    }
    for index, drop in drops(player.cues, player.now) key index { <Raindrop drop={drop}/> }
    for index, splash in splashes(player.cues, player.now) key index {
      <Spray splash={splash}/>
    }
  </g>
}

view Band(column: Column, strength: F64) {
  <g class="band" transform="translate({left_of(column)} {band_top})">
    <rect
      width={tile_width}
      height={market_height - band_top}
      fill="#6cc6ff"
      fill-opacity={0.55 * strength}
    />
    <path
      d="M8 0V662M20 -47V662M43 -22V662M55 -69V662"
      stroke="#fff"
      stroke-opacity={strength}
      stroke-width="1.6"
      stroke-dasharray="22 31 14 44"
      stroke-dashoffset={-(player.now * 620.0).floor_mod(111.0)}
    />
  </g>
}

// More water is drawn larger, but with less and less to add.
fn size_of(cups: Int) -> F64 { 1.0 + 0.18 * F64(cups).log2() }

view Raindrop(drop: Drop) {
  <path
    class="drop"
    d="M0 -22C1 -13 5.5 -10 5.5 -5.5a5.5 5.5 0 0 1 -11 0C-5.5 -10 -1 -13 0 -22Z"
    transform="translate({drop.at.text()}) scale({size_of(drop.cups)})"
    fill="#1877e0"
    stroke="#fff"
    stroke-width="1.4"
  />
}

// A swollen drop, with a drip about to leave it.
view StrandedWater(drop: Drop) {
  <g class="stranded" transform="translate({drop.at.text()}) scale({size_of(drop.cups)})">
    <g fill="#1f8ff0" stroke="#fff" stroke-width="1.2" stroke-linejoin="round">
      <path d="M0 -14C2 -8 9.5 -5.5 9.5 1a9.5 8.5 0 0 1 -19 0C-9.5 -5.5 -2 -8 0 -14Z"/>
      <path d="M0 9.5C0.5 12 2.6 12.6 2.6 14.4a2.6 2.6 0 0 1 -5.2 0C-2.6 12.6 -0.5 12 0 9.5Z"/>
    </g>
    <path d="M-5.8 0.5Q-5.8 4.6 -2.4 5.8" stroke="#c9ecff" stroke-width="1.6"/>
  </g>
}

view Gush(stream: Stream) {
  path = "M{stream.from.text()}Q{stream.from.x} {(stream.from.y + stream.to.y) / 2.0 + 8.0} {stream.to.text()}"
  width = min(5.0 + 3.5 * F64(stream.cups).sqrt(), 22.0)

  <g class="gush" stroke-dasharray="{stream.head - stream.tail} 2" stroke-dashoffset={-stream.tail}>
    <path d={path} pathLength="1" stroke="#1f8ff0" stroke-width={width} stroke-opacity="0.85"/>
    <path
      d={path}
      pathLength="1"
      stroke="#c9ecff"
      stroke-width={width / 4.0}
      transform="translate(-2 0)"
    />
  </g>
}

view Spray(splash: Splash) {
  spread = size_of(splash.cups) * (0.5 + 0.8 * splash.age.sqrt())
  droplets = "M-21 -9l-2 -1M-12 -17l-1 -2M0 -20v-2M12 -17l1 -2M21 -9l2 -1"

  <g
    class="splash"
    transform="translate({splash.at.text()}) scale({spread})"
    stroke-opacity={1.0 - splash.age.powi(2)}
  >
    <ellipse rx="22" ry="7" stroke="#fff" stroke-width="2.2"/>
    <path d={droplets} stroke="#fff" stroke-width="5.5"/>
    <path d={droplets} stroke="#1877e0" stroke-width="3.2"/>
  </g>
}
