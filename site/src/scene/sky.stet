import ../rules/grid { column_count }
import ../rules/score { lightning_column }
import ../rules/storm {
  Phase, clearing_step, cloudburst_step, step_count, steps_per_bar, thunder_at,
}
import ../state/player
import ./layout { market_left, middle_of, scene_width }
import ./motion { wetness }

const flash_seconds = 0.75
const rainbow: List<Literal> = ["#ff9d8a", "#ffcf8f", "#fbf0a2", "#9fe3c0", "#9cc4f5", "#c5aef0"]

// Both run from 0 to 1. The light goes until the cloudburst, and comes back as the rain eases.
pub live gloom =
  progress(2 * steps_per_bar, cloudburst_step) - progress(Phase.easing.first_step(), clearing_step)

live brightening = progress(clearing_step - 2 * steps_per_bar, step_count)

fn progress(from: Int, to: Int) -> F64 {
  (F64(player.step - from) / F64(to - from)).clamp(0.0, 1.0)
}

pub view FairWeather() {
  <circle cx="66" cy="178" r="62" fill="#fff6c9" opacity={0.55 * (1.0 - @gloom)}/>
  <circle cx="66" cy="178" r="38" fill="#ffdf6b" opacity={1.0 - @gloom}/>
  if @brightening > 0.0 {
    <g class="rainbow" fill="none" stroke-width="9" opacity={@brightening}>
      for index, color in rainbow key index {
        <circle cx="400" cy="330" r={282 - 8 * index} stroke={color}/>
      }
    </g>
  }
}

// There's a cloud for each column, which hangs lower while it rains there.
pub view Clouds() {
  <g fill="hsl(228 {45.0 - 20.0 * @gloom}% {88.0 - 68.0 * @gloom}%)">
    for column in 0..column_count {
      droop = 36.0 * wetness(column, player.cues, player.now)
      <circle
        cx={market_left + middle_of(column)}
        cy={droop + 26.0 * @gloom - 4.0}
        r={44 + column * 5 % 9}
      />
    }
  </g>
  <g fill="hsl(228 24% {100.0 - 68.0 * @gloom}%)">
    for puff in 0..14 {
      <ellipse cx={puff * 86} cy={22.0 * @gloom - 14.0} rx="62" ry={38 + puff * 7 % 17}/>
    }
  </g>
}

pub view Lightning() {
  for index, cue in player.cues key index {
    bars_left = thunder_at(cue.beat.step) else continue
    age = (player.now - cue.at) / flash_seconds
    if 0.0 <= age < 1.0 {
      <rect
        class="flash"
        width="100%"
        height="100%"
        fill="#fff"
        opacity={0.4 * (1.0 - age).powi(3)}
      />
      <path
        class="bolt"
        d="M4 30L-22 96L-4 92L-20 142L-6 138L-16 196L22 122L6 126L28 74L10 78L30 30Z"
        transform="translate({market_left + middle_of(lightning_column(bars_left))} 0)"
        fill="#fff3a0"
        stroke="#fff"
        stroke-width="3"
        stroke-linejoin="round"
        opacity={1.0 - age * age}
      />
    }
  }
}

pub view Countdown() {
  if Phase.thunder.first_step() <= player.step < cloudburst_step {
    bars_left = (cloudburst_step - player.step).ceil_div(steps_per_bar)
    <text class="countdown" x={scene_width - 24.0} y="44" text-anchor="end">
      "Downpour in {bars_left}"
    </text>
  }
}

pub view Invitation() {
  if player.step == 0 and not player.is_playing {
    <text class="invitation" x="130" y="100">
      "Rain is coming. Turn up your sound, and let it rain."
    </text>
  }
}
