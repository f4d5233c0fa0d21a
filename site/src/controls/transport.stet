import icons { Icon }

import ../rules/storm { bar_count, step_count }
import ../state/player
import ./timeline { Timeline }

pub view Transport() {
  <div class="transport">
    <button class="primary play" on.click={player.toggle()}>
      if player.is_playing {
        <Icon name={icons.pause}/>
        "Pause"
      } else {
        <Icon name={icons.play}/>
        "Let it rain"
      }
    </button>
    <Timeline/>
    <button
      class="loop"
      aria-pressed={player.is_looping}
      data-tip="Repeat this part while you arrange"
      on.click={player.toggle_loop()}
    >
      <Icon name={icons.repeat}/>
      "Stay here"
    </button>
  </div>
}

// Where the storm has got to, and where every cup of its water is.
pub view Ledger() {
  hill = player.hill
  setup = player.setup

  <p class="ledger">
    <b>
      if player.step == step_count {
        "The storm has passed"
      } else {
        "Bar {player.bar} of {bar_count}"
      }
    </b>
    <span>
      "{hill.caught.with_noun("cup", "cups")} caught = {hill.held(setup).with_commas()} in tarps"
      " + {hill.falling(setup).with_commas()} falling + {hill.drained.with_commas()} gone to sea"
    </span>
  </p>
}
