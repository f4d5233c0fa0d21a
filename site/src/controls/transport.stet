import icons { Icon }

import ../rules/storm { Phase, bar_count, phase_at, step_count, steps_per_bar }
import ../state/player

pub view Transport() {
  <div class="transport">
    <button class="primary play" on.click={player.toggle()}>
      if player.is_playing {
        <Icon name={icons.pause}/>
        "Pause"
      } else {
        <Icon name={icons.play}/>
        "Let it rain"
      }
    </button>
    <div class="timeline" role="group" aria-label="Go to a part of the storm">
      for phase in Phase.all { <PhaseButton phase={phase}/> }
    </div>
    <button
      class="loop"
      aria-pressed={player.is_looping}
      data-tip="Repeat this part while you arrange"
      on.click={player.toggle_loop()}
    >
      <Icon name={icons.repeat}/>
      "Stay here"
    </button>
  </div>
}

view PhaseButton(phase: Phase) {
  steps = phase.bars * steps_per_bar
  played = (player.step - phase.first_step()).clamp(0, steps)
  is_current = player.step < step_count and phase_at(player.step) == phase

  <button
    class="plain phase-{phase.name}"
    style.flex-grow={phase.bars}
    aria-current={if is_current { "step" } else { "false" }}
    on.click={player.jump_to(phase.first_step())}
  >
    {phase.label}
    <span class="played" style.width="{played * 100 / steps}%"></span>
  </button>
}

// Where the storm has got to, and where every cup of its water is.
pub view Ledger() {
  hill = player.hill
  setup = player.setup

  <p class="ledger">
    <b>
      if player.step == step_count {
        "The storm has passed"
      } else {
        "Bar {player.bar} of {bar_count}"
      }
    </b>
    <span>
      "{hill.caught.with_noun("cup", "cups")} caught = {hill.held(setup).with_commas()} in tarps"
      " + {hill.falling(setup).with_commas()} falling + {hill.drained.with_commas()} gone to sea"
    </span>
  </p>
}
