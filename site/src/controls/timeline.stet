import widgets/list_keys

import ../rules/storm { Bar, Phase, bar_count, phase_at, step_count, steps_per_bar }
import ../state/editor
import ../state/player

table bar_tip(has_rise: Bool, has_fall: Bool) -> Str? {
  false | false => none
  true  | false => "A tarp goes up as this bar starts"
  false | true  => "A tarp comes down as this bar ends"
  true  | true  => "A tarp goes up as this bar starts, and one comes down as it ends"
}

pub view Timeline() {
  <div class="timeline" role="group" aria-label="Go to a part of the storm, or a bar">
    for phase in Phase.all {
      <div class="phase phase-{phase.name}" style.--bars={phase.bars}>
        <PhaseButton phase={phase}/>
        for index in 0..phase.bars { <BarButton bar={phase.first_bar + index}/> }
      </div>
    }
  </div>
}

view PhaseButton(phase: Phase) {
  steps = phase.bars * steps_per_bar
  played = (player.step - phase.first_step()).clamp(0, steps)
  is_current = player.step < step_count and phase_at(player.step) == phase

  <button
    class="plain part"
    aria-current={if is_current { "step" } else { "false" }}
    on.click={player.jump_to(phase.first_step())}
  >
    {phase.label}
    <span class="played" style.width="{played * 100 / steps}%"></span>
  </button>
}

// The bars are one stop for Tab, and the arrows go along them.
view BarButton(bar: Bar) {
  // The storm's own start and end aren't marked, since no tarp is seen to come or go there.
  live has_rise = bar > 1 and editor.piece.market.tarps.any(it => it.first == bar)
  live has_fall = bar < bar_count and editor.piece.market.tarps.any(it => it.last == bar)

  <button
    id="bar-{bar}"
    class="plain bar"
    class.goes-up={@has_rise}
    class.comes-down={@has_fall}
    aria-label="Bar {bar}"
    aria-current={if player.bar == bar { "time" } else { "false" }}
    data-tip={bar_tip(@has_rise, @has_fall)}
    tabindex={if player.bar == bar { 0 } else { -1 }}
    on.click={player.jump_to_bar(bar)}
    on.keydown={go_along(bar, event)}
  >
    <span>{bar}</span>
  </button>
}

fn go_along(from: Bar, event: KeyEvent) {
  if event.alt or event.ctrl or event.meta { return }
  move = list_keys.move_for(event.key, :row) else return
  event.prevent_default()
  index = list_keys.item_after(move, from - 1, bar_count, :stop, _ => true) else return
  player.jump_to_bar(index + 1)
  Window.focus("bar-{index + 1}")
}
