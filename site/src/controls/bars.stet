import icons { Icon }

import ../rules/market { Refusal }
import ../rules/storm { bar_count }
import ../rules/timed_tarp { TimedTarp }
import ../state/editor

pub view PickedBars() {
  if editor.picked is some(picked) { <BarsForm picked={picked}/> }
}

// Both bars are set at once, so that a tarp can pass another, and in one step for Undo.
view BarsForm(picked: TimedTarp) {
  var first = "{picked.first}"
  var last = "{picked.last}"
  var refusal: Refusal? = none

  fn show_bars() {
    timed = editor.picked else return
    @first = "{timed.first}"
    @last = "{timed.last}"
  }

  fn set_bars() {
    @refusal = none
    editor.set_bars(bar_in(@first), bar_in(@last)) catch why { @refusal = why }
    show_bars()
  }

  task follow_pick {
    restart on picked

    @refusal = none
    show_bars()
  }

  <form class="picked-bars" aria-label="The picked tarp's bars" on.submit={set_bars()}>
    <label>"First bar" <input inputmode="numeric" autocomplete="off" value={edit @first}/></label>
    <label>"Last bar" <input inputmode="numeric" autocomplete="off" value={edit @last}/></label>
    <button class="primary">"Set"</button>
    <button
      type="button"
      class="ghost icon"
      aria-label="Let go of this tarp"
      on.click={editor.drop_pick()}
    >
      <Icon name={icons.x}/>
    </button>
    if @refusal is some(why) { <p role="alert">"Not set. {sentence(why)}"</p> }
  </form>
}

fn bar_in(typed: Str) -> Int { typed.trim().to_int() else fail Refusal.out_of_range }

fn sentence(refusal: Refusal) -> Text {
  match refusal {
    :out_of_range => "A bar has to be a whole number from 1 to {bar_count}."
    :backwards => "The first bar can't come after the last."
    :clash(other) => "Another tarp is in the way in {other.bars_text()}."
  }
}
