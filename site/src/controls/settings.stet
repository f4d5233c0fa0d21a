import ../rules/piece { Piece, fastest, slowest }
import ../rules/storm { Easing }
import ../rules/tuning { Tuning }
import ../state/editor
import ./keys

pub view Settings() {
  <section class="settings" aria-label="The storm">
    <h2>"Choose the storm"</h2>
    <label>
      "Tuning"
      <select
        value={editor.settled.tuning}
        on.change={editor.change_to(Piece { ..editor.settled, tuning: value })}
        on.keydown={keys.press_in_list(event)}
      >
        for tuning in Tuning.all { <option value={tuning.name}>{tuning.label}</option> }
      </select>
    </label>
    <label>
      "The rain eases"
      <select
        value={editor.settled.easing}
        on.change={editor.change_to(Piece { ..editor.settled, easing: value })}
        on.keydown={keys.press_in_list(event)}
      >
        for easing in Easing.all { <option value={easing.name}>{easing.label}</option> }
      </select>
    </label>
    <label>
      <span>"Wind " <small>"{editor.settled.tempo} beats a minute"</small></span>
      <input
        type="range"
        aria-label="Wind"
        min={slowest}
        max={fastest}
        value={editor.settled.tempo}
        on.input={editor.slide_tempo(value)}
      />
    </label>
  </section>
}
