import icons { Icon }
import ../state/editor
import ./help { HelpDialog }
import ./markets { MarketsDialog }
import ./share { ShareDialog }
import ./shield { Shielded }

type Panel = markets | share | help

pub view Masthead() {
  var panel: Panel? = none

  <header class="masthead">
    <h1>"Tarpaulins Before the Rain"</h1>
    <p>"A Freetown market, played by a storm"</p>
    <div class="actions">
      <button
        class="ghost icon"
        aria-label="Undo"
        data-tip="Undo"
        disabled={not editor.can_undo}
        on.click={editor.undo_change()}
      >
        <Icon name={icons.undo_2}/>
      </button>
      <button
        class="ghost icon"
        aria-label="Redo"
        data-tip="Redo"
        disabled={not editor.can_redo}
        on.click={editor.redo_change()}
      >
        <Icon name={icons.redo_2}/>
      </button>
      <button on.click={@panel = :markets}><Icon name={icons.store}/>"Markets"</button>
      <button on.click={@panel = :share}><Icon name={icons.share_2}/>"Share"</button>
      <button
        class="icon"
        aria-label="How it plays"
        data-tip="How it plays"
        on.click={@panel = :help}
      >
        "?"
      </button>
    </div>
  </header>
  <Shielded>
    match @panel {
      some(:markets) => <MarketsDialog on.close={@panel = none}/>
      some(:share) => <ShareDialog on.close={@panel = none}/>
      some(:help) => <HelpDialog on.close={@panel = none}/>
      none => {}
    }
  </Shielded>
}
