import icons { Icon }
import widgets/dialog { Dialog }

import ../rules/grid { spots }
import ../rules/market { Market, Ware }
import ../rules/piece { Piece }
import ../rules/presets { presets }
import ../state/editor
import ../state/library

table dot_color(ware: Ware) -> Literal {
  :basin    => "#2f5fc4"
  :bottles  => "#1c8a59"
  :zinc     => "#66748a"
  :rice     => "#c9362f"
  :calabash => "#a9631f"
  :jerrycan => "#e0a100"
}

pub view MarketsDialog(on.close) {
  fn open(piece: Piece) {
    editor.open(piece, :from_markets)
    on.close()
  }

  <Dialog aria-label="Markets" on.close={on.close()}>
    <h2>"Start from"</h2>
    <ul class="markets">
      for preset in presets {
        <li>
          <MarketButton
            name={preset.name}
            about={preset.about}
            market={preset.piece.market}
            on.click={open(preset.piece)}
          />
        </li>
      }
    </ul>
    <h2>"Your markets"</h2>
    if library.saved.is_empty() {
      <p class="muted">"Those that you save are kept here, in this browser."</p>
    }
    <ul class="markets saved" tabindex="-1">
      for entry in library.saved key entry.0 {
        (name, piece) = entry
        <li>
          <MarketButton
            name={name}
            about={summary(piece)}
            market={piece.market}
            on.click={open(piece)}
          />
          <button
            class="ghost icon"
            aria-label="Delete {name}"
            on.click={library.delete(name, piece)}
          >
            <Icon name={icons.trash_2}/>
          </button>
        </li>
      }
    </ul>
    <SaveForm/>
    <footer><button on.click={on.close()}>"Close"</button></footer>
  </Dialog>
}

fn summary(piece: Piece) -> Text {
  stalls = piece.market.stalls.count(stall => stall is not none)
  "{stalls.with_noun("stall", "stalls")} and {piece.market.tarps.size.with_noun("tarp", "tarps")}"
}

view SaveForm() {
  var name = ""

  fn save() {
    if @name.is_blank() { return }
    if library.save_by_name(@name.trim(), editor.settled) { @name = "" }
  }

  <form class="field-row" on.submit={save()}>
    <label>"Name this market" <input maxlength="40" value={edit @name}/></label>
    <button class="primary" disabled={@name.is_blank()}>
      if library.has(@name.trim()) { "Replace" } else { "Save" }
    </button>
  </form>
}

view MarketButton(name: Str, about: Str, market: Market, ...button) {
  <button class="plain market" aria-label="Open {name}" ...>
    <svg viewBox="-1 -1.2 17 10" aria-hidden="true">
      for spot in spots key spot.index() {
        if market.ware_at(spot) is some(ware) {
          <circle cx={spot.column} cy={1.55 * F64(spot.terrace)} r="0.48" fill={dot_color(ware)}/>
        }
      }
      for index, timed in market.tarps key index {
        tarp = timed.tarp
        <path
          d="M{tarp.left} {1.55 * F64(tarp.terrace)}m-0.5 -0.7h{tarp.width}"
          stroke="#1d2b53"
          stroke-width="0.35"
        />
      }
    </svg>
    <span><b>{name}</b><small>{about}</small></span>
  </button>
}
