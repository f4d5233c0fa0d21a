// The top layer of the picture, which takes the pointer and the keys.
import ../rules/grid { Spot }
import ../rules/market { Market }
import ../rules/place { Place }
import ../rules/storm { Bar }
import ../state/editor
import ../state/player
import ./layout {
  ledge_y, left_of, onto_hill, place_under, scene_width, tile_width, top_of, view_box,
}
import ./wares { WarePicture }

var cursor = Spot { terrace: 0, column: 0 }
var is_cursor_shown = false

// The pointer that's dragging. Other fingers are ignored until it lifts.
var pointer: Int? = none

pub view Board() {
  <svg
    class="board"
    class.over-market={@is_cursor_shown}
    viewBox={view_box}
    tabindex="0"
    role="application"
    aria-label="Market"
    aria-describedby="board-keys"
    on.pointerdown={press(event)}
    on.pointermove={move(event)}
    on.pointerup={if lift(event) { let_go() }}
    on.pointercancel={if lift(event) { editor.cancel_drag() }}
    on.pointerleave={@is_cursor_shown = false}
    on.keydown={press_key(event)}
    on.keyup={if event.key == "Shift" and @pointer is none { let_go() }}
    on.focus={if @pointer is none { @is_cursor_shown = true }}
    on.blur={leave()}
  >
    if @is_cursor_shown { <Cursor/> }
  </svg>
  <p id="board-keys" class="sr-only">
    "The arrow keys move, Enter uses the tool, and Shift with an arrow drags."
  </p>
  <p id="cursor-news" class="sr-only" aria-live="polite">
    {describe(@cursor, editor.piece.market, player.bar)}
  </p>
}

view Cursor() {
  <g transform="{onto_hill} translate({left_of(@cursor.column)} {top_of(@cursor.terrace)})">
    <rect
      width={tile_width}
      height={ledge_y}
      rx="6"
      fill="#fff4"
      stroke="#1d2b53"
      stroke-width="3"
    />
    if editor.tool is :stall(ware) and editor.piece.market.ware_at(@cursor) is none {
      <g transform="translate({tile_width / 2.0} {ledge_y})" opacity="0.4">
        <WarePicture ware={ware}/>
      </g>
    }
  </g>
}

fn describe(spot: Spot, market: Market, bar: Bar) -> Text {
  ware = market.ware_at(spot)?.label else "Nothing"
  tile = "Terrace {spot.terrace + 1}, step {spot.column + 1}: {ware}"
  over = market.tarp_over(spot, bar) else return tile
  bars = if over.is_up_throughout() { "" } else { ", in {over.bars_text()}" }
  "{tile}, under a tarp {over.tarp.width} wide that pours to the {over.tarp.lip.name}{bars}"
}

fn place_of(event: PointerEvent) -> Place {
  scale = scene_width / event.width
  place_under(event.x * scale, event.y * scale)
}

fn press(event: PointerEvent) {
  if event.button != 0 or editor.is_dragging { return }
  place = place_of(event)
  @cursor = place.spot() else return
  @pointer = event.id
  editor.press(place, player.bar)
}

fn move(event: PointerEvent) {
  if editor.is_dragging and @pointer != event.id { return }
  place = place_of(event)
  editor.drag_to(place)
  @cursor = place.nearest_spot()
  @is_cursor_shown = place.spot() is not none
}

// Returns whether this was the pointer that was dragging.
fn lift(event: PointerEvent) -> Bool {
  if @pointer != event.id { return false }
  @pointer = none
  true
}

fn let_go() {
  if editor.release() is some(stall) { player.audition(stall) }
}

fn leave() {
  editor.cancel_drag()
  @pointer = none
  @is_cursor_shown = false
}

fn press_key(event: KeyEvent) {
  if @pointer is not none or event.alt or event.ctrl or event.meta { return }
  match event.key {
    "ArrowLeft" => move_cursor(0, -1, event.shift)
    "ArrowRight" => move_cursor(0, 1, event.shift)
    "ArrowUp" => move_cursor(-1, 0, event.shift)
    "ArrowDown" => move_cursor(1, 0, event.shift)
    " " => if not event.repeat { player.toggle() }
    "Enter" if not event.repeat => {
      if not editor.is_dragging { editor.press(Place.middle_of(@cursor), player.bar) }
      let_go()
    }
    // The page's shortcut doesn't match while Shift is held.
    "Escape" if editor.is_dragging => editor.cancel_drag()
    else => return
  }

  @is_cursor_shown = true
  event.prevent_default()
}

fn move_cursor(down: Int, across: Int, drags: Bool) {
  next = Spot.at(@cursor.terrace + down, @cursor.column + across) else return
  if drags and not editor.is_dragging { editor.press(Place.middle_of(@cursor), player.bar) }
  @cursor = next
  editor.drag_to(Place.middle_of(@cursor))
}
