// The piece that's being made, and the hand that's making it.
import router
import storage
import extra/undo
import ../rules/code { decode, encode }
import ../rules/gesture { Gesture, Tool }
import ../rules/grid { Spot }
import ../rules/piece { Piece, Tempo }
import ../rules/presets { big_market }

live autosave = storage.slot<Text>("piece", "")

// The piece as it was after the last finished change.
pub var settled = decode(@autosave.value) else big_market
pub var tool = Tool.tarp

var gesture: Gesture? = none
var is_sliding = false
var history = undo.History<Piece>.new(max_steps: 200)

// What's seen and heard, which includes a drag that's still going on.
pub live piece = match @gesture {
  some(held) => Piece { ..@settled, market: held.applied_to(@settled.market) }
  none => @settled
}

pub live is_dragging = @gesture is not none
pub live can_undo = @history.can_undo()
pub live can_redo = @history.can_redo()

pub fn choose(chosen: Tool) { @tool = chosen }

pub fn press(spot: Spot) { @gesture = Gesture(@tool, spot) }

pub fn drag_to(terrace: Int, column: Int) {
  if edit @gesture is some(held) { held.move_to(terrace, column) }
}

pub fn release() { change_to(@piece) }
pub fn cancel_drag() { @gesture = none }

pub fn change_to(next: Piece) {
  if visit(next) { finish_change() }
}

// Shows a piece without saving it, and returns whether it's a different one.
pub fn visit(next: Piece) -> ignorable Bool {
  cancel_drag()
  if next == @settled { return false }
  @history.record(@settled)
  @settled = next
  @is_sliding = false
  true
}

// A run of changes to the tempo is one step to undo.
pub fn slide_tempo(tempo: Tempo) {
  if not @is_sliding { @history.record(@settled) }
  @settled.tempo = tempo
  finish_change()
  @is_sliding = true
}

pub fn undo_change() {
  if @is_dragging { return cancel_drag() }
  if @history.undo(edit @settled) { finish_change() }
}

pub fn redo_change() {
  cancel_drag()
  if @history.redo(edit @settled) { finish_change() }
}

fn finish_change() {
  @is_sliding = false
  @autosave.set(encode(@settled))

  // A shared link would otherwise bring its own market back at the next reload.
  if not router.fragment().is_empty() { router.replace("/") }
}
