// The piece that's being made, and the hand that's making it.
import router
import storage
import extra/undo
import ../rules/code { decode, encode }
import ../rules/gesture { Gesture, Tool }
import ../rules/market { Stall }
import ../rules/piece { Piece, Tempo }
import ../rules/place { Place }
import ../rules/presets { big_market }
import ../rules/scope { Scope }
import ../rules/storm { Bar }
import ../rules/timed_tarp { TimedTarp }
import ./library

// A draft keeps its number when it's changed, and one that's opened in its place gets the next.
// It has the picked tarp, so that undoing a change to that tarp's bars leaves it picked.
data Draft { piece: Piece, number: Int = 0, picked: TimedTarp? = none }

live autosave = storage.slot<Text>("piece", "")
live autosaved = decode(@autosave.value) else big_market
var draft = Draft { piece: @autosaved }

// The draft's number and the code, as this tab last read or wrote the autosave.
var last_saved = (0, copy @autosave.value)

// The piece as it was after the last finished change.
pub live settled = @draft.piece
pub var tool = Tool.tarp
pub var is_from_bar = false

var gesture: Gesture? = none
var is_sliding = false
var history = undo.History<Draft>.new(max_steps: 200)

// What's seen and heard, which includes a drag that's still going on.
pub live piece = match @gesture {
  some(held) => Piece { ..@settled, market: held.applied_to(@settled.market) }
  none => @settled
}

pub live picked = @settled.market.tarps.first_where(it => it == @draft.picked)
pub live is_dragging = @gesture is not none
pub live can_undo = @history.can_undo()
pub live can_redo = @history.can_redo()

pub fn choose(chosen: Tool) {
  @tool = chosen
  if chosen is not :pick { drop_pick() }
}

pub fn drop_pick() { @draft.picked = none }
pub fn toggle_from_bar() { @is_from_bar = not @is_from_bar }

pub fn press(place: Place, bar: Bar) {
  @gesture = Gesture(@tool, place, scope: Scope { bar, is_from_bar: @is_from_bar })
  if @tool is :pick {
    @draft.picked = @settled.market.tarp_over(place.nearest_spot(), bar)
  }
}

pub fn drag_to(place: Place) {
  if edit @gesture is some(held) { held.move_to(place) }
}

// Returns the stall to be heard, if the gesture set one out.
pub fn release() -> Stall? {
  stall = @gesture?.stall_set_out(@settled.market)
  change_to(@piece)
  stall
}

pub fn cancel_drag() { @gesture = none }

pub fn change_to(next: Piece) {
  if show(Draft { ..@draft, piece: next }) { finish_change() }
}

pub fn set_bars(first: Int, last: Int) {
  timed = @picked else return
  var next = copy @draft
  next.picked = next.piece.market.set_bars(timed, first, last)
  if show(next) { finish_change() }
}

pub fn open(other: Piece) {
  if visit(other) { finish_change() }
}

// Opens a piece without saving it.
pub fn visit(other: Piece) -> ignorable Bool {
  show(Draft { piece: other, number: @draft.number + 1 })
}

// Opens the piece that a reload would. A change to it then goes on from the version that's saved.
pub fn reopen_autosave() {
  visit(@autosaved)
  @last_saved = (@draft.number, @autosave.value)
}

// Returns whether it's a different piece.
fn show(next: Draft) -> Bool {
  cancel_drag()
  if next.piece == @settled { return false }
  @history.record(@draft)
  @draft = next
  @is_sliding = false
  true
}

// A run of changes to the tempo is one step to undo.
pub fn slide_tempo(tempo: Tempo) {
  if not @is_sliding { @history.record(@draft) }
  @draft.piece.tempo = tempo
  finish_change()
  @is_sliding = true
}

pub fn undo_change() {
  if @is_dragging { return cancel_drag() }
  if @history.undo(edit @draft) { finish_change() }
}

pub fn redo_change() {
  cancel_drag()
  if @history.redo(edit @draft) { finish_change() }
}

fn finish_change() {
  @is_sliding = false

  // Only this draft's own last version may be written over. Anything else is another market, or
  // another tab's work.
  if @last_saved != (@draft.number, @autosave.value) and decode(@autosave.value) is some(other) {
    if other != @settled { library.set_aside(other) }
  }

  code = encode(@settled)
  @autosave.set(code)
  @last_saved = (@draft.number, code)

  // A shared link would otherwise bring its own market back at the next reload.
  if not router.fragment().is_empty() { router.replace("/") }
}
