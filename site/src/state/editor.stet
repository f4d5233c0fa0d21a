// The piece that's being made, and the hand that's making it.
import extra/undo

import ../rules/gesture { Gesture, Tool }
import ../rules/market { Stall }
import ../rules/piece { Piece, Tempo }
import ../rules/place { Place }
import ../rules/scope { Scope }
import ../rules/storm { Bar }
import ../rules/timed_tarp { TimedTarp }
import ./library
import ./links
import ./player

// A draft keeps its number when it's changed, and one that's opened in its place gets a new one.
// It has the picked tarp, so that undoing a change to that tarp's bars leaves it picked.
pub data Draft { piece: Piece, number: Int = 0, picked: TimedTarp? = none }

pub var draft = Draft { piece: library.autosaved() }
var drafts_opened = 0

// The piece as it was after the last finished change.
pub live settled = @draft.piece
pub var tool = Tool.tarp
pub var is_from_bar = false

var gesture: Gesture? = none
var is_sliding = false
var history = undo.History<Draft>.new(max_steps: 200)

// What's seen and heard, which includes a drag that's still going on.
pub live piece = match @gesture {
  some(held) => Piece { ..@settled, market: held.applied_to(@settled.market) }
  none => @settled
}

pub live picked = @settled.market.tarps.first_where(it => it == @draft.picked)
pub live is_dragging = @gesture is not none
pub live can_undo = @history.can_undo()
pub live can_redo = @history.can_redo()

pub fn choose(chosen: Tool) {
  @tool = chosen
  if chosen is not :pick { drop_pick() }
}

pub fn drop_pick() { @draft.picked = none }
pub fn toggle_from_bar() { @is_from_bar = not @is_from_bar }

pub fn press(place: Place, bar: Bar) {
  @gesture = Gesture(@tool, place, scope: Scope { bar, is_from_bar: @is_from_bar })
  if @tool is :pick {
    @draft.picked = @settled.market.tarp_over(place.nearest_spot(), bar)
  }
}

pub fn drag_to(place: Place) {
  if edit @gesture is some(held) { held.move_to(place) }
}

// Returns the stall to be heard, if the gesture set one out.
pub fn release() -> Stall? {
  stall = @gesture?.stall_set_out(@settled.market)
  change_to(@piece)
  stall
}

pub fn cancel_drag() { @gesture = none }

pub fn change_to(next: Piece) {
  if show(Draft { ..@draft, piece: next }) { finish_change() }
}

pub fn set_bars(first: Int, last: Int) {
  timed = @picked else return
  var next = copy @draft
  next.picked = next.piece.market.set_bars(timed, first, last)
  if show(next) { finish_change() }
}

pub fn open(other: Piece) {
  if visit(other) { finish_change() }
  player.jump_to(0)
}

// Opens a piece without saving it.
pub fn visit(other: Piece) -> ignorable Bool {
  @drafts_opened += 1
  show(Draft { piece: other, number: @drafts_opened })
}

// Returns whether it's a different piece.
pub fn show(next: Draft) -> Bool {
  cancel_drag()
  if next.piece == @settled { return false }
  @history.record(@draft)
  @draft = next
  @is_sliding = false
  true
}

// A run of changes to the tempo is one step to undo.
pub fn slide_tempo(tempo: Tempo) {
  if not @is_sliding { @history.record(@draft) }
  @draft.piece.tempo = tempo
  finish_change()
  @is_sliding = true
}

pub fn undo_change() {
  if @is_dragging { return cancel_drag() }
  number = @draft.number
  if @history.undo(edit @draft) { finish_step_from(number) }
}

pub fn redo_change() {
  cancel_drag()
  number = @draft.number
  if @history.redo(edit @draft) { finish_step_from(number) }
}

// The water on the hill belongs to the draft that had `number`, so any other starts afresh.
fn finish_step_from(number: Int) {
  finish_change()
  if @draft.number != number { player.jump_to(0) }
}

fn finish_change() {
  @is_sliding = false
  library.autosave(@draft)
  links.drop_from_address()
}
