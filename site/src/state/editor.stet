// The piece that's being made, and the hand that's making it.
import extra/undo

import ../rules/gesture { Gesture, Tool }
import ../rules/market { Stall }
import ../rules/piece { Piece, Tempo }
import ../rules/place { Place }
import ../rules/scope { Scope }
import ../rules/storm { Bar }
import ../rules/timed_tarp { TimedTarp }
import ./library
import ./links
import ./player

// A draft keeps its number when it's changed, and one that's opened in its place gets a new one.
// It has the picked tarp, so that undoing a change to that tarp's bars leaves it picked.
pub data Draft { piece: Piece, number: Int = 0, picked: TimedTarp? = none }

// The ways in which a draft takes another's place: whether that makes a step for Undo, is saved,
// and restarts the storm even for the same market. Any other market restarts it, however it comes.
pub table Route | makes_a_step: Bool | is_saved: Bool | always_restarts: Bool {
  by_a_change   | true               | true           | false
  from_markets  | true               | true           | true
  from_address  | true               | false          | true
  from_history  | false              | true           | false
}

pub var draft = Draft { piece: library.autosaved() }
var drafts_opened = 0

// The piece as it was after the last finished change.
pub live settled = @draft.piece
pub var tool = Tool.tarp
pub var is_from_bar = false

var gesture: Gesture? = none
var is_sliding = false
var history = undo.History<Draft>.new(max_steps: 200)

// What's seen and heard, which includes a drag that's still going on.
pub live piece = match @gesture {
  some(held) => Piece { ..@settled, market: held.applied_to(@settled.market) }
  none => @settled
}

pub live picked = @settled.market.tarps.first_where(it => it == @draft.picked)
pub live is_dragging = @gesture is not none
pub live can_undo = @history.can_undo()
pub live can_redo = @history.can_redo()

pub fn choose(chosen: Tool) {
  @tool = chosen
  if chosen is not :pick { drop_pick() }
}

pub fn drop_pick() { @draft.picked = none }
pub fn toggle_from_bar() { @is_from_bar = not @is_from_bar }

pub fn press(place: Place, bar: Bar) {
  @gesture = Gesture(@tool, place, scope: Scope { bar, is_from_bar: @is_from_bar })
  if @tool is :pick {
    @draft.picked = @settled.market.tarp_over(place.nearest_spot(), bar)
  }
}

pub fn drag_to(place: Place) {
  if edit @gesture is some(held) { held.move_to(place) }
}

// Returns the stall to be heard, if the gesture set one out.
pub fn release() -> Stall? {
  stall = @gesture?.stall_set_out(@settled.market)
  change_to(@piece)
  stall
}

pub fn cancel_drag() { @gesture = none }

pub fn change_to(next: Piece) { replace_draft(Draft { ..@draft, piece: next }, :by_a_change) }

pub fn set_bars(first: Int, last: Int) {
  timed = @picked else return
  var next = copy @draft
  next.picked = next.piece.market.set_bars(timed, first, last)
  replace_draft(next, :by_a_change)
}

// A run of changes to the tempo is one step to undo.
pub fn slide_tempo(tempo: Tempo) {
  if not @is_sliding { @history.record(@draft) }
  @draft.piece.tempo = tempo
  save()
  @is_sliding = true
}

pub fn open(other: Piece, route: Route) {
  @drafts_opened += 1
  replace_draft(Draft { piece: other, number: @drafts_opened }, route)
}

pub fn undo_change() {
  if @is_dragging { return cancel_drag() }
  var earlier = copy @draft
  if @history.undo(edit earlier) { replace_draft(earlier, :from_history) }
}

pub fn redo_change() {
  cancel_drag()
  var later = copy @draft
  if @history.redo(edit later) { replace_draft(later, :from_history) }
}

// Every market arrives through here.
pub fn replace_draft(take next: Draft, route: Route) {
  cancel_drag()

  // The water on the hill belongs to one market, so another starts from bar 1.
  restarts = route.always_restarts or next.number != @draft.number

  // A step that would change nothing isn't taken.
  if not route.makes_a_step or next.piece != @settled {
    if route.makes_a_step { @history.record(@draft) }
    @draft = next
    @is_sliding = false
    if route.is_saved { save() }
  }

  if restarts { player.jump_to(0) }
}

fn save() {
  library.autosave(@draft)
  links.drop_from_address()
}
