// All that's kept in the browser: the autosave, which has the market that was changed last, and the
// shelf of markets that have names.
//
// No market is lost to another, because `autosave` is the only way to write over the one that's
// stored, and it first sees that a copy is on the shelf.
import json { Json }
import storage
import widgets/toasts

import ../rules/code { decode, encode }
import ../rules/piece { Piece }
import ../rules/presets { big_market, presets }
import ./editor { Draft }

const no_room = "The browser's storage is full or blocked."
const autosave_key = "piece"
const shelf_key = "shelf"

// Each saved market's code, by its name.
data Shelf is Json { codes: Map<Text, Text> = Map() }

// These slots are only read, and `write` stores what goes in them. A slot's own `set` or `change`
// would go on showing a value that the browser had refused, and would then miss other tabs' saves.
live autosave_slot = storage.slot<Text>(autosave_key, "")
live shelf_slot = storage.slot(shelf_key, Shelf {})

// A draft, and a code that the autosave has held for it.
data SavedVersion { draft_number: Int, code: Text }

// What the autosave had when this tab last read or wrote it.
var last_seen = SavedVersion { draft_number: 0, code: @autosave_slot.value }

// The draft that was changed last, if it couldn't be saved.
var unsaved: Draft? = none

live codes = @shelf_slot.value.codes
pub live saved = @codes.keys().filter_map(name => (copy name, try decode(@codes[name])))

pub fn autosaved() -> Piece { decode(@autosave_slot.value) else big_market }

// The draft counts as unsaved until it's seen to be stored.
pub fn autosave(draft: Draft) {
  earlier = replace(edit @unsaved, copy draft)

  // Only this draft's own last version may be written over without a copy. Anything else is another
  // market, or another tab's work.
  stored = SavedVersion { draft_number: draft.number, code: stored_code() }
  if stored != @last_seen and decode(stored.code) is some(other) {
    if other != draft.piece and not set_aside(other) { return }
  }

  // There may be room by now for a market that was never stored.
  if earlier is some(other) and other.number != draft.number and other.piece != draft.piece {
    _ = set_aside(other.piece)
  }

  // A refusal doesn't matter if this very code is stored already.
  code = encode(draft.piece)
  _ = write(autosave_key, json.encode(code), @autosave_slot.is_unreadable)
  if stored_code() != code { return }
  @last_seen = SavedVersion { draft_number: draft.number, code }
  @unsaved = none
}

// Shows what a reload would, or the draft that couldn't be saved. A change then goes on from the
// saved version, and needs no copy of it.
pub fn reopen_last_changed() {
  if @unsaved is some(last_changed) { return editor.replace_draft(last_changed, :from_address) }

  @autosave_slot.read_again()
  editor.open(autosaved(), :from_address)
  @last_seen = SavedVersion { draft_number: editor.draft.number, code: @autosave_slot.value }
}

task warn_of_unsaved {
  run while @unsaved?.number == editor.draft.number
  restart on editor.draft.number

  warning = "This market isn't being saved. {no_room}"
  while await toasts.show_with_button(warning, "Try again", kind: :warning, duration: 0s) {
    autosave(editor.draft)
  }
}

pub fn has(name: Str) -> Bool { @codes.has(name) }

// Returns whether it was stored.
pub fn save_by_name(name: Str, piece: Piece) -> Bool {
  replaced = decode(@codes.get(name) else "")
  if not shelve(name, piece) {
    warn("{name} couldn't be saved.")
    return false
  }

  if replaced is some(earlier) and earlier != piece {
    offer_back("Replaced {name}", "Keep both", name, earlier)
  }

  true
}

pub fn delete(name: Text, piece: Piece) {
  if change_shelf((edit it) => it.codes.retain((other, _) => other != name)) {
    offer_back("Deleted {name}", "Put it back", name, piece)
  } else {
    warn("{name} couldn't be deleted.")
  }
}

action offer_back(notice: Text, button: Text, name: Text, piece: Piece) {
  overlap if running

  while await toasts.show_with_button(notice, button) {
    // Another market may have the name by now.
    var free_name = copy name
    while has(free_name) { free_name += " (earlier)" }
    if shelve(free_name, piece) { return }
    warn("{free_name} couldn't be saved.")
  }
}

fn warn(what_failed: Str) {
  toasts.show("{what_failed} {no_room}", kind: :warning, duration: 10s)
}

// Finds a name for a market that's about to be written over, unless it can be opened again anyway.
// Returns false if its copy couldn't be stored.
fn set_aside(piece: Piece) -> Bool {
  @shelf_slot.read_again()
  if presets.any(it => it.piece == piece) or @saved.any(it => it.1 == piece) { return true }
  var number = 1
  while has("Unsaved market {number}") { number += 1 }
  name = "Unsaved market {number}"
  if not shelve(name, piece) { return false }
  toasts.show("Your earlier market is kept in Markets, as {name}.")
  true
}

fn shelve(name: Str, piece: Piece) -> Bool {
  change_shelf((edit it) => it.codes[name] = encode(piece))
}

// Returns whether the change was stored.
fn change_shelf(make_change: fn(edit Shelf)) -> Bool {
  @shelf_slot.read_again()
  var next = copy @shelf_slot.value
  make_change(edit next)
  is_stored = write(shelf_key, json.encode(next), @shelf_slot.is_unreadable)
  @shelf_slot.read_again()
  is_stored
}

fn stored_code() -> Text {
  @autosave_slot.read_again()
  @autosave_slot.value
}

// Returns whether the browser took it. What's there is copied first if it can't be read.
fn write(key: Str, text: Str, is_unreadable: Bool) -> Bool {
  if is_unreadable and not Storage.set(:local, "{key}.unread", Storage.get(:local, key)) {
    return false
  }

  Storage.set(:local, key, text)
}
