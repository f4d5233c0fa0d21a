// Pieces that come from somewhere else: the shelf of saved markets, and shared links.
import json { Json }
import router
import storage
import widgets/toasts

import ../rules/code { decode, encode }
import ../rules/piece { Piece }
import ../rules/presets { presets }
import ./editor
import ./player

pub const no_room = "The browser's storage is full or blocked."

// Each saved market's code, by its name.
data Shelf is Json { codes: Map<Text, Text> = Map() }

live shelf = storage.slot("shelf", Shelf {})

pub live saved =
  @shelf.value.codes.keys().filter_map(name => (copy name, try decode(@shelf.value.codes[name])))

pub fn has(name: Str) -> Bool { @shelf.value.codes.has(name) }

// Returns whether it was stored.
pub fn save(name: Str, piece: Piece) -> Bool {
  replaced = decode(@shelf.value.codes.get(name) else "")
  if not shelve(name, piece) {
    warn("{name} couldn't be saved.")
    return false
  }

  if replaced is some(earlier) and earlier != piece {
    offer_back("Replaced {name}", "Keep both", name, earlier)
  }

  true
}

pub fn delete(name: Text, piece: Piece) {
  if change_shelf((edit it) => it.codes.retain((other, _) => other != name)) {
    offer_back("Deleted {name}", "Put it back", name, piece)
  } else {
    warn("{name} couldn't be deleted.")
  }
}

// Finds a name for a market that's about to be written over, unless it can be opened again anyway.
// Returns false if its copy couldn't be stored.
pub fn set_aside(piece: Piece) -> Bool {
  @shelf.read_again()
  if presets.any(it => it.piece == piece) or @saved.any(it => it.1 == piece) { return true }
  var number = 1
  while has("Unsaved market {number}") { number += 1 }
  name = "Unsaved market {number}"
  if not shelve(name, piece) { return false }
  toasts.show("Your earlier market is kept in Markets, as {name}.")
  true
}

fn shelve(name: Str, piece: Piece) -> Bool {
  change_shelf((edit it) => it.codes[name] = encode(piece))
}

// Returns whether the change was stored. The slot's own `change` would go on showing one that the
// browser had refused, so the slot is only read.
fn change_shelf(make_change: fn(edit Shelf)) -> Bool {
  @shelf.read_again()
  if @shelf.is_unreadable
      and not Storage.set(:local, "shelf.unread", Storage.get(:local, "shelf")) {
    return false
  }

  var next = copy @shelf.value
  make_change(edit next)
  is_stored = Storage.set(:local, "shelf", json.encode(next))
  @shelf.read_again()
  is_stored
}

fn warn(what_failed: Str) {
  toasts.show("{what_failed} {no_room}", kind: :warning, duration: 10s)
}

action offer_back(notice: Text, button: Text, name: Text, piece: Piece) {
  overlap if running

  while await toasts.show_with_button(notice, button) {
    // Another market may have the name by now.
    var free_name = copy name
    while has(free_name) { free_name += " (earlier)" }
    if shelve(free_name, piece) { return }
    warn("{free_name} couldn't be saved.")
  }
}

pub fn open(piece: Piece) {
  editor.open(piece)
  player.jump_to(0)
}

task follow_link {
  restart on router.fragment()

  if router.fragment().is_empty() {
    // A change to a linked market takes the link out of the address too, and plays on.
    if router.arrival is not :back_forward { return }
    editor.reopen_autosave()
    player.jump_to(0)
  } else if decode(router.fragment()) is some(piece) {
    editor.visit(piece)
    player.jump_to(0)
  } else {
    toasts.show(
      "That link is damaged or cut short, so its market couldn't be opened.",
      kind: :warning,
      duration: 15s,
    )
  }
}
