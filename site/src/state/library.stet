// Pieces that come from somewhere else: the shelf of saved markets, and shared links.
import json { Json }
import router
import storage
import widgets/toasts

import ../rules/code { decode, encode }
import ../rules/piece { Piece }
import ../rules/presets { presets }
import ./editor
import ./player

// Each saved market's code, by its name.
data Shelf is Json { codes: Map<Text, Text> = Map() }

live shelf = storage.slot("shelf", Shelf {})

pub live saved =
  @shelf.value.codes.keys().filter_map(name => (copy name, try decode(@shelf.value.codes[name])))

pub fn has(name: Str) -> Bool { @shelf.value.codes.has(name) }

pub fn save(name: Str, piece: Piece) {
  replaced = decode(@shelf.value.codes.get(name) else "")
  shelve(name, piece)
  if replaced is some(earlier) and earlier != piece {
    offer_back("Replaced {name}", "Keep both", name, earlier)
  }
}

pub fn delete(name: Text, piece: Piece) {
  _ = @shelf.change(it => it.codes.retain((other, _) => other != name))
  offer_back("Deleted {name}", "Put it back", name, piece)
}

// Finds a name for a market that's about to be written over, unless it can be opened again anyway.
pub fn set_aside(piece: Piece) {
  if presets.any(it => it.piece == piece) or @saved.any(it => it.1 == piece) { return }
  var number = 1
  while has("Unsaved market {number}") { number += 1 }
  name = "Unsaved market {number}"
  shelve(name, piece)
  toasts.show("Your earlier market is kept in Markets, as {name}.")
}

fn shelve(name: Str, piece: Piece) {
  code = encode(piece)
  @shelf.change(it => it.codes[name] = copy code)
}

action offer_back(notice: Text, button: Text, name: Text, piece: Piece) {
  overlap if running

  if await toasts.show_with_button(notice, button) {
    // Another market may have the name by now.
    var free_name = copy name
    while has(free_name) { free_name += " (earlier)" }
    shelve(free_name, piece)
  }
}

pub fn open(piece: Piece) {
  editor.open(piece)
  player.jump_to(0)
}

task follow_link {
  restart on router.fragment()

  if router.fragment().is_empty() {
    // A change to a linked market takes the link out of the address too, and plays on.
    if router.arrival is not :back_forward { return }
    editor.reopen_autosave()
    player.jump_to(0)
  } else if decode(router.fragment()) is some(piece) {
    editor.visit(piece)
    player.jump_to(0)
  } else {
    toasts.show(
      "That link is damaged or cut short, so its market couldn't be opened.",
      kind: :warning,
      duration: 15s,
    )
  }
}
