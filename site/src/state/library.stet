// Pieces that come from somewhere else: the shelf of saved markets, and shared links.
import json { Json }
import router
import storage
import widgets/toasts

import ../rules/code { decode, encode }
import ../rules/piece { Piece }
import ./editor
import ./player

// Each saved market's code, by its name.
data Shelf is Json { codes: Map<Text, Text> = Map() }

live shelf = storage.slot("shelf", Shelf {})

pub live saved =
  @shelf.value.codes.keys().filter_map(name => (copy name, try decode(@shelf.value.codes[name])))

pub fn has(name: Str) -> Bool { @shelf.value.codes.has(name) }

pub fn save(name: Str, piece: Piece) {
  code = encode(piece)
  @shelf.change(it => it.codes[name] = copy code)
}

pub action delete(name: Text, piece: Piece) {
  overlap if running

  _ = @shelf.change(it => it.codes.retain((other, _) => other != name))
  if await toasts.show_with_button("Deleted {name}", "Put it back") {
    // The name may have been given to another market meanwhile.
    var free_name = copy name
    while has(free_name) { free_name += " (earlier)" }
    save(free_name, piece)
  }
}

pub fn open(piece: Piece) {
  editor.change_to(piece)
  player.jump_to(0)
}

task follow_link {
  restart on router.fragment()

  if router.fragment().is_empty() { return }
  if decode(router.fragment()) is some(piece) {
    editor.visit(piece)
    player.jump_to(0)
  } else {
    toasts.show(
      "That link is damaged or cut short, so its market couldn't be opened.",
      kind: :warning,
      duration: 15s,
    )
  }
}
