import widgets/shortcuts { Command, Listener }
import ../rules/gesture { Tool }
import ../rules/market { Ware }
import ../state/editor
import ../state/player

type Action = play | stay | choose(Tool) | from_bar | undo | redo | cancel_drag

const ware_commands = Ware.all.map(ware => {
  Command { id: Action.choose(:stall(ware)), label: ware.label, keys: "{Int(ware) + 1}" }
})

const commands = ware_commands + [
  Command { id: Action.choose(:tarp), label: "Tarpaulin", keys: "t" },
  Command { id: Action.choose(:broom), label: "Broom", keys: "b" },
  Command { id: Action.choose(:pick), label: "Set bars", keys: "e" },
  Command { id: Action.from_bar, label: "From this bar", keys: "f" },
  Command { id: Action.play, label: "Play or pause", keys: "p" },
  Command { id: Action.stay, label: "Stay in this part", keys: "s" },
  Command { id: Action.undo, label: "Undo", keys: "mod+z" },
  Command { id: Action.redo, label: "Redo", keys: "mod+shift+z" },
  Command { id: Action.cancel_drag, label: "Give up a drag", keys: "escape" },
]

var listener = Listener()

pub fn press(event: KeyEvent) {
  // Space isn't one of the commands, because it has to go on pressing a button that has the focus.
  if event.key == " " and event.target_is_self {
    event.prevent_default()
    if not event.repeat { player.toggle() }
  }

  run_command(event)
}

// A list counts as a text field, so it would take a command's letter and jump to an option. This
// gives that key to the command, even as a capital, and leaves the others to the list.
pub fn press_in_list(event: KeyEvent) {
  if event.in_text_field and event.key.size == 1 {
    run_command(KeyEvent { ..event, in_text_field: false, shift: false })
  }
}

fn run_command(event: KeyEvent) {
  match @listener.press(event, commands) else return {
    :choose(tool) => editor.choose(tool)
    :from_bar => if not event.repeat { editor.toggle_from_bar() }
    :play => if not event.repeat { player.toggle() }
    :stay => if not event.repeat { player.toggle_loop() }
    :undo => editor.undo_change()
    :redo => editor.redo_change()
    :cancel_drag => editor.cancel_drag()
  }
}

pub view KeySheet() { <shortcuts.Sheet commands={commands}/> }
