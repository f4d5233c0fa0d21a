import widgets/shortcuts { Command, Listener }
import ../rules/gesture { Tool }
import ../rules/market { Ware }
import ../state/editor

type Action = choose(Tool) | undo | redo | cancel_drag

const ware_commands = Ware.all.map(ware => {
  Command { id: Action.choose(:stall(ware)), label: ware.label, keys: "{Int(ware) + 1}" }
})

const commands = ware_commands + [
  Command { id: Action.choose(:tarp), label: "Tarpaulin", keys: "t" },
  Command { id: Action.choose(:broom), label: "Broom", keys: "b" },
  Command { id: Action.undo, label: "Undo", keys: "mod+z" },
  Command { id: Action.redo, label: "Redo", keys: "mod+shift+z" },
  Command { id: Action.cancel_drag, label: "Give up a drag", keys: "escape" },
]

var listener = Listener()

pub fn press(event: KeyEvent) {
  match @listener.press(event, commands) else return {
    :choose(tool) => editor.choose(tool)
    :undo => editor.undo_change()
    :redo => editor.redo_change()
    :cancel_drag => editor.cancel_drag()
  }
}
