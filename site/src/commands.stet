// The keyboard's shortcuts.
import widgets/shortcuts { Command }
import ./state/dragging
import ./state/editor
import ./state/workspace { Tool }

pub type Action = undo | redo | remove | cancel | pick_up(Tool)

pub const listed: List<Command<Action>> = Tool.all.map(tool => Command {
  id: Action.pick_up(tool),
  label: "{tool.label} tool",
  keys: tool.keys,
})
  + [
    Command { id: Action.undo, label: "Undo", keys: "mod+z" },
    Command { id: Action.redo, label: "Redo", keys: "mod+shift+z" },
    Command { id: Action.remove, label: "Remove what's selected", keys: "delete" },
    Command { id: Action.cancel, label: "Call off a drag, or put down the tool", keys: "escape" },
  ]

// A Mac's delete key is Backspace.
const all = listed + [Command { id: Action.remove, label: "Remove", keys: "backspace" }]

var listener = shortcuts.Listener()

pub fn hear(event: KeyEvent) {
  action = @listener.press(event, all) else return
  match action {
    :undo => editor.step_back()
    :redo => editor.step_forward()
    :remove => workspace.remove_selected()
    :cancel => if editor.has_draft { dragging.cancel() } else { workspace.pick_up(:move) }
    :pick_up(tool) => workspace.pick_up(tool)
  }
}
