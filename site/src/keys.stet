// The keyboard's shortcuts.
import widgets/shortcuts { Command }
import ./playback
import ./selection
import ./tools
import ./workshop

pub type Shortcut = play | remove | back_out | undo | redo

pub const commands: List<Command<Shortcut>> = [
  Command { id: :play, label: "Let go, or pause", keys: "p" },
  Command { id: :remove, label: "Remove the picked bracket", keys: "delete" },
  Command { id: :remove, label: "Remove it with Backspace", keys: "backspace" },
  Command { id: :back_out, label: "Cancel a drag, or unpick", keys: "escape" },
  Command { id: :undo, label: "Undo", keys: "mod+z" },
  Command { id: :redo, label: "Redo", keys: "mod+shift+z" },
]

var listener = shortcuts.Listener()

pub fn press(event: KeyEvent) {
  shortcut = @listener.press(event, commands) else return
  match shortcut {
    :play => playback.toggle()
    :remove => tools.remove_picked()
    :back_out => {
      workshop.discard_draft()
      selection.pick(selection.lane, none)
    }
    :undo => workshop.undo()
    :redo => workshop.redo()
  }
}
