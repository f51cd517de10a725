// The keyboard's shortcuts.
import widgets/shortcuts { Command }
import ./game

pub type Shortcut = run | step | step_back | rewind | undo | redo

pub const commands: List<Command<Shortcut>> = [
  Command { id: :run, label: "Run or pause", keys: "r" },
  Command { id: :step, label: "Step", keys: "s" },
  Command { id: :step_back, label: "Step back", keys: "a" },
  Command { id: :rewind, label: "Rewind", keys: "w" },
  Command { id: :undo, label: "Undo", keys: "mod+z" },
  Command { id: :redo, label: "Redo", keys: "mod+shift+z" },
]

// Run is a switch, so a held key's repeats would flick it on and off.
pub fn obey(shortcut: Shortcut, is_repeat: Bool) {
  match shortcut {
    :run => if not is_repeat { game.run_or_pause() }
    :step => game.step()
    :step_back => game.step_back()
    :rewind => game.wind_to(0)
    :undo => if game.is_building { game.undo_design() } else { game.undo_edit() }
    :redo => if game.is_building { game.redo_design() } else { game.redo_edit() }
  }
}
