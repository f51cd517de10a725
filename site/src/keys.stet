// The keyboard's shortcuts.
import page
import widgets/shortcuts { Command }
import ./build_desk
import ./loop_desk
import ./ride

pub type Shortcut = run | step | step_back | rewind | undo | redo

pub const commands: List<Command<Shortcut>> = [
  Command { id: :run, label: "Run or pause", keys: "r" },
  Command { id: :step, label: "Step", keys: "s" },
  Command { id: :step_back, label: "Step back", keys: "a" },
  Command { id: :rewind, label: "Rewind", keys: "w" },
  Command { id: :undo, label: "Undo", keys: "mod+z" },
  Command { id: :redo, label: "Redo", keys: "mod+shift+z" },
]

// A select counts as a text field, where a letter picks the choice that starts with it. Until its
// list is opened, our letters are kept from it, even with Shift, and act as they do elsewhere.
pub fn taken_from_choice(event: KeyEvent) -> KeyEvent {
  if not is_on_closed_choice() { return event }
  is_ours = commands.any(command => command.keys == event.key.lower_ascii())
  if is_ours and not (event.ctrl or event.meta or event.alt) { event.prevent_default() }
  KeyEvent { ..event, in_text_field: false }
}

// Inside `:is`, a browser that doesn't know `:open` ignores it.
fn is_on_closed_choice() -> Bool {
  page.exists("select:focus") and not page.exists("select:is(:open)")
}

// Run is a switch, so a held key's repeats would flick it on and off.
pub fn obey(shortcut: Shortcut, is_repeat: Bool) {
  match shortcut {
    :run => if not is_repeat { ride.run_or_pause() }
    :step => ride.step()
    :step_back => ride.step_back()
    :rewind => ride.wind_to(0)
    :undo => if build_desk.is_open { build_desk.undo() } else { loop_desk.undo() }
    :redo => if build_desk.is_open { build_desk.redo() } else { loop_desk.redo() }
  }
}
