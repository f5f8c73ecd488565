// The keyboard shortcuts. The piano has the two rows of letters above these.
import widgets/shortcuts { Command, Listener }
import ./arranging
import ./keys
import ./looking
import ./player
import ./plugging

pub type Deed = octave_down | octave_up | hold | mute | let_go | undo | redo

pub const all: List<Command<Deed>> = [
  Command { id: :octave_down, label: "Play an octave lower", keys: "z" },
  Command { id: :octave_up, label: "Play an octave higher", keys: "x" },
  Command { id: :hold, label: "Hold the last note", keys: "c" },
  Command { id: :mute, label: "Turn the sound on or off", keys: "m" },
  Command {
    id: :let_go,
    label: "Put back the cord in your hand, or end a close look",
    keys: "escape",
  },
  Command { id: :undo, label: "Undo", keys: "mod+z" },
  Command { id: :redo, label: "Redo", keys: "mod+shift+z" },
]

var listener = Listener()

// On some layouts a shortcut's letter is under a piano key, and then the piano has it.
pub fn key_down(event: KeyEvent) {
  if keys.play_typed(event) { return }
  if @listener.press(event, all) is some(deed) and (not event.repeat or deed is :undo | :redo) {
    run(deed)
  }
}

fn run(deed: Deed) {
  match deed {
    :octave_down => keys.shift_octave(-1)
    :octave_up => keys.shift_octave(1)
    :hold => keys.toggle_hold()
    :mute => player.toggle()
    :let_go => {
      if plugging.held is none { looking.close() }
      plugging.cancel()
    }
    :undo => arranging.undo()
    :redo => arranging.redo()
  }
}
