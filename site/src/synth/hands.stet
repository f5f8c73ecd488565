// Which keys are held. The synthesizer plays one note at a time, which is the newest of them.
import ./notes { Playing }

pub type Finger = typed(code: Text) | pointer(id: Int) | button(number: Int)

data Press { finger: Finger, note: Int }

// With `is_holding`, the last note goes on after its key is let go.
pub type Hands {
  presses: List<Press> = [],
  note: Int = 0,
  strikes: Int = 0,
  pub is_holding: Bool = false,
}

pub fn Hands.new() -> Hands { Hands {} }

pub fn Hands.playing(self) -> Playing {
  Playing { note: @note, is_down: @is_holding or not @presses.is_empty(), strikes: @strikes }
}

pub fn Hands.is_pressing(self, finger: Finger) -> Bool {
  @presses.any(press => press.finger == finger)
}

// A finger that's already down slides to the new note.
pub fn Hands.press(edit self, finger: Finger, note: Int) {
  if @presses.has(Press { finger, note }) { return }
  @presses.retain(press => press.finger != finger)
  @presses.push(Press { finger, note })
  @note = note
  @strikes += 1
}

pub fn Hands.lift(edit self, finger: Finger) {
  @presses.retain(press => press.finger != finger)
  if @presses.last() is some(press) { @note = press.note }
}

pub fn Hands.lift_all(edit self) { @presses.clear() }
