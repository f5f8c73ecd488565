// The notes that are being played, on the piano or by typing.
import ../board/piano { key_typed_by }
import ../synth/hands { Finger, Hands }
import ./player

pub const lowest_octave = -3
pub const highest_octave = 1

pub var hands = Hands()
pub var octave = 0

pub live playing = @hands.playing()

pub fn note_of(key_number: Int) -> Int { 12 * @octave + key_number }

pub fn press(finger: Finger, key_number: Int) {
  @hands.press(finger, note_of(key_number))
  player.wake()
}

pub fn lift(finger: Finger) { @hands.lift(finger) }

pub fn toggle_hold() {
  @hands.is_holding = not @hands.is_holding
  player.wake()
}

pub fn shift_octave(by: Int) {
  @octave = (@octave + by).clamp(lowest_octave, highest_octave)
}

// Gives false if the key isn't one of the piano's.
pub fn play_typed(event: KeyEvent) -> Bool {
  // A Mac doesn't report keys that are let go while Command is down.
  if event.meta { @hands.lift_all() }
  if event.ctrl or event.meta or event.alt { return false }
  number = key_typed_by(event.code) else return false
  if not event.repeat { press(:typed(event.code), number) }
  true
}

// Nor does any browser report a key that's let go in another window.
task lift_on_leaving {
  loop {
    await Window.wait_for(["blur"])
    @hands.lift_all()
  }
}
