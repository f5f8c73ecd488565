// The circuits that play notes. Each gives a pitch and a gate.

// A pitch signal is 0 at middle C, and 1 two octaves above it.
pub const semitones_per_unit = 24.0

// What the player's hands are doing. `note` is in semitones from middle C, and `strikes` counts the
// keys that have been pressed, so that a quick tap isn't missed between two looks.
pub data Playing { note: Int = 0, is_down: Bool = false, strikes: Int = 0 }

pub type Keys { pub readonly pitch: F64 = 0.0, strikes: Int, hold_for: F64 = 0.0 }

const shortest_note = 0.03

pub fn Keys.new(playing: Playing) -> Keys {
  Keys { pitch: F64(playing.note) / semitones_per_unit, strikes: playing.strikes }
}

// Slides the pitch toward the note in about `glide` seconds, and gives the gate.
pub fn Keys.next(edit self, playing: Playing, glide: F64, rate: F64) -> F64 {
  target = F64(playing.note) / semitones_per_unit
  @pitch += (target - @pitch) * min(1.0, 4.6 / (glide * rate))
  if (target - @pitch).abs() < 1e-6 { @pitch = target }

  // The gate drops for one sample at each new key, so that an envelope starts again.
  if playing.strikes != @strikes {
    @strikes = playing.strikes
    @hold_for = shortest_note * rate
    return 0.0
  }

  @hold_for = max(0.0, @hold_for - 1.0)
  if playing.is_down or @hold_for > 0.0 { 1.0 } else { 0.0 }
}

// `phase` is how much of the current step has passed.
pub type Sequencer { pub readonly step: Int = 0, phase: F64 = 0.0 }
  claim 0 <= @step < 8

pub fn Sequencer.new() -> Sequencer { Sequencer {} }

// Plays two steps to a beat, and gives the gate, which is high for `length` of each step.
pub fn Sequencer.next(edit self, tempo: F64, length: F64, rate: F64) -> F64 {
  @phase += tempo / 30.0 / rate
  if @phase >= 1.0 {
    @phase -= 1.0
    @step = (@step + 1) % 8
  }

  if @phase < length { 1.0 } else { 0.0 }
}
