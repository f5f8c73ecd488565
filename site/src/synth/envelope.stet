// The rise and fall of a note.

// A gate counts as high above this, so a wave can open one as well as a key can.
pub const gate_threshold = 0.1

// The times are in samples, and `sustain` is a level from 0 to 1.
pub data Contour { attack: F64, decay: F64, sustain: F64, release: F64 }

type Stage = rising | held | released

// `has_peaked` says whether the latest note got to the top of its rise.
pub type Envelope {
  stage: Stage = :released,
  level: F64 = 0.0,
  pub readonly has_peaked: Bool = false,
}

pub fn Envelope.new() -> Envelope { Envelope {} }

pub fn Envelope.next(edit self, gate: F64, contour: Contour) -> F64 {
  if gate <= gate_threshold { @stage = :released } else if @stage == :released { @stage = :rising }
  match @stage {
    :rising => {
      @level = min(1.0, @level + 1.0 / contour.attack)
      @has_peaked = @level == 1.0
      if @has_peaked { @stage = :held }
    }
    :held => @fall_toward(contour.sustain, contour.decay)
    :released => @fall_toward(0.0, contour.release)
  }

  @level
}

// It gets about 99% of the way in the time that's given.
fn Envelope.fall_toward(edit self, target: F64, samples: F64) {
  @level += (target - @level) * 4.6 / samples
  if (target - @level).abs() < 0.0001 { @level = target }
}
