// The repeating waves that oscillators and slow waves make, and noise.
import math { tau }
import ../patch/kinds { Shape }

pub type Noise { state: u32 }

pub fn Noise.new(seed: Int) -> Noise { Noise { state: u32.wrap(seed + 1) *% 2654435761 } }

// This is a xorshift generator, scaled to run from -1 to 1.
pub fn Noise.next(edit self) -> F64 {
  @state ^= @state <<% 13
  @state ^= @state >> 17
  @state ^= @state <<% 5
  F64(@state) / 2147483648.0 - 1.0
}

// `phase` is how much of a cycle has passed, and `held` is the random shape's value for that cycle.
pub type Wave { phase: F64 = 0.0, held: F64 = 0.5, noise: Noise }

pub fn Wave.new(seed: Int) -> Wave { Wave { noise: Noise(seed) } }

// Moves on by `step` of a cycle, and gives the wave's height there.
pub fn Wave.next(edit self, shape: Shape, step: F64) -> F64 {
  @phase += step
  if @phase >= 1.0 {
    @phase -= 1.0
    @held = @noise.next()
  }

  match shape {
    :sine => (tau * @phase).sin()
    :triangle => 1.0 - 4.0 * (@phase - 0.5).abs()
    :saw => saw(@phase, step)
    :square => saw(if @phase < 0.5 { @phase + 0.5 } else { @phase - 0.5 }, step) - saw(@phase, step)
    :random => @held
  }
}

// A sheer drop would add out-of-tune whistles to high notes, so the samples on each side of it are
// rounded off. The method is known as PolyBLEP.
fn saw(phase: F64, step: F64) -> F64 {
  just_after = max(0.0, 1.0 - phase / step)
  just_before = max(0.0, 1.0 - (1.0 - phase) / step)
  2.0 * phase - 1.0 + just_after * just_after - just_before * just_before
}
