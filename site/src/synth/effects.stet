// The circuits that change a sound as it passes through.
import math { pi }
import ../patch/kinds { Band }

// This is a state-variable filter in its trapezoidal form, which stays stable however fast its
// cutoff is swept.
pub type Filter { middle: F64 = 0.0, low: F64 = 0.0 }

pub fn Filter.new() -> Filter { Filter {} }

// `cutoff` is in cycles per sample, and `resonance` runs from 0 to 1.
pub fn Filter.next(edit self, input: F64, band: Band, cutoff: F64, resonance: F64) -> F64 {
  gain = (pi * cutoff.clamp(0.00001, 0.45)).tan()
  damping = 0.06 + 1.94 * (1.0 - resonance) * (1.0 - resonance)
  high = (input - (damping + gain) * @middle - @low) / (1.0 + gain * (damping + gain))
  middle = gain * high + @middle
  low = gain * middle + @low
  @middle = without_dust(2.0 * middle - @middle)
  @low = without_dust(2.0 * low - @low)
  match band {
    :low => low
    :middle => middle
    :high => high
  }
}

// A loop of tape, which is written at `head` and read some way behind it.
pub type Echo { tape: List<F64>, head: Int = 0 }
  claim @tape.size >= 3 and 0 <= @head < @tape.size

pub fn Echo.new(longest_delay: F64) -> Echo {
  Echo { tape: List.filled(longest_delay.to_int_clamped(1, 1_000_000) + 2, 0.0) }
}

// Gives what was heard `delay` samples ago, and records `repeats` of that again.
pub fn Echo.next(edit self, input: F64, delay: F64, repeats: F64) -> F64 {
  whole = delay.to_int_clamped(1, @tape.size - 2)
  newer = @behind(whole)
  echoed = newer + (@behind(whole + 1) - newer) * (delay - F64(whole))
  @tape[@head] = without_dust(input + echoed * repeats)
  @head = (@head + 1) % @tape.size
  echoed
}

fn Echo.behind(self, samples: Int) -> F64 { @tape[(@head + @tape.size - samples) % @tape.size] }

// The more a wave is stretched, the more often its peaks turn back on themselves.
pub fn fold(input: F64, amount: F64) -> F64 { (input * (1.0 + 9.0 * max(0.0, amount))).sin() }

// A fading signal would end up as numbers so tiny that processors handle them very slowly.
pub fn without_dust(signal: F64) -> F64 {
  if signal.abs() > 1e-20 { signal } else { 0.0 }
}
