// Measures the overtones of a tone whose period is known, in samples.
import math { tau }
import ./turning { Turning }

// `crest` is the position of one of its crests, near the middle of the samples.
pub data Overtone { size: F64, crest: F64 }

// The wave is measured over whole cycles, and over at least this many samples.
const least_length = 1000.0

// The sine at this many times the pitch. Samples can't hold one that's two to a cycle, or quicker.
pub fn overtone(samples: [F64], period: F64, times: Int) -> Overtone {
  middle = F64(samples.size / 2)
  own_period = period / F64(times)
  if own_period <= 2.001 { return Overtone { size: 0.0, crest: middle } }

  length = period * max(3.0, (least_length / period).ceil())
  reach = (length / 2.0).to_int_clamped()
  var turning = Turning(tau / own_period), fading = Turning(tau / length)
  var across = samples[samples.size / 2], up = 0.0
  for offset in 1..=reach {
    turning.step()
    fading.step()
    (later, earlier) = (samples[samples.size / 2 + offset], samples[samples.size / 2 - offset])
    weight = 0.5 + 0.5 * fading.cosine
    across += weight * (later + earlier) * turning.cosine
    up += weight * (later - earlier) * turning.sine
  }

  Overtone {
    size: 4.0 * across.hypot(up) / length,
    crest: middle + up.atan2(across) / tau * own_period,
  }
}
