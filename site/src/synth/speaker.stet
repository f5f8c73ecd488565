// The last stage before the ear, and the volume limit.
import ./effects { without_dust }

// This is half of what the browser would allow.
pub const volume_limit = 0.5

// Every sample that leaves the synthesizer goes through this.
pub fn limited(signal: F64) -> F32 {
  claim -0.5 <= result <= 0.5
  claim if -0.5 <= F32(signal) <= 0.5 { result == F32(signal) }

  sample = F32(signal)
  if sample.is_nan() { 0.0 } else { sample.clamp(F32(-volume_limit), F32(volume_limit)) }
}

// `offset` follows the input's average. That can't be heard, and would only use up the limit.
pub type Speaker { offset: F64 = 0.0 }

pub fn Speaker.new() -> Speaker { Speaker {} }

pub fn Speaker.next(edit self, input: F64, volume: F64) -> F64 {
  @offset = without_dust(@offset + (input - @offset) * 0.001)
  volume_limit * softened((input - @offset) * volume)
}

// Peaks past this much of the limit are bent to fit under it, which is kinder than cutting them
// off.
pub const knee = 0.8

fn softened(signal: F64) -> F64 {
  excess = signal.abs() - knee
  if excess <= 0.0 { return signal }
  (knee + (1.0 - knee) * excess / (excess + 1.0 - knee)).copysign(signal)
}
