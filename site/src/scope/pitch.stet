// Finds the pitch of a sound. That's its lowest tone, provided that the wave repeats at that rate.
import ../synth/unit { samples_per_second }
import ./spectrum { Partial, partials_of }

// The ear hears nothing slower as a tone.
pub const lowest_pitch = 20.0

// A wave repeats if one cycle differs from the next by less than this much of its usual difference.
const most_mismatch = 0.05

// That's judged over this many samples, which is a cycle and a half of the lowest tone.
const compared = 3600

// A ringing filter can make one overtone nearly this many times louder than the next.
const most_ringing = 60.0

// Two tones that are slightly out of tune cancel each other's lowest partial at every beat. The
// pitch that they had a moment `earlier` sees them through that.
pub fn pitch_of(samples: [F64], earlier: F64? = none) -> F64? {
  lowest = lowest_tone(partials_of(samples).filter(it => it.hertz >= lowest_pitch))
  [lowest, earlier].filter_map(it => it).first_where(hertz => repeats(samples, period_of(hertz)))
}

pub fn period_of(hertz: F64) -> F64 { F64(samples_per_second) / hertz }

// A filter can leave a tone far fainter than one of its overtones, so the loudest partial won't do.
// Nor will the very lowest, since a high triangle comes with faint stray tones below it.
fn lowest_tone(partials: [Partial]) -> F64? {
  loudest = try partials.max_by(it => it.size)
  partials.first_where(it => it == loudest or is_root_of(it, loudest, partials))?.hertz
}

// A tone's overtones are spaced by its pitch, or by twice that if it has only the odd ones. So it
// has to have such a neighbor, and so does its loudest overtone.
fn is_root_of(tone: Partial, loudest: Partial, partials: [Partial]) -> Bool {
  tone.size / tone.hertz >= loudest.size / loudest.hertz / most_ringing
    and has_neighbor(tone, tone.hertz, tone.size / 5.0, partials)
    and has_neighbor(loudest, tone.hertz, loudest.size / most_ringing, partials)
}

fn has_neighbor(partial: Partial, spacing: F64, least_size: F64, partials: [Partial]) -> Bool {
  slack = 3.0 + 0.01 * spacing
  partials.any(other => {
    gap = (other.hertz - partial.hertz).abs()
    other.size >= least_size and (gap.is_near(spacing, slack) or gap.is_near(2.0 * spacing, slack))
  })
}

// Sharp edges fall differently between the samples in each cycle, so they're blurred first. Going
// by the slope then plays down whatever is much slower than the tone.
fn repeats(samples: [F64], period: F64) -> Bool {
  width = min(period / 3.0, max(period / 8.0, 16.0)).to_int_clamped(low: 2)
  smooth = blurred(blurred(blurred(samples, width - 1), width), width + 1)
  wave = List.filled_by(smooth.size - width, at => smooth[at + width] - smooth[at])
  usual = [0.25, 0.5, 0.75].sum(part => mismatch(wave, part * period)) / 3.0
  mismatch(wave, period) < most_mismatch * usual
}

// The sum of each run of this many samples.
fn blurred(wave: [F64], width: Int) -> List<F64> {
  var sum = wave[..width].sum()
  List.filled_by(wave.size - width, at => {
    sum += wave[at + width] - wave[at]
    sum
  })
}

// How much the middle of the wave differs from itself, this many samples later. The ends are left
// out, so that a short note has a pitch too.
fn mismatch(wave: [F64], lag: F64) -> F64 {
  whole = lag.to_int_clamped()
  part = lag - F64(whole)
  start = (wave.size - compared - whole) / 2
  var sum = 0.0
  for at in start..start + compared {
    gap = wave[at + whole] * (1.0 - part) + wave[at + whole + 1] * part - wave[at]
    sum += gap * gap
  }

  sum
}
