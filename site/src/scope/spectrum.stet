// Takes a sound apart into the pure tones that make it up.
import math { pi, tau }
import ../synth/track { window }
import ../synth/unit { samples_per_second }
import ./turning { Turning }

// `size` is only for comparing one partial with another.
pub data Partial { hertz: F64, size: F64 }

const hertz_per_bin = F64(samples_per_second) / F64(window)
const window_bits = window.bit_width() - 1

// The peaks of the spectrum, with the lowest first.
pub fn partials_of(samples: [F64]) -> List<Partial> {
  require samples.size == window

  powers = powers_of(tapered(samples))
  var partials = List<Partial>()
  for bin in 1..powers.size - 1 {
    if powers[bin] <= powers[bin - 1] or powers[bin] < powers[bin + 1] { continue }

    // On a log scale a peak is nearly a parabola, whose top lies between the bins.
    (left, middle, right) = (powers[bin - 1].ln(), powers[bin].ln(), powers[bin + 1].ln())
    shift = 0.5 * (left - right) / (left - 2.0 * middle + right)
    if not shift.is_finite() { continue }
    partials.push(Partial { hertz: (F64(bin) + shift) * hertz_per_bin, size: powers[bin].sqrt() })
  }

  partials
}

// Fading both ends keeps a loud partial from smearing over a faint one. This is the Blackman-Harris
// window. A steady level is taken out too.
fn tapered(samples: [F64]) -> List<F64> {
  taper = List.filled_by(window, at => {
    cosine = (tau * F64(at) / F64(window)).cos()
    0.21747 + cosine * (-0.45325 + cosine * (0.28256 - 0.04672 * cosine))
  })

  var sum = 0.0
  for at, sample in samples { sum += sample * taper[at] }
  level = sum / taper.sum()
  List.filled_by(window, at => (samples[at] - level) * taper[at])
}

// The power at each whole number of cycles to the window, by the fast Fourier transform.
fn powers_of(samples: [F64]) -> List<F64> {
  var real = List.filled(window, 0.0), imaginary = List.filled(window, 0.0)
  for at, sample in samples {
    real[Int(u32(at).reverse_bits() >> (32 - window_bits))] = sample
  }

  for level in 0..window_bits {
    half = 1 << level
    var turning = Turning(pi / F64(half))
    for offset in 0..half {
      for low in offset..window by 2 * half {
        high = low + half
        x = real[high] * turning.cosine - imaginary[high] * turning.sine
        y = real[high] * turning.sine + imaginary[high] * turning.cosine
        real[high] = real[low] - x
        imaginary[high] = imaginary[low] - y
        real[low] += x
        imaginary[low] += y
      }

      turning.step()
    }
  }

  List.filled_by(window / 2, bin => real[bin] * real[bin] + imaginary[bin] * imaginary[bin])
}
