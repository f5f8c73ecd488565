import math { tau }
import random
import ../patch/kinds { Band, Shape }
import ../patch/knobs { Knob }
import ../synth/effects { Filter }
import ../synth/track { Recording, window }
import ../synth/wave { Noise, Wave }
import ./motion { Motion }

fn tone(shape: Shape, hertz: F64, length: Size = window) -> List<F64> {
  var wave = Wave(1)
  List.filled_by(length, _ => wave.next(shape, hertz / 48_000.0))
}

// A filter rings for a while when it starts, and for longer at a low cutoff.
fn settling_time(cutoff: F64) -> Size { (4e6 / cutoff).to_int_clamped(0, 200_000) }

fn filtered(samples: [F64], band: Band, cutoff: F64, ring: F64) -> List<F64> {
  var filter = Filter()
  samples.map(it => filter.next(it, band, cutoff / 48_000.0, ring))[samples.size - window..]
}

fn filtered_tone(shape: Shape, hertz: F64, band: Band, cutoff: F64, ring: F64) -> List<F64> {
  filtered(tone(shape, hertz, length: window + settling_time(cutoff)), band, cutoff, ring)
}

fn mixed(one: [F64], other: [F64], level: F64 = 1.0) -> List<F64> {
  List.filled_by(window, at => one[at] + level * other[at])
}

fn is_heard_as(samples: [F64], hertz: F64) -> Bool {
  motion = Motion.of(Recording { samples, history: [] }, none)
  motion is :tone(found) and (1200.0 * (found / hertz).log2()).abs() <= 5.0
}

// How much of the wave's peak is a sine of this pitch, by the plain Fourier sum.
fn share_of(hertz: F64, samples: [F64]) -> F64 {
  var across = 0.0, up = 0.0
  for at, sample in samples {
    across += sample * (tau * hertz * F64(at) / 48_000.0).cos()
    up += sample * (tau * hertz * F64(at) / 48_000.0).sin()
  }

  2.0 * across.hypot(up) / F64(samples.size) / (samples.map(it => it.abs()).max() else 1.0)
}

test "each wave has its pitch, from end to end of the range" {
  hertz = each(30.0, 32.7, 261.6, 440.0, 1999.0, 3951.1, 4000.0)
  expect is_heard_as(tone(Shape.all[each(0..4)], hertz), hertz)
}

test "any wave through any filter is within 5 cents" (seed: u32) {
  set_time_limit(120s)
  var dice = random.new(seed)
  (shape, band) = (Shape.all[dice.below(4)], Band.all[dice.below(3)])
  hertz = 30.0 * (4000.0 / 30.0).pow(dice.float())

  // The hardest filter rings on one overtone, so that's a third of those drawn.
  (cutoff, ring) = if dice.below(3) == 0 {
    (Knob.cutoff.fit(hertz * F64(1 + dice.below(12))), 1.0)
  } else {
    (Knob.cutoff.value_at(dice.float()), dice.float())
  }

  samples = filtered_tone(shape, hertz, band, cutoff, ring)
  is_drowned = shape == :triangle and cutoff < hertz and share_of(hertz, samples) < 0.5
  expect is_drowned or is_heard_as(samples, hertz)
}

test "the filters that have fooled it before don't" {
  (shape, hertz, band, cutoff, ring) = each(
    (Shape.saw, 30.0, Band.high, 16_000.0, 0.0),
    (Shape.saw, 3538.8, Band.high, 16_000.0, 1.0),
    (Shape.square, 3194.8, Band.high, 15_974.0, 1.0),
    (Shape.triangle, 2806.9, Band.middle, 605.0, 0.4),
    (Shape.triangle, 3132.6, Band.low, 495.0, 0.6),
    (Shape.triangle, 1759.3, Band.low, 495.0, 1.0),
  )

  expect is_heard_as(filtered_tone(shape, hertz, band, cutoff, ring), hertz)
}

// The triangle's 13th overtone is 48,100 Hz, which is 100 Hz once it's sampled.
test "a filter that leaves more of a triangle's stray tone than of its own gets that pitch" {
  samples = filtered_tone(:triangle, 3700.0, :low, 100.0, 1.0)
  expect share_of(100.0, samples) > 0.9 and is_heard_as(samples, 100.0)
}

test "noise has no pitch, even through North wind's filter" (seed: u8) {
  var noise = Noise(seed)
  hiss = List.filled_by(2 * window, _ => noise.next())
  expect pitch_of(hiss[..window]) is none
  for (cutoff, ring) in [(60.0, 0.3), (800.0, 0.3), (310.0, 0.88), (1170.0, 0.88)] {
    expect pitch_of(filtered(hiss, :low, cutoff, ring)) is none
  }
}

test "a mixture has the pitch of its lowest tone, if it repeats at that rate" {
  expect is_heard_as(mixed(tone(:sine, 220.0), tone(:sine, 440.0), level: 2.0), 220.0)
  expect is_heard_as(mixed(tone(:saw, 130.8), tone(:saw, 131.2)), 131.0)
  expect is_heard_as(mixed(tone(:saw, 440.0), tone(:sine, 4.0)), 440.0)
  expect is_heard_as(tone(:sine, 440.0).map(it => 3.0 + 0.01 * it), 440.0)
  for higher in [329.6, 392.0] {
    expect pitch_of(mixed(tone(:saw, 261.6), tone(:saw, higher))) is none
  }
}

test "an earlier pitch is given up for a new one, or once the wave stops repeating" {
  expect pitch_of(tone(:saw, 440.0), earlier: 220.0)?.round() == some(440.0)
  expect pitch_of(mixed(tone(:saw, 261.6), tone(:saw, 329.6)), earlier: 261.6) is none
}

expect pitch_of(List.filled(window, 0.0)) is none
