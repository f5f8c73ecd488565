// All that the close look shows of a cord at one instant.
import ../synth/track { Capture, Extent, Recording, extent_length, most_extents, window }
import ../synth/unit { headroom, samples_per_second }
import ./motion { Motion }
import ./overtones { overtone }
import ./pitch { period_of }

pub const bar_count = 8

const most_cycles = 3.0
const unpitched_length = samples_per_second / 25
const most_columns = 400

// One signal in the picture. Its columns are `step` apart from `start`, where the picture runs from
// 0 to 1. It has bars only if the cord has a pitch.
pub data Line { start: F64, step: F64, columns: List<Extent>, bars: List<F64> = [] }

// The picture is `seconds` wide, and runs from -`scale` to `scale`.
pub data Sight { motion: Motion, seconds: F64, scale: F64, signal: Line, before: Line? }

// The instants that are drawn: the whole history, or a stretch of the samples.
type Frame = history | stretch(start: F64, length: F64)

// `earlier` is what the same cord was doing when it was last seen.
pub fn Sight.of(capture: Capture, earlier: Motion? = none) -> Sight {
  // Nothing is cut off.
  claim every column in result.signal.columns { fits(column, result.scale) }
  claim if result.before is some(line) {
    every column in line.columns { fits(column, result.scale) }
  }

  claim (result.before is none) == (capture.before is none)

  motion = Motion.of(capture.signal, earlier)
  frame = frame_for(motion, capture.signal.samples)
  signal = line_of(capture.signal, frame, motion)
  before = capture.before.map(it => line_of(it, frame, motion))
  length = if frame is :stretch(_, drawn) { drawn } else { F64(most_extents * extent_length) }

  // The histories count too, so that the scale doesn't jump from one instant to the next.
  var scale = widened(widened(1.0, signal.columns), capture.signal.history)
  if before is some(line) { scale = widened(scale, line.columns) }
  if capture.before is some(recording) { scale = widened(scale, recording.history) }
  Sight { motion, seconds: length / F64(samples_per_second), scale, signal, before }
}

// No signal goes past 4, and the picture has a margin for what's too little to show in the numbers.
spec fn fits(column: Extent, scale: F64) -> Bool {
  scale == 4.0 or (-(scale + 0.005) <= column.low and column.high <= scale + 0.005)
}

fn widened(scale: F64, extents: [Extent]) -> F64 {
  for wider in [1.0, 1.5, 2.0, 3.0] {
    edge = wider + 0.005
    if wider >= scale and extents.all(it => -edge <= it.low and it.high <= edge) { return wider }
  }

  headroom
}

fn frame_for(motion: Motion, samples: [F64]) -> Frame {
  match motion {
    :steady(_) | :slow => :history
    :unpitched => :stretch(F64(window - 1 - unpitched_length), F64(unpitched_length))
    :tone(hertz) => cycles_of(samples, period_of(hertz))
  }
}

// A tone stands still because it always starts where its lowest sine rises through zero. That's
// taken from the middle of the samples, where the pitch and the bars are measured.
fn cycles_of(samples: [F64], period: F64) -> Frame {
  room = F64(window - 1) - period
  length = period * min(most_cycles, (room / period).floor())
  earliest = (room - length) / 2.0
  rise = overtone(samples, period, 1).crest - period / 4.0
  :stretch(earliest + (rise - earliest).floor_mod(period), length)
}

fn line_of(recording: Recording, frame: Frame, motion: Motion) -> Line {
  :stretch(start, length) = frame else {
    step = 1.0 / F64(most_extents - 1)
    return Line {
      start: 1.0 - step * F64(recording.history.size - 1),
      step,
      columns: recording.history,
    }
  }

  (first, last) = (start.ceil().to_int_clamped(), (start + length).to_int_clamped())
  to_a_column = (last + 1 - first).ceil_div(most_columns)
  Line {
    start: (F64(first) - start) / length,
    step: F64(to_a_column) / length,
    columns: recording.samples[first..last + 1].chunks(to_a_column).map(it => Extent.of(it)),
    bars: if motion is :tone(hertz) { bars_of(recording.samples, period_of(hertz)) } else { [] },
  }
}

fn bars_of(samples: [F64], period: F64) -> List<F64> {
  List.filled_by(bar_count, at => overtone(samples, period, at + 1).size)
}
