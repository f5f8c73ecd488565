// Records one output, so that its cords can be drawn as the signal that's in them.
import ./meter { Levels, Meter, longest_cycle }
import ./ring { Ring }

pub const trace_length = 400

// A sound is far too quick to watch, so its trace is a still picture of the last few hundredths of
// a second, with the oldest point first. A slow signal's trace is its last few seconds with the
// newest first, so that it's seen to travel along the cord.
pub data Reading { levels: Levels = Levels {}, is_sound: Bool = false, trace: List<F64> = [] }

// These are how many samples there are to each point of a trace.
const slow_stride = 300
const widest_sound_stride = 8

const slow_trace_samples = trace_length * slow_stride

pub type Probe { meter: Meter, fast: Ring, slow: Ring, slow_due: Int = 0, shows_sound_for: Int = 0 }
  claim @slow_due >= 0

pub fn Probe.new() -> Probe {
  Probe {
    meter: Meter(),
    fast: Ring(trace_length * widest_sound_stride + longest_cycle),
    slow: Ring(trace_length),
  }
}

pub fn Probe.record(edit self, sample: F64) {
  @fast.push(sample)
  if @slow_due == 0 {
    @slow.push(sample)
    @slow_due = slow_stride
  }

  @slow_due -= 1

  // A sound leaves nonsense in the slow ring, so that isn't shown until the sound has passed out of
  // it.
  if @meter.measure(sample) {
    @shows_sound_for = slow_trace_samples
  } else if @shows_sound_for > 0 {
    @shows_sound_for -= 1
  }
}

pub fn Probe.forget_levels(edit self) { @meter = Meter() }

pub fn Probe.reading(self) -> Reading {
  is_sound = @shows_sound_for > 0
  trace = if is_sound {
    still_picture(@fast)
  } else {
    List.filled_by(trace_length, age => @slow.ago(age))
  }

  Reading { levels: @meter.levels(), is_sound, trace }
}

fn still_picture(ring: Ring) -> List<F64> {
  middle = average(ring)
  stride = stride_for(ring, middle)
  start = cycle_start(ring, middle, (trace_length - 1) * stride)
  List.filled_by(trace_length, at => ring.ago(start - at * stride))
}

fn average(ring: Ring) -> F64 {
  var sum = 0.0
  for value in ring.values { sum += value }
  sum / F64(ring.values.size)
}

// Very high tones are magnified, so that each cycle keeps at least six points.
fn stride_for(ring: Ring, middle: F64) -> Int {
  var cycles = 0, stride = widest_sound_stride
  for age in 0..longest_cycle {
    if ring.ago(age + 1) <= middle < ring.ago(age) { cycles += 1 }
  }

  while stride > 1 and cycles * stride * 6 > longest_cycle { stride /= 2 }
  stride
}

// A picture stands still if it always starts at the same point of a cycle. This finds where the
// wave's largest hump begins, which ripples and flat tops don't disturb.
fn cycle_start(ring: Ring, middle: F64, youngest: Int) -> Int {
  var start = youngest, area = 0.0, largest = 0.0
  for age in youngest..youngest + longest_cycle {
    height = ring.ago(age) - middle
    area = if height > 0.0 { area + height } else { 0.0 }
    if area > largest {
      largest = area
      start = age
    }
  }

  start
}
