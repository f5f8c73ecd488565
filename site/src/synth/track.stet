// Keeps an output's recent past, so that a close look at one of its cords has it from the start.
import ../patch/patch { Cord }
import ./ring { Ring }
import ./unit { samples_per_second }

// This holds over three cycles of the lowest tone, and is a power of two for the spectrum's sake.
pub const window = 8192

// Further back, only the extent of each hundredth of a second is kept.
pub const extent_length = samples_per_second / 100
pub const most_extents = 300

pub data Extent { low: F64, high: F64 }

pub fn Extent.of(samples: [F64]) -> Extent {
  Extent { low: samples.min() else 0.0, high: samples.max() else 0.0 }
}

pub fn Extent.around(extents: [Extent]) -> Extent {
  Extent.of(extents.map(it => it.low) + extents.map(it => it.high))
}

pub fn Extent.swing(self) -> F64 { @high - @low }

// What has been in a cord, with the oldest first. There's always a whole window of samples, which
// are zero from before it was plugged in. The history goes back only as far as that.
pub data Recording { samples: List<F64>, history: List<Extent> }

// A cord's recording, and that of the cord into its source's "in", over the same instants.
pub data Capture { cord: Cord, signal: Recording, before: Recording? }

// The newest extent is still growing, and the rings have those before it.
pub type Track { samples: Ring, newest: Extent, lows: Ring, highs: Ring }

pub fn Track.new() -> Track {
  Track {
    samples: Ring(window + 1),
    newest: Extent { low: 0.0, high: 0.0 },
    lows: Ring(most_extents),
    highs: Ring(most_extents),
  }
}

pub fn Track.record(edit self, sample: F64, starts_extent: Bool) {
  @samples.push(sample)
  if starts_extent {
    @lows.push(@newest.low)
    @highs.push(@newest.high)
    @newest = Extent { low: sample, high: sample }
  }

  if sample < @newest.low { @newest.low = sample }
  if sample > @newest.high { @newest.high = sample }
}

// What a cord from this output has carried. Its times are in samples since the engine started.
pub fn Track.recording(self, plugged_at: Int, now: Int, is_late: Bool) -> Recording {
  var samples = List.filled(window, 0.0)
  for age in 0..min(window, now - plugged_at) {
    samples[window - 1 - age] = @samples.ago(if is_late { age + 1 } else { age })
  }

  extents = min(most_extents, now.ceil_div(extent_length) - plugged_at.ceil_div(extent_length))
  Recording { samples, history: List.filled_by(extents, at => @extent_ago(extents - 1 - at)) }
}

fn Track.extent_ago(self, age: Int) -> Extent {
  if age == 0 {
    @newest
  } else {
    Extent { low: @lows.ago(age - 1), high: @highs.ago(age - 1) }
  }
}
