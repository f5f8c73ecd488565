// Ready-made patches.
import ./kinds { Band, Input, Kind, Output, Shape }
import ./patch { Cord, Inlet, ModuleId, Outlet, Patch, Place, speaker_id }

// Where a newcomer starts.
pub fn one_tone() -> Patch {
  var sketch = Sketch(840, 0)
  keys = sketch.add(:keyboard, 0, 0)
  tone = sketch.add(:oscillator, 360, 0, shape: :triangle)
  sketch.wire(keys, tone, :pitch, output: :pitch)
  sketch.wire(tone, speaker_id, :sound)
  sketch.patch
}

// A patch that's being written out.
type Sketch { patch: Patch }

fn Sketch.new(speaker_x: F64, speaker_y: F64) -> Sketch {
  Sketch { patch: Patch(Place.nearest(speaker_x, speaker_y)) }
}

fn Sketch.add(edit self, kind: Kind, x: F64, y: F64, shape: Shape = :sine) -> ModuleId {
  id = @patch.add(kind, Place.nearest(x, y)) else panic("an example fits on the rack")
  @patch.adjust(id, :shape(shape))
  id
}

fn Sketch.wire(edit self, from: ModuleId, to: ModuleId, input: Input, output: Output = :out) {
  @patch.plug(Cord { from: Outlet { module: from, output }, to: Inlet { module: to, input } })
}
