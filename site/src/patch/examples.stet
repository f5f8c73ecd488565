// Ready-made patches.
import ./kinds { Band, Input, Kind, Output, Shape }
import ./knobs { Knob }
import ./patch { Cord, Inlet, ModuleId, Outlet, Patch, Place, speaker_id }

pub table Example | title: Str {
  brass           | "Brass lead"
  mallets         | "Rubber mallets"
  acid            | "Acid line"
  wind            | "North wind"
  computer        | "Ship's computer"
  beast           | "Feedback beast"
}

pub table caption_of(example: Example) -> Str {
  :brass    => "Play some keys. Two saws drift apart, and one envelope opens filter and amplifier."
  :mallets  => "Play some keys. Each note starts creased, and relaxes into a sine as it fades."
  :acid     => "This plays itself. Turn Cutoff and Ring, and press a key to move the whole tune."
  :wind     => "There's no oscillator here. A ringing filter picks a whistle out of noise."
  :computer => "A random wave chooses the notes, and a slower one decides how quickly it thinks."
  :beast    => "Each oscillator bends the other. As the feedback rises, the hum becomes a growl."
}

pub fn Example.patch(self) -> Patch {
  match self {
    :brass => brass_lead()
    :mallets => rubber_mallets()
    :acid => acid_line()
    :wind => north_wind()
    :computer => ships_computer()
    :beast => feedback_beast()
  }
}

const wirings: List<List<Cord>> = Example.all.map(example => example.patch().cords)

pub fn Example.wired_as(cords: [Cord]) -> Example? {
  Example.all.first_where(example => wirings[Int(example)] == cords)
}

// Where a newcomer starts. For a narrow screen, it's folded into two rows, far enough apart for
// the pitch cord to pass above the Oscillator's name.
pub fn one_tone(is_narrow: Bool = false) -> Patch {
  (speaker_x, tone_x, tone_y) = if is_narrow { (320.0, 50.0, 298.0) } else { (840.0, 360.0, 0.0) }
  var sketch = Sketch(speaker_x, 0)
  keys = sketch.add(:keyboard, 0, 0)
  tone = sketch.add(:oscillator, tone_x, tone_y, shape: :triangle)
  sketch.wire(keys, tone, :pitch, output: :pitch)
  sketch.wire(tone, speaker_id, :sound)
  sketch.patch
}

fn brass_lead() -> Patch {
  var sketch = Sketch(1240, 0)
  keys = sketch.add(:keyboard, 0, 330, knobs: [(:glide, 0.06)])
  upper = sketch.add(:oscillator, 270, 0, shape: :saw, knobs: [(:tune, -12.0), (:fine, 8.0)])
  lower = sketch.add(:oscillator, 270, 247, shape: :saw, knobs: [(:tune, -12.0), (:fine, -8.0)])
  mixer = sketch.add(:mixer, 560, 30)
  filter = sketch.add(:filter, 850, 0, knobs: [(:cutoff, 260.0), (:sweep, 65.0)])
  envelope = sketch.add(:envelope, 600, 380, knobs: [(:attack, 0.07), (:sustain, 70.0)])
  amplifier = sketch.add(:amplifier, 1120, 350)
  sketch.wire(keys, upper, :pitch, output: :pitch)
  sketch.wire(keys, lower, :pitch, output: :pitch)
  sketch.wire(keys, envelope, :gate, output: :gate)
  sketch.wire(upper, mixer, :a)
  sketch.wire(lower, mixer, :b)
  sketch.wire(envelope, filter, :sweep)
  sketch.wire(envelope, amplifier, :level)
  sketch.chain([mixer, filter, amplifier, speaker_id])
  sketch.patch
}

fn rubber_mallets() -> Patch {
  var sketch = Sketch(1400, 0)
  keys = sketch.add(:keyboard, 0, 130)
  tone = sketch.add(:oscillator, 270, 0, knobs: [(:tune, -12.0)])
  envelope = sketch.add(:envelope, 270, 300, knobs: [
    (:attack, 0.003), (:decay, 1.2), (:sustain, 10.0), (:release, 1.2),
  ])
  folder = sketch.add(:folder, 570, 20, knobs: [(:fold, 0.0), (:sweep, 60.0)])
  amplifier = sketch.add(:amplifier, 850, 250)
  echo = sketch.add(:echo, 1130, 150)
  sketch.wire(keys, tone, :pitch, output: :pitch)
  sketch.wire(keys, envelope, :gate, output: :gate)
  sketch.wire(envelope, folder, :sweep)
  sketch.wire(envelope, amplifier, :level)
  sketch.chain([tone, folder, amplifier, echo, speaker_id])
  sketch.patch
}

fn acid_line() -> Patch {
  var sketch = Sketch(1230, 0)
  keys = sketch.add(:keyboard, 0, 0)
  sequencer = sketch.add(:sequencer, 60, 310, knobs: [(:tempo, 200.0)])
  tone = sketch.add(:oscillator, 400, 0, shape: :saw, knobs: [(:tune, -24.0)])
  envelope =
    sketch.add(:envelope, 470, 400, knobs: [(:attack, 0.003), (:sustain, 0.0), (:release, 0.2)])
  filter =
    sketch.add(:filter, 740, 40, knobs: [(:cutoff, 200.0), (:resonance, 68.0), (:sweep, 62.0)])
  echo = sketch.add(:echo, 990, 370, knobs: [(:time, 0.225), (:blend, 25.0)])
  sketch.wire(keys, sequencer, :pitch, output: :pitch)
  sketch.wire(sequencer, tone, :pitch, output: :pitch)
  sketch.wire(sequencer, envelope, :gate, output: :gate)
  sketch.wire(envelope, filter, :sweep)
  sketch.chain([tone, filter, echo, speaker_id])
  sketch.patch
}

fn north_wind() -> Patch {
  var sketch = Sketch(1080, 60)
  hiss = sketch.add(:noise, 220, 0)
  weather = sketch.add(:slow_wave, 0, 240, shape: :random, knobs: [(:speed, 1.3), (:size, 70.0)])
  gusts = sketch.add(:slow_wave, 350, 260, knobs: [(:speed, 0.2)])
  filter =
    sketch.add(:filter, 700, 40, knobs: [(:cutoff, 600.0), (:resonance, 88.0), (:sweep, 16.0)])
  sketch.wire(weather, gusts, :speed)
  sketch.wire(gusts, filter, :sweep)
  sketch.chain([hiss, filter, speaker_id])
  sketch.patch
}

fn ships_computer() -> Patch {
  var sketch = Sketch(1120, 0)
  mood = sketch.add(:slow_wave, 0, 0, shape: :triangle, knobs: [(:speed, 0.4), (:size, 45.0)])
  thoughts = sketch.add(:slow_wave, 270, 270, shape: :random, knobs: [(:speed, 9.0), (:size, 55.0)])
  tone = sketch.add(:oscillator, 560, 0, knobs: [(:tune, 12.0)])
  echo = sketch.add(:echo, 840, 300, knobs: [(:time, 0.18), (:blend, 25.0)])
  sketch.wire(mood, thoughts, :speed)
  sketch.wire(thoughts, tone, :pitch)
  sketch.chain([tone, echo, speaker_id])
  sketch.patch
}

fn feedback_beast() -> Patch {
  var sketch = Sketch(1180, 0)
  keys = sketch.add(:keyboard, 230, 0, knobs: [(:glide, 0.3)])
  breath = sketch.add(:slow_wave, 0, 240, knobs: [(:speed, 0.25)])
  amplifier = sketch.add(:amplifier, 310, 260, knobs: [(:open, 55.0), (:depth, 45.0)])
  throat = sketch.add(:oscillator, 590, 0, knobs: [(:tune, -17.0), (:wobble, 92.0)])
  tongue =
    sketch.add(:oscillator, 890, 260, shape: :triangle, knobs: [(:tune, -23.0), (:wobble, 75.0)])
  sketch.wire(keys, throat, :pitch, output: :pitch)
  sketch.wire(breath, amplifier, :level)
  sketch.wire(amplifier, throat, :wobble)
  sketch.wire(throat, speaker_id, :sound)
  sketch.wire(throat, tongue, :wobble)
  sketch.wire(tongue, amplifier, :sound)
  sketch.patch
}

// A patch that's being written out.
type Sketch { patch: Patch }

fn Sketch.new(speaker_x: F64, speaker_y: F64) -> Sketch {
  Sketch { patch: Patch(Place.nearest(speaker_x, speaker_y)) }
}

fn Sketch.add(
  edit self,
  kind: Kind,
  x: F64,
  y: F64,
  shape: Shape = :sine,
  knobs: [(Knob, F64)] = [],
) -> ModuleId {
  id = @patch.add(kind, Place.nearest(x, y)) else panic("an example fits on the rack")
  @patch.adjust(id, :shape(shape))
  for (knob, value) in knobs { @patch.adjust(id, :turn(knob, value)) }
  id
}

fn Sketch.wire(edit self, from: ModuleId, to: ModuleId, input: Input, output: Output = :out) {
  @patch.plug(Cord { from: Outlet { module: from, output }, to: Inlet { module: to, input } })
}

// Passes the sound from each of these modules to the next.
fn Sketch.chain(edit self, ids: [ModuleId]) {
  for at in 1..ids.size { @wire(ids[at - 1], ids[at], :sound) }
}
