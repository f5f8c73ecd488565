// Every knob on every module: its range, its notches and how its value is written.

// Times and frequencies are heard as ratios, so those knobs multiply by the same amount at each
// notch. The others add one.
pub table Measure | is_ratio: Bool {
  percent         | false
  semitones       | false
  cents           | false
  per_minute      | false
  hertz           | true
  seconds         | true
}

pub table Knob | label: Str | measure: Measure | low: F64 | high: F64 | usual: F64 {
  glide        | "Glide"    | :seconds         | 0.001    | 1.0       | 0.001
  tempo        | "Tempo"    | :per_minute      | 40.0     | 240.0     | 120.0
  length       | "Length"   | :percent         | 5.0      | 95.0      | 50.0
  step_1       | "Step 1"   | :semitones       | -12.0    | 12.0      | 0.0
  step_2       | "Step 2"   | :semitones       | -12.0    | 12.0      | 3.0
  step_3       | "Step 3"   | :semitones       | -12.0    | 12.0      | 7.0
  step_4       | "Step 4"   | :semitones       | -12.0    | 12.0      | 12.0
  step_5       | "Step 5"   | :semitones       | -12.0    | 12.0      | 10.0
  step_6       | "Step 6"   | :semitones       | -12.0    | 12.0      | 7.0
  step_7       | "Step 7"   | :semitones       | -12.0    | 12.0      | -2.0
  step_8       | "Step 8"   | :semitones       | -12.0    | 12.0      | -5.0
  tune         | "Tune"     | :semitones       | -36.0    | 36.0      | 0.0
  fine         | "Fine"     | :cents           | -50.0    | 50.0      | 0.0
  wobble       | "Wobble"   | :percent         | 0.0      | 100.0     | 12.0
  speed        | "Speed"    | :hertz           | 0.1      | 16.0      | 4.0
  size         | "Size"     | :percent         | 0.0      | 100.0     | 100.0
  attack       | "Attack"   | :seconds         | 0.002    | 3.0       | 0.01
  decay        | "Decay"    | :seconds         | 0.01     | 4.0       | 0.4
  sustain      | "Sustain"  | :percent         | 0.0      | 100.0     | 60.0
  release      | "Release"  | :seconds         | 0.01     | 4.0       | 0.5
  cutoff       | "Cutoff"   | :hertz           | 20.0     | 16000.0   | 800.0
  resonance    | "Ring"     | :percent         | 0.0      | 100.0     | 30.0
  sweep        | "Sweep"    | :percent         | 0.0      | 100.0     | 40.0
  open         | "Open"     | :percent         | 0.0      | 100.0     | 0.0
  depth        | "Depth"    | :percent         | 0.0      | 100.0     | 100.0
  level_a      | "Level A"  | :percent         | 0.0      | 100.0     | 60.0
  level_b      | "Level B"  | :percent         | 0.0      | 100.0     | 60.0
  level_c      | "Level C"  | :percent         | 0.0      | 100.0     | 60.0
  fold         | "Fold"     | :percent         | 0.0      | 100.0     | 30.0
  time         | "Time"     | :seconds         | 0.005    | 1.0       | 0.3
  repeats      | "Repeats"  | :percent         | 0.0      | 95.0      | 40.0
  blend        | "Blend"    | :percent         | 0.0      | 100.0     | 35.0
  volume       | "Volume"   | :percent         | 0.0      | 100.0     | 40.0
}

pub const steps: List<Knob> = [
  :step_1, :step_2, :step_3, :step_4, :step_5, :step_6, :step_7, :step_8,
]

const ratio_notches = 100

// The nearest value that the knob can reach.
pub fn Knob.fit(self, value: F64) -> F64 {
  claim @low <= result <= @high
  claim if @low <= value <= @high { result == value }

  if value.is_nan() { @usual } else { value.clamp(@low, @high) }
}

pub fn Knob.last_notch(self) -> Int {
  if @measure.is_ratio { ratio_notches } else { (@high - @low).to_int_clamped() }
}

// How far round the knob is at this value, from 0 to 1.
pub fn Knob.turn_of(self, value: F64) -> F64 {
  if @measure.is_ratio { return (value / @low).ln() / (@high / @low).ln() }
  (value - @low) / (@high - @low)
}

pub fn Knob.notch_of(self, value: F64) -> Int {
  (@turn_of(value) * F64(@last_notch())).round().to_int_clamped()
}

// The value at the notch that's nearest to this far round.
pub fn Knob.value_at(self, turn: F64) -> F64 {
  notches = F64(@last_notch())
  notch = (turn * notches).round()
  @fit(if @measure.is_ratio { @low * (@high / @low).pow(notch / notches) } else { @low + notch })
}

pub fn Knob.describe(self, value: F64) -> Text {
  whole = value.round().to_int_clamped()
  sign = if whole > 0 { "+" } else { "" }
  match @measure {
    :percent => "{whole}%"
    :semitones => "{sign}{whole} st"
    :cents => "{sign}{whole} ct"
    :per_minute => "{whole} bpm"
    :hertz if value >= 1000.0 => "{(value / 1000.0).to_fixed(1)} kHz"
    :hertz if value >= 20.0 => "{whole} Hz"
    :hertz => "{value.to_fixed(if value < 1.0 { 2 } else { 1 })} Hz"
    :seconds if value >= 1.0 => "{value.to_fixed(1)} s"
    :seconds => "{(value * 1000.0).to_fixed(0)} ms"
  }
}
