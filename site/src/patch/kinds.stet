// The kinds of module, and the jacks and knobs that each one has.
import ./knobs { Knob }

pub table Family | label: Str {
  source         | "Make a sound"
  shaper         | "Shape it"
  control        | "Move it"
  output         | "Hear it"
}

pub table Kind | label: Str   | family: Family | summary: Str {
  oscillator   | "Oscillator" | :source        | "A steady tone"
  noise        | "Noise"      | :source        | "Hiss, wind and drums"
  filter       | "Filter"     | :shaper        | "Darkens or thins a sound"
  amplifier    | "Amplifier"  | :shaper        | "Lets sound through, or not"
  mixer        | "Mixer"      | :shaper        | "Adds three signals"
  folder       | "Folder"     | :shaper        | "Creases a wave into a buzz"
  echo         | "Echo"       | :shaper        | "Repeats what it hears"
  slow_wave    | "Slow wave"  | :control       | "Wobbles other modules"
  envelope     | "Envelope"   | :control       | "A note's rise and fall"
  sequencer    | "Sequencer"  | :control       | "Plays eight notes by itself"
  keyboard     | "Keyboard"   | :control       | "The keys that you play"
  speaker      | "Speaker"    | :output        | "What you hear"
}

pub table Input | label: Str | hint: Str {
  sound         | "in"       | "The sound goes in here"
  pitch         | "pitch"    | "Chooses the note: the higher the signal, the higher the tone"
  wobble        | "wobble"   | "Bends the tone up and down, as far as the Wobble knob allows"
  speed         | "speed"    | "A high signal hurries the wave, and a low one slows it"
  gate          | "gate"     | "The envelope rises when this goes high, and falls when it drops"
  sweep         | "sweep"    | "Turns the first knob for you, as far as the Sweep knob allows"
  level         | "level"    | "Opens the amplifier, as far as the Depth knob allows"
  a             | "A"        | "One of the signals to add up"
  b             | "B"        | "One of the signals to add up"
  c             | "C"        | "One of the signals to add up"
}

// What goes into one of these opens or starts its module, and isn't passed on to be heard.
pub fn Input.is_opener(self) -> Bool { self is :level | :gate }

pub table Output | hint: Str {
  out            | "What this module makes. It can feed any number of inputs"
  pitch          | "Which note is being played"
  gate           | "High while a note is held, and zero otherwise"
}

pub type Shape = sine | triangle | saw | square | random

// The part of a sound that a filter keeps.
pub type Band = low | middle | high

pub table inputs_of(kind: Kind) -> List<Input> {
  :oscillator         => [:pitch, :wobble]
  :filter or :folder  => [:sound, :sweep]
  :amplifier          => [:sound, :level]
  :mixer              => [:a, :b, :c]
  :echo or :speaker   => [:sound]
  :slow_wave          => [:speed]
  :envelope           => [:gate]
  :sequencer          => [:pitch]
  :noise or :keyboard => []
}

pub table outputs_of(kind: Kind) -> List<Output> {
  :keyboard or :sequencer => [:pitch, :gate]
  :speaker                => []
  else                    => [:out]
}

// These have both an "in" and an "out", so one can be passed straight to the other.
pub fn Kind.has_bypass(self) -> Bool { self is :filter | :amplifier | :folder | :echo }

pub table knobs_of(kind: Kind) -> List<Knob> {
  :oscillator => [:tune, :fine, :wobble]
  :noise      => [:size]
  :filter     => [:cutoff, :resonance, :sweep]
  :amplifier  => [:open, :depth]
  :mixer      => [:level_a, :level_b, :level_c]
  :folder     => [:fold, :sweep]
  :echo       => [:time, :repeats, :blend]
  :slow_wave  => [:speed, :size]
  :envelope   => [:attack, :decay, :sustain, :release]
  :sequencer  => sequencer_knobs
  :keyboard   => [:glide]
  :speaker    => [:volume]
}

// These are drawn in two rows of five.
const sequencer_knobs: List<Knob> = [
  :step_1, :step_2, :step_3, :step_4, :tempo,
  :step_5, :step_6, :step_7, :step_8, :length,
]
