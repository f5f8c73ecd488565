// A unit is a module that's running: its panel, wired to the circuit for its kind.
import ../patch/kinds { Kind }
import ../patch/knobs { steps }
import ../patch/patch { Module, ModuleId, Outlet }
import ./effects { Echo, Filter, fold, without_dust }
import ./envelope { Contour, Envelope }
import ./notes { Keys, Playing, Sequencer, semitones_per_unit }
import ./panel { Panel, slot_count, slot_of }
import ./speaker { Speaker }
import ./wave { Noise, Wave }

pub const samples_per_second = 48_000

const rate = F64(samples_per_second)
pub const middle_c = 261.6256

// As in a real rack, no signal can rise above the power supply, so a runaway loop levels off.
pub const headroom = 4.0

// This is false of a signal that isn't a number.
pub spec fn is_within_headroom(signals: [F64]) -> Bool {
  every signal in signals { -4.0 <= signal <= 4.0 }
}

type Circuit =
  | oscillator(Wave)
  | noise(Noise)
  | filter(Filter)
  | amplifier
  | mixer
  | folder
  | echo(Echo)
  | slow_wave(Wave)
  | envelope(Envelope)
  | sequencer(Sequencer)
  | keyboard(Keys)
  | speaker(Speaker)

pub type Unit {
  pub readonly id: ModuleId,
  pub readonly kind: Kind,
  pub panel: Panel,
  circuit: Circuit,
}
  claim if @circuit is :keyboard(_) | :sequencer(_) { not @kind.has_bypass() }

pub fn Unit.new(id: ModuleId, module: Module, playing: Playing) -> Unit {
  claim result.id == id and result.kind == module.kind

  circuit: Circuit = match module.kind {
    :oscillator => :oscillator(Wave(id))
    :noise => :noise(Noise(id))
    :filter => :filter(Filter())
    :amplifier => :amplifier
    :mixer => :mixer
    :folder => :folder
    :echo => :echo(Echo(rate))
    :slow_wave => :slow_wave(Wave(id))
    :envelope => :envelope(Envelope())
    :sequencer => :sequencer(Sequencer())
    :keyboard => :keyboard(Keys(playing))
    :speaker => :speaker(Speaker())
  }

  Unit { id, kind: module.kind, panel: Panel(module), circuit }
}

// Makes one sample: reads the inputs from `signals`, and then writes the outputs there.
pub fn Unit.run(edit self, edit signals: [F64], playing: Playing) {
  proved require signals.size == slot_count
  claim never panics
  claim if is_within_headroom(old signals) { is_within_headroom(signals) }
  claim @id == old @id and @kind == old @kind and @panel.wires == old @panel.wires
  claim @panel.is_bypassed == old @panel.is_bypassed

  // Each input gets what was in its wire's slot, and no other module's output is touched.
  claim every wire in @panel.wires {
    0 <= wire.slot < slot_count and identical(@panel.input(wire.input), (old signals)[wire.slot])
  }

  claim every outlet: Outlet {
    outlet.module == @id or identical(signals[slot_of(outlet)], (old signals)[slot_of(outlet)])
  }

  claim if @kind.has_bypass() and @panel.is_bypassed { @passes_through(signals) }

  @panel.receive(signals)
  panel = @panel
  signal = match edit @circuit {
    :oscillator(wave) => wave.next(panel.shape, tone_frequency(panel) / rate)
    :noise(noise) => noise.next() * panel.fraction(:size)
    :filter(filter) =>
      filter.next(panel.input(:sound), panel.band, cutoff(panel) / rate, panel.fraction(:resonance))
    :amplifier => panel.input(:sound) * opening(panel)
    :mixer => mixed(panel)
    :folder => fold(panel.input(:sound), panel.fraction(:fold) + sweep(panel))
    :echo(echo) => echoed(edit echo, panel)
    :slow_wave(wave) => wave.next(panel.shape, slow_frequency(panel) / rate) * panel.fraction(:size)
    :envelope(envelope) => envelope.next(panel.input(:gate), contour(panel))
    :speaker(speaker) => speaker.next(panel.input(:sound), panel.fraction(:volume))
    :keyboard(keys) => {
      gate = keys.next(playing, panel.value(:glide), rate)
      return send_note(edit signals, @id, keys.pitch, gate)
    }
    :sequencer(sequencer) => {
      gate = sequencer.next(panel.value(:tempo), panel.fraction(:length), rate)
      pitch = panel.input(:pitch) + panel.value(steps[sequencer.step]) / semitones_per_unit
      return send_note(edit signals, @id, pitch, gate)
    }
  }

  // A bypassed circuit has still run, so that it's up to date when it's switched back in.
  out = Outlet { module: @id, output: :out }
  if panel.is_bypassed {
    signals[slot_of(out)] = panel.input(:sound)
  } else {
    send(edit signals, out, signal)
  }
}

// Its "out" has the very sample that its "in" got.
pub spec fn Unit.passes_through(self, signals: [F64]) -> Bool {
  signals.size == slot_count
    and identical(signals[slot_of(Outlet { module: @id, output: :out })], @panel.input(:sound))
}

// Which of its steps a sequencer is playing.
pub fn Unit.step(self) -> Int? {
  if @circuit is :sequencer(sequencer) { sequencer.step } else { none }
}

pub fn Unit.has_peaked(self) -> Bool { @circuit is :envelope(envelope) and envelope.has_peaked }

fn send(edit signals: [F64], outlet: Outlet, signal: F64) {
  signals[slot_of(outlet)] = without_dust(signal).clamp(-headroom, headroom)
}

fn send_note(edit signals: [F64], module: ModuleId, pitch: F64, gate: F64) {
  send(edit signals, Outlet { module, output: :pitch }, pitch)
  send(edit signals, Outlet { module, output: :gate }, gate)
}

// The Wobble knob is squared, so that its first half is fine enough for a gentle vibrato.
fn tone_frequency(panel: Panel) -> F64 {
  wobble = panel.input(:wobble) * panel.fraction(:wobble) * panel.fraction(:wobble) * 36.0
  note = panel.input(:pitch) * semitones_per_unit + panel.value(:tune) + panel.fraction(:fine)
  min(middle_c * ((note + wobble) / 12.0).exp2(), 12_000.0)
}

fn slow_frequency(panel: Panel) -> F64 { panel.value(:speed) * (2.0 * panel.input(:speed)).exp2() }

fn sweep(panel: Panel) -> F64 { panel.input(:sweep) * panel.fraction(:sweep) }

fn cutoff(panel: Panel) -> F64 { panel.value(:cutoff) * (6.0 * sweep(panel)).exp2() }

fn opening(panel: Panel) -> F64 {
  max(0.0, panel.fraction(:open) + panel.input(:level) * panel.fraction(:depth))
}

fn mixed(panel: Panel) -> F64 {
  panel.input(:a) * panel.fraction(:level_a)
    + panel.input(:b) * panel.fraction(:level_b)
    + panel.input(:c) * panel.fraction(:level_c)
}

fn echoed(edit echo: Echo, panel: Panel) -> F64 {
  direct = panel.input(:sound)
  repeated = echo.next(direct, panel.value(:time) * rate, panel.fraction(:repeats))
  direct + (repeated - direct) * panel.fraction(:blend)
}

fn contour(panel: Panel) -> Contour {
  Contour {
    attack: panel.value(:attack) * rate,
    decay: panel.value(:decay) * rate,
    sustain: panel.fraction(:sustain),
    release: panel.value(:release) * rate,
  }
}
