// A running module's knobs and input jacks, laid out so that they're quick to read.
import ../patch/kinds { Band, Input, Output, Shape, knobs_of }
import ../patch/knobs { Knob }
import ../patch/patch { Module, Outlet, most_modules }

// The latest sample from each output is kept in one list, at that output's slot.
pub const slot_count = most_modules * Output.all.size

pub fn slot_of(outlet: Outlet) -> Int { outlet.module * Output.all.size + Int(outlet.output) }

pub proof fn each_output_has_its_own_slot(a: Outlet, b: Outlet) {
  claim 0 <= slot_of(a) < slot_count
  claim (slot_of(a) == slot_of(b)) == (a == b)
}

pub data Wire { input: Input, slot: Int }

data Turning { knob: Knob, target: F64 }

pub type Panel {
  pub readonly shape: Shape,
  pub readonly band: Band,
  pub readonly is_bypassed: Bool,
  values: List<F64>,
  turning: List<Turning> = [],
  pub readonly wires: List<Wire> = [],
  inputs: List<F64>,
}
  claim @inputs.size == Input.all.size and @values.size == Knob.all.size
  claim every wire in @wires { 0 <= wire.slot < slot_count }
  claim has_one_to_an_input(@wires)
  // An empty jack gets nothing, not even what was last in it.
  claim every input: Input {
    @inputs[Int(input)] == 0.0 or any wire in @wires { wire.input == input }
  }

pub spec fn has_one_to_an_input(wires: [Wire]) -> Bool {
  every a in wires {
    every b in wires { a.input != b.input or a.slot == b.slot }
  }
}

pub fn Panel.new(module: Module) -> Panel {
  Panel {
    shape: module.shape,
    band: module.band,
    is_bypassed: module.is_bypassed,
    values: Knob.all.map(knob => module.value(knob)),
    inputs: List.filled(Input.all.size, 0.0),
  }
}

pub fn Panel.follow(edit self, module: Module, take wires: List<Wire>) {
  proved require has_one_to_an_input(wires)
  proved require every wire in wires { 0 <= wire.slot < slot_count }
  claim @wires == old wires and @is_bypassed == module.is_bypassed

  @shape = module.shape
  @band = module.band
  @is_bypassed = module.is_bypassed
  @turning = knobs_of(module.kind).map(knob => Turning { knob, target: module.value(knob) })
  @wires = wires
  @inputs.fill(0.0)
}

// Takes this sample's inputs.
pub fn Panel.receive(edit self, signals: [F64]) {
  claim @wires == old @wires and @is_bypassed == old @is_bypassed
  claim every wire in @wires {
    0 <= wire.slot < signals.size and identical(@input(wire.input), signals[wire.slot])
  }

  for wire in @wires { @inputs[Int(wire.input)] = signals[wire.slot] }
  if not @turning.is_empty() { @ease_knobs() }
}

// A knob takes a few milliseconds to reach a new value, since a jump would be heard as a click.
fn Panel.ease_knobs(edit self) {
  var have_arrived = true
  for turn in @turning {
    gap = turn.target - @values[Int(turn.knob)]
    is_near = gap.abs() < 0.0001
    @values[Int(turn.knob)] = if is_near { turn.target } else { turn.target - gap * 0.998 }
    have_arrived = have_arrived and is_near
  }

  if have_arrived { @turning.clear() }
}

pub fn Panel.input(self, input: Input) -> F64 { @inputs[Int(input)] }
pub fn Panel.value(self, knob: Knob) -> F64 { @values[Int(knob)] }
pub fn Panel.fraction(self, knob: Knob) -> F64 { @value(knob) / 100.0 }
