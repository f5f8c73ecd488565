// Runs a patch, sample by sample.
import ../patch/kinds { Input, Kind, outputs_of }
import ../patch/patch { Cord, Inlet, Module, ModuleId, Outlet, Patch }
import ../patch/schedule { Schedule, is_timed_as_marked }
import ./meter
import ./notes { Playing }
import ./panel { Panel, Wire, has_one_to_an_input, slot_count, slot_of }
import ./speaker { limited }
import ./unit { Unit, is_within_headroom, samples_per_second }
import ./probe { Probe }
import ./report { Report, speaker_outlet }
import ./track { Capture, Recording, Track, extent_length }

part proofs/engine

const settling_time = samples_per_second * 4 / 10

// A probe and a track, and the output that they're clipped to.
data Tap { outlet: Outlet, probe: Probe, track: Track }

pub type Engine {
  units: List<Unit> = [],  // These are in the order in which they run.
  signals: List<F64>,
  taps: List<Tap> = [],
  cords: List<Cord> = [],
  delayed: List<Cord> = [],
  now: Int = 0,  // This counts the samples.
  plugged_at: Map<Cord, Int> = Map(),
  unsettled_for: Int = settling_time,
  pub playing: Playing = Playing {},
}
  claim @signals.size == slot_count
  // No signal ever goes past four times full size, or stops being a number.
  claim is_within_headroom(@signals)

pub fn Engine.new() -> Engine { Engine { signals: List.filled(slot_count, 0.0) } }

// It has the schedule's order and marks, and each module is wired and bypassed as the patch says.
pub spec fn Engine.is_running(self, patch: Patch) -> Bool {
  @units.map(unit => unit.id) == Schedule.of(patch).order
    and @delayed == Schedule.of(patch).delayed
    and every unit in @units { is_made_from(unit, patch) }
}

spec fn is_made_from(unit: Unit, patch: Patch) -> Bool {
  patch.modules.get(unit.id)?.kind == unit.kind
    and patch.modules.get(unit.id)?.is_bypassed == unit.panel.is_bypassed
    and are_wires_into(unit.panel.wires, patch, unit.id)
}

// There's a wire for each cord into the module, from that cord's own output, and there's no other.
spec fn are_wires_into(wires: [Wire], patch: Patch, id: ModuleId) -> Bool {
  (every cord in patch.cords {
    if cord.to.module == id {
      wires.has(Wire { input: cord.to.input, slot: slot_of(cord.from) })
    }
  })
    and every wire in wires {
      any cord in patch.cords {
        cord.to == Inlet { module: id, input: wire.input } and slot_of(cord.from) == wire.slot
      }
    }
}

// Modules that were already running carry on from where they were, so a patch can be changed in the
// middle of a note.
pub fn Engine.load(edit self, patch: Patch) {
  claim @is_running(patch)
  claim @playing == old @playing

  // A module that stays keeps its last sample, for a marked cord to read. A new one starts at zero.
  claim every outlet: Outlet { starts_right(outlet, patch, old self, @signal_at(outlet)) }

  Schedule { order, delayed } = Schedule.of(patch)
  var units = List<Unit>()
  for done, id in order {
    // The units are rebuilt in the schedule's order, out of those that were running.
    invariant units.map(unit => unit.id) == order[..done]

    // Each one so far has its module's wires and bypass.
    invariant every unit in units { is_made_from(unit, patch) }
    invariant every later in order[done..] {
      every kind: Kind { @has_unit(later, kind) == (old self).has_unit(later, kind) }
    }

    invariant every outlet: Outlet {
      if order[..done].has(outlet.module) {
        starts_right(outlet, patch, old self, @signal_at(outlet))
      } else {
        identical(@signal_at(outlet), (old self).signal_at(outlet))
      }
    }

    prove not order[..done].has(id) and not order[done + 1..].has(id)
    module = patch.modules.get(id) else panic("a schedule has only its patch's modules")
    var unit = @take_unit(id, module)
    unit.panel.follow(module, wires_into(patch, id))
    units.push(unit)
  }

  @units = units
  @taps.retain(tap => patch.modules.has(tap.outlet.module))
  if patch.cords != @cords { @measure_afresh(patch.cords) }
  @time_cords(delayed)
}

// Gives up the unit that was running this module, or else starts one.
fn Engine.take_unit(edit self, id: ModuleId, module: Module) -> Unit {
  proved require module.kind != :speaker or id == speaker_outlet.module
  claim result.id == id and result.kind == module.kind and @playing == old @playing
  claim every other: ModuleId {
    every kind: Kind {
      other == id or @has_unit(other, kind) == (old self).has_unit(other, kind)
    }
  }

  claim every outlet: Outlet {
    if outlet.module != id or (old self).has_unit(id, module.kind) {
      identical(@signal_at(outlet), (old self).signal_at(outlet))
    } else if outputs_of(module.kind).has(outlet.output) {
      identical(@signal_at(outlet), 0.0)
    }
  }

  if @units.find_where(it => it.id == id and it.kind == module.kind) is some(at) {
    return @units.remove(at)
  }

  @start_outputs(id, module.kind)
  Unit(id, module, @playing)
}

spec fn Engine.has_unit(self, id: ModuleId, kind: Kind) -> Bool {
  any unit in @units { unit.id == id and unit.kind == kind }
}

spec fn starts_right(outlet: Outlet, patch: Patch, before: Engine, signal: F64) -> Bool {
  kind = patch.modules.get(outlet.module)?.kind else return true
  if not outputs_of(kind).has(outlet.output) { return true }
  identical(
    signal,
    if before.has_unit(outlet.module, kind) { before.signal_at(outlet) } else { 0.0 },
  )
}

// A new module may have the id of one that was removed, and mustn't inherit its signals.
fn Engine.start_outputs(edit self, module: ModuleId, kind: Kind) {
  proved require kind != :speaker or module == speaker_outlet.module
  claim identical(@units, old @units) and @playing == old @playing
  claim every output in outputs_of(kind) {
    identical(@signals[slot_of(Outlet { module, output })], 0.0)
  }

  claim every outlet: Outlet {
    outlet.module == module or identical(@signals[slot_of(outlet)], (old @signals)[slot_of(outlet)])
  }

  @taps.retain(tap => tap.outlet.module != module)
  var outlets = outputs_of(kind).map(output => Outlet { module, output })
  if kind == :speaker { outlets.push(speaker_outlet) }
  for outlet in outlets {
    @signals[slot_of(outlet)] = 0.0
    @taps.push(Tap { outlet, probe: Probe(), track: Track() })
  }
}

// Levels that were measured with other wiring say nothing about this.
fn Engine.measure_afresh(edit self, cords: [Cord]) {
  @cords = cords
  @unsettled_for = settling_time
  for edit tap in @taps { tap.probe.forget_levels() }
}

// A cord that gains or loses its mark slips by a sample, so its recording starts again.
fn Engine.time_cords(edit self, delayed: [Cord]) {
  @plugged_at.retain((cord, _) => delayed.has(cord) == @delayed.has(cord))
  @plugged_at = Map.of(@cords, cord => (cord, @plugged_at.get(cord) else @now))
  @delayed = delayed
}

fn wires_into(patch: Patch, id: ModuleId) -> List<Wire> {
  claim are_wires_into(result, patch, id)
  claim has_one_to_an_input(result)

  patch.cords
    .filter(cord => cord.to.module == id)
    .map(cord => Wire { input: cord.to.input, slot: slot_of(cord.from) })
}

// A delayed cord needs no special handling. Its source runs after its target, so the target finds
// the previous sample still in the slot.
fn Engine.tick(edit self) {
  claim @is_wired_as(old self)

  // Each module runs once, in its turn.
  claim Unit.run.calls.size == @units.size
  claim before Unit.run(unit, _, _) { (old @units).get(Unit.run.calls.size)?.id == unit.id }

  // Each input gets the signal from its own cord's output, which is the sample before if the cord
  // is marked, and this one if it isn't.
  claim every patch: Patch {
    if (old self).is_running(patch) { @has_carried(patch, old @signals) }
  }

  // A bypassed module passes on what goes into its "in", unchanged.
  claim every patch: Patch {
    if (old self).is_running(patch) { @has_bypassed(patch) }
  }

  spec units = @units
  spec signals = @signals
  for turn, edit unit in @units {
    invariant Unit.run.calls.size == turn
    invariant @signals.size == slot_count and is_within_headroom(@signals)
    invariant are_wired_alike(@units, units)
    invariant every outlet: Outlet {
      if is_absent(outlet.module, units, 0, turn) {
        identical(@signals[slot_of(outlet)], signals[slot_of(outlet)])
      }
    }

    invariant every at in 0..turn {
      has_read(@units[at].panel, at, turn, units, signals, @signals)
    }

    invariant every at in 0..turn {
      if units[at].kind.has_bypass()
          and units[at].panel.is_bypassed
          and is_absent(units[at].id, units, at + 1, turn) {
        @units[at].passes_through(@signals)
      }
    }

    unit.run(edit @signals, @playing)
  }

  prove every patch: Patch {
    if (old self).is_running(patch) { @has_carried(patch, signals) }
  } by {
    reads_follow_marks(old self, self, patch)
  }

  prove every patch: Patch {
    if (old self).is_running(patch) { @has_bypassed(patch) }
  } by {
    each_runs_once(units, patch)
  }

  starts_extent = @now % extent_length == 0
  for edit tap in @taps {
    sample = @signals[slot_of(tap.outlet)]
    tap.probe.record(sample)
    tap.track.record(sample, starts_extent)
  }

  @now.increment_capped()
  if @unsettled_for > 0 { @unsettled_for -= 1 }
}

spec fn Engine.is_wired_as(self, other: Engine) -> Bool { are_wired_alike(@units, other.units) }

spec fn are_wired_alike(units: [Unit], others: [Unit]) -> Bool {
  units.size == others.size and every at, unit in units {
    unit.id == others[at].id
      and unit.kind == others[at].kind
      and unit.panel.wires == others[at].panel.wires
      and unit.panel.is_bypassed == others[at].panel.is_bypassed
  }
}

// Each input has what its cord's mark promises, and an input with no cord has nothing.
spec fn Engine.has_carried(self, patch: Patch, earlier: [F64]) -> Bool {
  earlier.size == slot_count and every unit in @units {
    (every cord in patch.cords {
      if cord.to.module == unit.id {
        identical(
          unit.panel.input(cord.to.input),
          if Schedule.of(patch).delayed.has(cord) {
            earlier[slot_of(cord.from)]
          } else {
            @signals[slot_of(cord.from)]
          },
        )
      }
    })
      and every input: Input {
        unit.panel.input(input) == 0.0
          or any cord in patch.cords { cord.to == Inlet { module: unit.id, input } }
      }
  }
}

spec fn Engine.has_bypassed(self, patch: Patch) -> Bool {
  every unit in @units {
    if patch.modules.get(unit.id)?.is_bypassed == true { unit.passes_through(@signals) }
  }
}

// The browser plays this block just as it's left here.
pub fn Engine.fill(edit self, edit block: [F32]) {
  // No patch can exceed the volume limit, or send the browser something that isn't a number.
  claim every sample in block { -0.5 <= sample <= 0.5 }

  // There's one tick to a sample, and the block ends with what the speaker last made.
  claim Engine.tick.calls.size == block.size
  claim if block.last() is some(last) { last == limited(@signal_at(speaker_outlet)) }
  claim every patch: Patch {
    if (old self).is_running(patch) { @is_running(patch) }
  }

  // A panic here would end the sound for good. The exception works with a count of samples, which
  // would take thousands of years to overflow.
  claim never panics except [meter.Follower.swing_to]

  for edit sample in block {
    @tick()
    sample = limited(@signal_at(speaker_outlet))
  }
}

// The engine as it will be after this many samples.
pub spec fn Engine.after(self, samples: Int) -> Engine {
  if samples <= 0 { self } else { @after(samples - 1).ticked() }
}

// This is only for claims, which can't call `tick` themselves.
fn Engine.ticked(self) -> Engine {
  var later = self
  later.tick()
  later
}

// Makes one sample, and gives what this cord carried in it.
pub fn Engine.tick_through(edit self, cord: Cord) -> F64 {
  // That's the very sample that the cord's input got.
  claim every patch: Patch {
    if (old self).is_running(patch) and patch.cords.has(cord) {
      every unit in @units {
        if unit.id == cord.to.module { identical(result, unit.panel.input(cord.to.input)) }
      }
    }
  }

  earlier = @signal_at(cord.from)
  @tick()
  if @delayed.has(cord) { earlier } else { @signal_at(cord.from) }
}

// Where the Speaker's Volume is just now, from 0 to 1. Before a patch is loaded there's no Speaker.
pub fn Engine.volume(self) -> F64 {
  @units.last_where(unit => unit.kind == :speaker)?.panel.fraction(:volume) else 0.0
}

// The latest sample from this output.
pub fn Engine.signal_at(self, outlet: Outlet) -> F64 { @signals[slot_of(outlet)] }

pub fn Engine.report(self) -> Report {
  var steps = Map<ModuleId, Int>(), peaked = List<ModuleId>()
  for unit in @units {
    if unit.step() is some(step) { steps[unit.id] = step }
    if unit.has_peaked() { peaked.push(unit.id) }
  }

  readings = Map.of(@taps, tap => (tap.outlet, tap.probe.reading()))
  Report {
    readings,
    steps,
    peaked,
    settled_wiring: if @unsettled_for == 0 { @cords } else { none },
  }
}

// Gives none if the cord's source isn't running. Only a Filter, an Amplifier, a Folder or an Echo
// has both an "in" and an output.
pub fn Engine.capture(self, cord: Cord) -> Capture? {
  feeding = @cords.first_where(it => it.to == Inlet { module: cord.from.module, input: :sound })
  before = if feeding is some(it) { @recording_of(it) } else { none }
  Capture { cord, signal: try @recording_of(cord), before }
}

// A cord whose plug is in her hand isn't among the engine's, but still has its output's signal.
fn Engine.recording_of(self, cord: Cord) -> Recording? {
  tap = try @taps.first_where(it => it.outlet == cord.from)
  tap.track.recording(@plugged_at.get(cord) else 0, @now, @delayed.has(cord))
}
