// Runs a patch, sample by sample.
import ../patch/kinds { Kind, outputs_of }
import ../patch/patch { Cord, ModuleId, Outlet, Patch }
import ../patch/schedule { Schedule }
import ./notes { Playing }
import ./panel { Wire, slot_count, slot_of }
import ./speaker { limited }
import ./unit { Unit, is_within_headroom, samples_per_second }
import ./probe { Probe }
import ./report { Report, speaker_outlet }

const settling_time = samples_per_second * 4 / 10

// A probe, and the output that it's clipped to.
data Tap { outlet: Outlet, probe: Probe }

pub type Engine {
  units: List<Unit> = [],  // These are in the order in which they run.
  signals: List<F64>,
  taps: List<Tap> = [],
  cords: List<Cord> = [],
  unsettled_for: Int = settling_time,
  pub playing: Playing = Playing {},
}
  claim @signals.size == slot_count
  // No signal ever goes past four times full size, or stops being a number.
  claim is_within_headroom(@signals)

pub fn Engine.new() -> Engine { Engine { signals: List.filled(slot_count, 0.0) } }

// Modules that were already running carry on from where they were, so a patch can be changed in the
// middle of a note.
pub fn Engine.load(edit self, patch: Patch) {
  claim @units.map(unit => unit.id) == Schedule.of(patch).order

  order = Schedule.of(patch).order
  var units = List<Unit>()
  for id in order {
    module = patch.modules.get(id) else panic("a schedule has only its patch's modules")
    var unit = match @units.find_where(it => it.id == id and it.kind == module.kind) {
      some(at) => @units.remove(at)
      none => {
        @start_outputs(id, module.kind)
        Unit(id, module, @playing)
      }
    }

    unit.panel.follow(module, wires_into(patch, id))
    units.push(unit)
  }

  @units = units
  @taps.retain(tap => patch.modules.has(tap.outlet.module))
  if patch.cords != @cords { @measure_afresh(patch.cords) }
}

// A new module may have the id of one that was removed, and mustn't inherit its signals.
fn Engine.start_outputs(edit self, module: ModuleId, kind: Kind) {
  @taps.retain(tap => tap.outlet.module != module)
  var outlets = outputs_of(kind).map(output => Outlet { module, output })
  if kind == :speaker { outlets.push(speaker_outlet) }
  for outlet in outlets {
    @signals[slot_of(outlet)] = 0.0
    @taps.push(Tap { outlet, probe: Probe() })
  }
}

// Levels that were measured with other wiring say nothing about this.
fn Engine.measure_afresh(edit self, cords: [Cord]) {
  @cords = cords
  @unsettled_for = settling_time
  for edit tap in @taps { tap.probe.forget_levels() }
}

fn wires_into(patch: Patch, id: ModuleId) -> List<Wire> {
  patch.cords
    .filter(cord => cord.to.module == id)
    .map(cord => Wire { input: cord.to.input, slot: slot_of(cord.from) })
}

// A delayed cord needs no special handling. Its source runs after its target, so the target finds
// the previous sample still in the slot.
fn Engine.tick(edit self) {
  for edit unit in @units { unit.run(edit @signals, @playing) }
  for edit tap in @taps { tap.probe.record(@signals[slot_of(tap.outlet)]) }
  if @unsettled_for > 0 { @unsettled_for -= 1 }
}

// The browser plays this block just as it's left here.
pub fn Engine.fill(edit self, edit block: [F32]) {
  // No patch can exceed the volume limit, or send the browser something that isn't a number.
  claim every sample in block { -0.5 <= sample <= 0.5 }

  for edit sample in block {
    @tick()
    sample = limited(@signals[slot_of(speaker_outlet)])
  }
}

pub fn Engine.report(self) -> Report {
  var steps = Map<ModuleId, Int>()
  for unit in @units {
    if unit.step() is some(step) { steps[unit.id] = step }
  }

  readings = Map.of(@taps, tap => (tap.outlet, tap.probe.reading()))
  Report { readings, steps, settled_wiring: if @unsettled_for == 0 { @cords } else { none } }
}
