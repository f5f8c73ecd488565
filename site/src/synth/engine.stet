// Runs a patch, sample by sample.
import ../patch/kinds { Output }
import ../patch/patch { ModuleId, Outlet, Patch, speaker_id }
import ../patch/schedule { Schedule }
import ./notes { Playing }
import ./panel { Wire, slot_count, slot_of }
import ./speaker { limited }
import ./unit { Unit }

// The speaker has no output jack, but what it plays is kept like any other signal.
pub const speaker_outlet = Outlet { module: speaker_id, output: :out }

// The units are in the order in which they run.
pub type Engine { units: List<Unit> = [], signals: List<F64>, pub playing: Playing = Playing {} }

pub fn Engine.new() -> Engine { Engine { signals: List.filled(slot_count, 0.0) } }

// Modules that were already running carry on from where they were, so a patch can be changed in the
// middle of a note.
pub fn Engine.load(edit self, patch: Patch) {
  claim @units.map(unit => unit.id) == Schedule.of(patch).order

  order = Schedule.of(patch).order
  var units = List<Unit>()
  for id in order {
    module = patch.modules.get(id) else panic("a schedule has only its patch's modules")
    var unit = match @units.find_where(it => it.id == id and it.kind == module.kind) {
      some(at) => @units.remove(at)
      none => {
        @clear_outputs(id)
        Unit(id, module, @playing)
      }
    }

    unit.panel.follow(module, wires_into(patch, id))
    units.push(unit)
  }

  @units = units
}

// A new module may have the id of one that was removed, and mustn't inherit its last sample.
fn Engine.clear_outputs(edit self, module: ModuleId) {
  for output in Output.all { @signals[slot_of(Outlet { module, output })] = 0.0 }
}

fn wires_into(patch: Patch, id: ModuleId) -> List<Wire> {
  patch.cords
    .filter(cord => cord.to.module == id)
    .map(cord => Wire { input: cord.to.input, slot: slot_of(cord.from) })
}

// A delayed cord needs no special handling. Its source runs after its target, so the target finds
// the previous sample still in the slot.
fn Engine.tick(edit self) {
  for edit unit in @units { unit.run(edit @signals, @playing) }
}

// The browser plays this block just as it's left here.
pub fn Engine.fill(edit self, edit block: [F32]) {
  // No patch can exceed the volume limit, or send the browser something that isn't a number.
  claim every sample in block { -0.5 <= sample <= 0.5 }

  for edit sample in block {
    @tick()
    sample = limited(@signals[slot_of(speaker_outlet)])
  }
}
