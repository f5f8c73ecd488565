// The lemmas behind Engine.tick's claims. None of this runs.
part of engine

// None of the units in the turns `from..to` is this module.
spec fn is_absent(id: ModuleId, units: [Unit], from: Int, to: Int) -> Bool {
  every at, unit in units {
    if from <= at < to { unit.id != id }
  }
}

// The panel ran in turn `at`, and `done` turns have been taken. So its inputs have the earlier
// signal of a source that hadn't yet run, and the present signal of one that hasn't run since.
spec fn has_read(
  panel: Panel,
  at: Int,
  done: Int,
  units: [Unit],
  earlier: [F64],
  now: [F64],
) -> Bool {
  earlier.size == slot_count and now.size == slot_count and every wire in panel.wires {
    every outlet: Outlet {
      if wire.slot == slot_of(outlet) {
        (if is_absent(outlet.module, units, 0, at) {
          identical(panel.input(wire.input), earlier[wire.slot])
        })
          and (if is_absent(outlet.module, units, at, done) {
            identical(panel.input(wire.input), now[wire.slot])
          })
      }
    }
  }
}

proof fn reads_follow_marks(before: Engine, after: Engine, patch: Patch) {
  require before.is_running(patch), after.is_wired_as(before)
  require every at, unit in after.units {
    has_read(unit.panel, at, after.units.size, before.units, before.signals, after.signals)
  }

  claim after.has_carried(patch, before.signals)

  planned = Schedule.of(patch)
  prove every at, unit in after.units {
    every cord in patch.cords {
      if cord.to.module == unit.id {
        identical(
          unit.panel.input(cord.to.input),
          if planned.delayed.has(cord) {
            before.signals[slot_of(cord.from)]
          } else {
            after.signals[slot_of(cord.from)]
          },
        )
      }
    }
  } by {
    prove is_made_from(before.units[at], patch)
    read_follows_mark(unit.panel, at, before.units, before.signals, after.signals, planned, cord)
  }

  prove every at, unit in after.units {
    every input: Input {
      unit.panel.input(input) == 0.0
        or any cord in patch.cords { cord.to == Inlet { module: unit.id, input } }
    }
  } by {
    prove is_made_from(before.units[at], patch)
  }
}

proof fn read_follows_mark(
  panel: Panel,
  at: Int,
  units: [Unit],
  earlier: [F64],
  now: [F64],
  planned: Schedule,
  cord: Cord,
) {
  require 0 <= at < units.size, units[at].id == cord.to.module
  require units.map(unit => unit.id) == planned.order, is_timed_as_marked(planned, cord)
  require has_read(panel, at, units.size, units, earlier, now)
  require panel.wires.has(Wire { input: cord.to.input, slot: slot_of(cord.from) })
  claim identical(
    panel.input(cord.to.input),
    if planned.delayed.has(cord) { earlier[slot_of(cord.from)] } else { now[slot_of(cord.from)] },
  )

  // A marked cord's source hadn't run yet, and an unmarked cord's hasn't run since.
  prove if planned.delayed.has(cord) {
    is_absent(cord.from.module, units, 0, at)
  } else {
    is_absent(cord.from.module, units, at, units.size)
  }
}

// So nothing writes over a module's output later in the same sample.
proof fn each_runs_once(units: [Unit], patch: Patch) {
  require units.map(unit => unit.id) == Schedule.of(patch).order
  claim every at, unit in units { is_absent(unit.id, units, at + 1, units.size) }
}
