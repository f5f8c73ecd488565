// Short ways for tests to build a patch.
import random
import ./kinds { Band, Input, Kind, Output, Shape, inputs_of, knobs_of, outputs_of }
import ./knobs { Knob }
import ./patch { Cord, Inlet, ModuleId, Outlet, Patch, Place }

pub fn add(edit patch: Patch, kind: Kind) -> ModuleId {
  patch.add(kind, Place { x: 0, y: 0 }) else panic("the rack is full")
}

pub fn cord(from: ModuleId, to: ModuleId, input: Input = :sound, output: Output = :out) -> Cord {
  Cord { from: Outlet { module: from, output }, to: Inlet { module: to, input } }
}

pub fn turn(edit patch: Patch, id: ModuleId, knob: Knob, value: F64) {
  patch.adjust(id, :turn(knob, value))
}

// Any modules, wired at random, loops included. Knobs are often at one end or the other.
pub fn tangle(seed: u32, most: Int = 9) -> Patch {
  var dice = random.new(seed), patch = Patch()
  for _ in 0..=dice.below(most) {
    _ = patch.add(Kind.all[dice.below(Kind.all.size)], Place { x: 0, y: 0 })
  }

  var outlets = List<Outlet>()
  for id, module in patch.modules {
    for output in outputs_of(module.kind) { outlets.push(Outlet { module: id, output }) }
  }

  for id, module in copy patch.modules {
    for knob in knobs_of(module.kind) {
      turn(edit patch, id, knob, knob.value_at(dice.float() * 1.4 - 0.2))
    }

    patch.adjust(id, :shape(Shape.all[dice.below(Shape.all.size)]))
    patch.adjust(id, :band(Band.all[dice.below(Band.all.size)]))
    for input in inputs_of(module.kind) {
      if outlets.is_empty() or dice.below(5) == 0 { continue }
      patch.plug(Cord { from: outlets[dice.below(outlets.size)], to: Inlet { module: id, input } })
    }
  }

  for id in patch.modules.keys() { patch.adjust(id, :bypass(dice.below(4) == 0)) }
  patch
}
