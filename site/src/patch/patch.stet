// A patch is the modules on the rack and the cords between them. Only this file can change one.
import json { Json }
import ./kinds { Band, Input, Kind, Output, Shape, inputs_of, outputs_of }
import ./knobs { Knob }

// Every module runs for every sample, so a rack of any size would make the sound skip.
pub const most_modules = 24

pub type ModuleId = Int where 0 <= it < most_modules

pub const speaker_id: ModuleId = 0

// Modules stay close enough together that the whole patch can be brought into view.
const farthest = 4000

type Coordinate = Int where -farthest <= it <= farthest

pub data Place { x: Coordinate, y: Coordinate }

pub fn Place.nearest(x: F64, y: F64) -> Place {
  Place {
    x: x.round().to_int_clamped(-farthest, farthest),
    y: y.round().to_int_clamped(-farthest, farthest),
  }
}

pub data Module {
  kind: Kind,
  number: Int,  // This tells modules of one kind apart, as in "Oscillator 2".
  place: Place,
  shape: Shape = :sine,
  band: Band = :low,
  turned: Map<Knob, F64> = Map(),  // A knob that isn't here has its usual value.
  is_bypassed: Bool = false,
}

pub fn Module.name(self) -> Text {
  if @number == 1 { @kind.label } else { "{@kind.label} {@number}" }
}

pub fn Module.value(self, knob: Knob) -> F64 { knob.fit(@turned.get(knob) else knob.usual) }

pub data Outlet { module: ModuleId, output: Output }
pub data Inlet { module: ModuleId, input: Input }
pub data Cord { from: Outlet, to: Inlet }

// The cords are in the order that they were plugged in.
pub type Patch { pub readonly modules: Map<ModuleId, Module>, pub readonly cords: List<Cord> }
  // An input holds at most one cord.
  // allow(slow-guard): there are few inputs, so the test of a long list soon finds a repeat.
  claim every i, a in @cords {
    every j, b in @cords { i == j or a.to != b.to }
  }
  // No cord dangles: each end is in a jack of a module that's on the rack.
  claim every cord in @cords {
    has_outlet(@modules, cord.from) and has_inlet(@modules, cord.to)
  }
  // There's always exactly one speaker.
  claim @modules.has(speaker_id)
  claim every id, module in @modules { (module.kind == :speaker) == (id == speaker_id) }
  // No two modules of a kind have the same number, so that a name means one module.
  claim every _, module in @modules { 1 <= module.number <= most_modules }
  // allow(slow-guard): there are only 24 ids.
  claim every i, a in @modules {
    every j, b in @modules { i == j or a.kind != b.kind or a.number != b.number }
  }
  // Only a module that has the switch is ever bypassed.
  claim every _, module in @modules { not module.is_bypassed or module.kind.has_bypass() }

pub Patch is Json

fn has_outlet(modules: Map<ModuleId, Module>, outlet: Outlet) -> Bool {
  module = modules.get(outlet.module) else return false
  outputs_of(module.kind).has(outlet.output)
}

fn has_inlet(modules: Map<ModuleId, Module>, inlet: Inlet) -> Bool {
  module = modules.get(inlet.module) else return false
  inputs_of(module.kind).has(inlet.input)
}

// A rack that has only the speaker.
pub fn Patch.new(place: Place = Place { x: 0, y: 0 }) -> Patch {
  var modules = Map<ModuleId, Module>()
  modules[speaker_id] = Module { kind: :speaker, number: 1, place }
  Patch { modules, cords: [] }
}

pub fn Patch.source_of(self, inlet: Inlet) -> Outlet? {
  claim every cord in @cords {
    if cord.to == inlet { result == cord.from }
  }

  claim if result is some(from) { @cords.has(Cord { from, to: inlet }) }

  @cords.first_where(cord => cord.to == inlet)?.from
}

pub fn Patch.name_of(self, id: ModuleId) -> Text { @modules.get(id)?.name() else "" }

// An explanation names the module that it blames, so no other may have that name.
pub proof fn each_name_means_one_module(patch: Patch, a: ModuleId, b: ModuleId) {
  require patch.modules.has(a), patch.modules.has(b), a != b
  claim patch.name_of(a) != patch.name_of(b)
}

// Gives none if the rack is full, or for a second speaker.
pub fn Patch.add(edit self, kind: Kind, place: Place) -> ModuleId? {
  claim (result is none) == (kind == :speaker or (old @modules).size == most_modules)
  claim @cords == old @cords
  claim if result is some(id) {
    not (old @modules).has(id)
      and @modules.get(id) is some(added)
      and identical(added, Module { kind, number: added.number, place, is_bypassed: false })
  } else {
    identical(self, old self)
  }

  // No other module is made, lost or changed.
  claim every other: ModuleId {
    result == other or identical(@modules.get(other), (old @modules).get(other))
  }

  proof pigeonhole_in_range(@modules.keys(), id => id, 0, most_modules)
  if kind == :speaker { return none }
  for id in 0..most_modules {
    if @modules.has(id) { continue }
    @modules[id] = Module { kind, number: @unused_number(kind), place }
    return id
  }

  proof pigeonhole(range_list(0, most_modules), id => id, @modules.keys().map(id => Int(id)))
  none
}

fn Patch.unused_number(self, kind: Kind) -> Int {
  proved require @modules.size < most_modules
  claim never panics
  claim 1 <= result <= most_modules
  claim every _, module in @modules { module.kind != kind or module.number != result }

  for number in 1..=most_modules {
    if not @modules.any((_, module) => module.kind == kind and module.number == number) {
      return number
    }
  }

  proof pigeonhole(
    range_list(1, most_modules + 1),
    it => it,
    @modules.values().map(it => it.number),
  )
  panic("there are more numbers than modules")
}

// The speaker can't be removed.
pub fn Patch.remove(edit self, id: ModuleId) {
  // Removing a module removes exactly its own cords, and leaves the rest in their order.
  claim if id == speaker_id {
    identical(self, old self)
  } else {
    not @modules.has(id)
      and @cords == (old @cords).filter(cord => cord.from.module != id and cord.to.module != id)
  }

  // No other module is lost or changed, and no two that remain are disconnected.
  claim every other: ModuleId {
    other == id or identical(@modules.get(other), (old @modules).get(other))
  }

  claim every cord in old @cords {
    if @modules.has(cord.from.module) and @modules.has(cord.to.module) { @cords.has(cord) }
  }

  if id == speaker_id { return }
  @cords.retain(cord => cord.from.module != id and cord.to.module != id)
  @modules.retain((other, _) => other != id)
}

// The new cord takes the place of any that was in its input. If either jack doesn't exist, nothing
// happens.
pub fn Patch.plug(edit self, cord: Cord) {
  spec fits = has_outlet(old @modules, cord.from) and has_inlet(old @modules, cord.to)
  claim if fits { @cords.has(cord) } else { @cords == old @cords }

  // A new cord goes last and the rest keep their order, which decides where a loop is marked.
  claim if (old @cords).has(cord) {
    @cords == old @cords
  } else if fits {
    @cords == (old @cords).filter(other => other.to != cord.to) + [cord]
  }

  claim every other in old @cords { other.to == cord.to or @cords.has(other) }
  claim every other in @cords { other == cord or (old @cords).has(other) }
  claim identical(@modules, old @modules)

  if not has_outlet(@modules, cord.from) or not has_inlet(@modules, cord.to) { return }
  if @cords.has(cord) { return }
  @unplug(cord.to)
  @cords.push(cord)
}

pub fn Patch.unplug(edit self, inlet: Inlet) {
  claim @cords == (old @cords).filter(cord => cord.to != inlet)
  claim identical(@modules, old @modules)

  @cords.retain(cord => cord.to != inlet)
}

// A change to one module's panel, or to where it sits.
pub type Adjustment = turn(Knob, F64) | shape(Shape) | band(Band) | bypass(Bool) | move(Place)

pub fn Patch.adjust(edit self, id: ModuleId, adjustment: Adjustment) {
  claim @cords == old @cords
  claim every other: ModuleId {
    other == id or identical(@modules.get(other), (old @modules).get(other))
  }

  claim if (old @modules).get(id) is some(before) {
    @modules.get(id) is some(after) and is_adjusted(before, after, adjustment)
  } else {
    not @modules.has(id)
  }

  if edit @modules.get(id) is some(module) {
    match adjustment {
      :turn(knob, value) => module.turned[knob] = knob.fit(value)
      :shape(shape) => module.shape = shape
      :band(band) => module.band = band
      :bypass(is_on) => if module.kind.has_bypass() { module.is_bypassed = is_on }
      :move(place) => module.place = place
    }
  }
}

// The one setting has changed, and nothing else about the module has.
spec fn is_adjusted(before: Module, after: Module, adjustment: Adjustment) -> Bool {
  match adjustment {
    :turn(knob, value) => identical(after, Module { ..before, turned: after.turned })
      and after.value(knob) == knob.fit(value)
      and every other: Knob { other == knob or after.value(other) == before.value(other) }
    :shape(shape) => identical(after, Module { ..before, shape })
    :band(band) => identical(after, Module { ..before, band })
    :bypass(is_on) => if before.kind is :filter | :amplifier | :folder | :echo {
      identical(after, Module { ..before, is_bypassed: is_on })
    } else {
      identical(after, before)
    }
    :move(place) => identical(after, Module { ..before, place })
  }
}
