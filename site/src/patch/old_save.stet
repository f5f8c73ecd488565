// Reads the one patch that earlier versions kept, before there was "My patches".
import json { Json }
import ./patch { Cord, Module, ModuleId, Patch }

// A patch's fields, with none of its rules.
data Unchecked { modules: Map<ModuleId, Module>, cords: List<Cord> }

Unchecked is Json

// Links could once bring in names that clash, and someone may have built on one and saved it. Her
// work is kept, with each module numbered by its id.
pub fn read_old_save(text: Str) -> Patch? {
  if json.try_decode<Patch>(text) is some(patch) { return patch }
  var unchecked = try json.try_decode<Unchecked>(text)
  for id, edit module in unchecked.modules { module.number = max(1, id) }
  json.try_decode<Patch>(json.encode(unchecked))
}
