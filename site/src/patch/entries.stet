// The rules of "My patches": which entry a change goes to, and what an entry may be called.
import json { Json }
import unicode
import ./patch { Patch }

// `changed` counts the saves, so that the order doesn't depend on the clock.
pub data Entry { name: Text, changed: Int, patch: Patch }

pub Entry is Json { is_saved = true }

// Each entry is under a key of its own, which it keeps for life.
pub type Entries = Map<Text, Entry>

// Where the patch on the rack came from. `seen` is what its entry held when this tab last opened or
// saved it.
pub type Origin = unsaved(name: Text) | saved(key: Text, seen: Patch)

// The entry that her changes go to. There's none if it has been deleted, or changed by another tab.
pub fn own_key(entries: Entries, origin: Origin) -> Text? {
  :saved(at, seen) = origin else return none
  if (try entries.get(at)).patch == seen { at } else { none }
}

// What to write, and where, to save a changed patch. A new entry is named after `name`.
pub fn plan_save(
  entries: Entries,
  origin: Origin,
  patch: Patch,
  name: Str,
  new_key: Str,
) -> (Text, Entry) {
  require not entries.has(new_key)
  claim identical(result.1.patch, patch)

  // All that's ever written over is the very patch that she was editing, as she last saw it.
  claim if entries.get(result.0) is some(replaced) {
    origin is :saved(at, seen)
      and at == result.0
      and seen == replaced.patch
      and result.1.name == replaced.name
  } else {
    not is_taken(entries, result.1.name)
  }

  // While her entry is as she left it, she gets no second one.
  claim if origin is :saved(at, seen) and entries.get(at) is some(own) and own.patch == seen {
    result.0 == at
  }

  claim every _, other in entries {
    other.changed < result.1.changed or other.changed == Int.max_value()
  }

  // Only a count that was written by hand could be at its limit, and that mustn't stop all saving.
  latest = entries.map((_, entry) => entry.changed).max() else 0
  changed = latest.checked_add(1) else latest
  if own_key(entries, origin) is some(at) and entries.get(at) is some(own) {
    return (at, Entry { name: own.name, changed, patch })
  }

  (new_key, Entry { name: free_name(entries, name), changed, patch })
}

spec fn is_taken(entries: Entries, name: Str) -> Bool {
  any _, entry in entries { unicode.name_key(entry.name) == unicode.name_key(name) }
}

// The name itself, or else with the lowest free number from 2.
fn free_name(entries: Entries, name: Str) -> Text {
  claim not is_taken(entries, result)
  claim is_taken(entries, name) or result == name

  taken = Set.of(entries.map((_, entry) => unicode.name_key(entry.name)))
  if not taken.has(unicode.name_key(name)) { return name }
  var number = 2
  while taken.has(unicode.name_key("{name} {number}")) { number += 1 }
  "{name} {number}"
}

pub table Refusal | message: Str {
  blank           | "Give it a name."
  taken           | "Another patch has that name."
  gone            | "It has been deleted in another tab."
  not_saved       | "The browser can't save the new name."
}

// The entry under a new name, with the same patch and the same place in the list.
pub fn renamed(entries: Entries, id: Str, typed: Str) -> Entry {
  spec is_free = every at, other in entries {
    at == id or unicode.name_key(other.name) != unicode.name_key(unicode.trim(typed))
  }

  claim succeeds == (entries.has(id) and not unicode.trim(typed).is_empty() and is_free)
  claim if succeeds and entries.get(id) is some(before) {
    result.name == unicode.trim(typed) and identical(result, Entry { ..before, name: result.name })
  }

  entry = entries.get(id) else fail Refusal.gone
  name = unicode.trim(typed)
  if name.is_empty() { fail Refusal.blank }
  wanted = unicode.name_key(name)
  if entries.any((at, other) => at != id and unicode.name_key(other.name) == wanted) {
    fail Refusal.taken
  }

  Entry { ..entry, name }
}

pub data Row { key id: Text, name: Text, changed: Int }

pub fn last_changed_first(entries: Entries) -> List<Row> {
  spec rows = entries.map((id, entry) => Row { id, name: entry.name, changed: entry.changed })
  claim is_permutation(result, rows)
  claim every at in 1..result.size { result[at - 1].changed >= result[at].changed }

  entries
    .map((id, entry) => Row { id, name: entry.name, changed: entry.changed })
    .sorted_by(row => row.changed)
    .reversed()
}
