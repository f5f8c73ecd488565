// Saves each change in the entry that its patch came from, and remembers what couldn't be saved.
//
// The editor calls this at every edit. patch/entries.stet decides what to write, entry_store.stet
// writes it, and warning.stet tells her if that failed.
import ../patch/entries { Origin }
import ../patch/patch { Patch }
import ./entry_store
import ./starting

// One opening of an example, a link or an entry. `unsaved` is its patch, if the browser refused its
// last change. Undo doesn't rewind this, since it's about what the browser holds now.
data Opening { origin: Origin, unsaved: Patch? = none }

// An opening goes by its place in this list.
var openings: List<Opening> = [Opening { origin: starting.at_load.0 }]

// The opening that she changed last.
pub var last_changed = 0

// Gives the new opening. Nothing is saved until she changes it.
pub fn add_opening(origin: Origin) -> Int {
  @openings.push(Opening { origin })
  @openings.size - 1
}

pub fn save(opening: Int, patch: Patch) {
  origin = origin_of(opening)
  @openings[opening] = match entry_store.save(origin, patch) {
    some(entry) => Opening { origin: entry }
    none => Opening { origin, unsaved: patch }
  }

  @last_changed = opening
}

pub fn origin_of(opening: Int) -> Origin { @openings[opening].origin }

pub fn unsaved_in(opening: Int) -> Patch? { @openings[opening].unsaved }
