// Puts another patch on the rack: an example, a link, an entry of "My patches" or the first tone.
import ../patch/entries { Origin }
import ../patch/patch { Patch }
import ./camera
import ./editor
import ./entry_store
import ./starting

// Undo brings back the patch that this replaces.
pub fn open(origin: Origin, patch: Patch) {
  editor.open(origin, patch)
  camera.show_all()
}

pub fn start_over() {
  (origin, patch) = starting.one_tone()
  open(origin, patch)
}

// Gives false if another tab has deleted it.
pub fn open_entry(id: Str) -> Bool {
  entry_store.read_again()
  (origin, patch) = entry_store.find(id) else return false
  open(origin, patch)
  true
}
