// What's on the rack when the page loads, before any link is opened.
import ../patch/entries { Origin }
import ../patch/examples
import ../patch/patch { Patch }
import ./entry_store

pub var at_load: (Origin, Patch) = entry_store.last_changed() else one_tone()

pub fn one_tone() -> (Origin, Patch) {
  (Origin.unsaved("One tone"), examples.one_tone(is_narrow: Window.size().0 < 600))
}
