// What the bar above the rack has to say.
import storage
import ../explain/tour { Step, next_step }
import ../patch/examples { Example }
import ./editor
import ./entry_store

pub type Advice =
  | caption(tag: Text, title: Text, words: Text)
  | lesson(index: Int, step: Step)
  | finished

live shows_tour = storage.slot("shows_tour", true)

// An example keeps its caption for as long as it keeps its wiring.
live example = Example.wired_as(editor.current.cords)

pub live advice: Advice? = if @example is some(example) {
  match editor.origin {
    :saved(id, _) =>
      Advice.caption("Your patch", entry_store.name_of(id), examples.caption_of(example))
    :unsaved(_) => Advice.caption("Example", example.title, examples.caption_of(example))
  }
} else if not @shows_tour.value {
  none
} else if next_step(editor.current) is some((index, step)) {
  Advice.lesson(index, step)
} else {
  Advice.finished
}

pub live asked_for: Step? = if @advice is some(:lesson(_, step)) { step } else { none }

pub fn show_tour(is_shown: Bool) { @shows_tour.set(is_shown) }
