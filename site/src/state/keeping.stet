// Opens the patches that she comes back to, and passes one to others in a link.
import browser
import router
import widgets/toasts
import ../patch/entries { Origin }
import ../patch/examples
import ../patch/link
import ../patch/patch { Patch }
import ./arranging
import ./editor
import ./entry_store

// The patch that a link in the address bar stands for.
var linked: Patch = last_saved().1

// The link in the address bar is one that this tab has just made, so there's nothing to open.
var is_own_link = false

pub fn last_saved() -> (Origin, Patch) { entry_store.last_changed() else first_patch() }

fn first_patch() -> (Origin, Patch) {
  (Origin.unsaved("One tone"), examples.one_tone(is_narrow: Window.size().0 < 600))
}

pub fn start_over() {
  (origin, patch) = first_patch()
  arranging.open(origin, patch)
}

// Gives false if another tab has deleted it.
pub fn open_entry(id: Str) -> Bool {
  entry_store.read_again()
  (origin, patch) = entry_store.find(id) else return false
  arranging.open(origin, patch)
  true
}

// Copying its link saves nothing, so the warning stays. Dismissed, it's back at her next change.
task warn_of_failure {
  run while editor.unsaved is not none
  restart on editor.has_failed_to_save

  which = if editor.has_failed_to_save { "this patch" } else { "the patch you last changed" }
  warning = "The browser can't save {which}. It may be full, or set to keep nothing."
  loop {
    wants_link = await toasts.show_with_button(warning, "Copy a link", kind: :error, duration: 0s)
    patch = editor.unsaved else return
    if wants_link { share(patch) } else { await until editor.unsaved != patch }
  }
}

task leave_link {
  restart on editor.current

  if editor.current != @linked and not router.fragment().is_empty() { router.replace("/") }
}

task open_link {
  restart on router.fragment()

  if replace(edit @is_own_link, false) or router.fragment().is_empty() { return }
  patch = link.from_fragment(router.fragment()) else return toasts.show(
    "That link doesn't hold a patch. It may have been cut short.",
    kind: :error,
  )

  @linked = patch
  arranging.open(:unsaved("From a link"), patch)
}

pub action share(patch: Patch) {
  skip if running

  if await Clipboard.write("{window.location.origin}/#{link.to_fragment(patch)}") {
    which = if patch == editor.current { "this" } else { "that" }
    toasts.show("A link to {which} patch has been copied.", kind: :success)
  } else {
    fragment = link.to_fragment(patch)
    @is_own_link = fragment != router.fragment()
    @linked = patch
    router.replace("/#{fragment}")
    toasts.show("The link couldn't be copied, so it's in the address bar.")
  }
}
