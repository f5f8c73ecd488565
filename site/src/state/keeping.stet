// Keeps the patch between visits, and passes it to others in a link.
import browser
import router
import storage
import widgets/toasts
import ../patch/examples
import ../patch/link
import ../patch/patch { Patch }
import ../patch/saved { read_saved }
import ./arranging
import ./editor

live saved = storage.slot("patch", examples.one_tone(), from_text: read_saved)

// A tab saves only when its own work has changed, since another may have saved something newer.
var unchanged: Patch = last_saved()

// The patch that a link in the address bar stands for.
var linked: Patch = last_saved()

pub fn last_saved() -> Patch { @saved.found else first_patch() }

pub fn first_patch() -> Patch { examples.one_tone(is_narrow: Window.size().0 < 600) }

task save {
  restart on editor.own

  if editor.own == @unchanged { return }
  @unchanged = editor.own
  @saved.set(editor.own)
}

task leave_link {
  restart on editor.current

  if editor.current != @linked and not router.fragment().is_empty() { router.replace("/") }
}

task open_link {
  restart on router.fragment()

  if router.fragment().is_empty() { return }
  patch = link.from_fragment(router.fragment()) else return toasts.show(
    "That link doesn't hold a patch. It may have been cut short.",
    kind: :error,
  )

  @linked = patch
  arranging.open(patch)
}

pub action share() {
  skip if running

  if await Clipboard.write("{window.location.origin}/#{link.to_fragment(editor.current)}") {
    toasts.show("A link to this patch has been copied.", kind: :success)
  } else {
    router.replace("/#{link.to_fragment(editor.current)}")
    toasts.show("The link couldn't be copied, so it's in the address bar.")
  }
}
