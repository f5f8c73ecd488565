// Passes a patch to others in a link, and opens the link that's in the address bar.
import browser
import router
import widgets/toasts
import ../patch/link
import ../patch/patch { Patch }
import ./editor
import ./opening

// The patch that a link in the address bar stands for.
var linked: Patch = editor.current

// The link in the address bar is one that this tab has just made, so there's nothing to open.
var is_own_link = false

task leave_link {
  restart on editor.current

  if editor.current != @linked and not router.fragment().is_empty() { router.replace("/") }
}

task open_link {
  restart on router.fragment()

  if replace(edit @is_own_link, false) or router.fragment().is_empty() { return }
  patch = link.from_fragment(router.fragment()) else return toasts.show(
    "That link doesn't hold a patch. It may have been cut short.",
    kind: :error,
  )

  @linked = patch
  opening.open(:unsaved("From a link"), patch)
}

pub action share(patch: Patch) {
  skip if running

  if await Clipboard.write("{window.location.origin}/#{link.to_fragment(patch)}") {
    which = if patch == editor.current { "this" } else { "that" }
    toasts.show("A link to {which} patch has been copied.", kind: :success)
  } else {
    fragment = link.to_fragment(patch)
    @is_own_link = fragment != router.fragment()
    @linked = patch
    router.replace("/#{fragment}")
    toasts.show("The link couldn't be copied, so it's in the address bar.")
  }
}
