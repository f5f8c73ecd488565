// The warning that her latest change isn't saved.
import widgets/toasts
import ../patch/patch { Patch }
import ./editor
import ./links
import ./saving

// The warning is about the patch on the rack if that isn't saved, or else the one she last changed.
live is_on_rack = saving.unsaved_in(editor.opening) is not none

live unsaved: Patch? =
  saving.unsaved_in(if @is_on_rack { editor.opening } else { saving.last_changed })

// Copying its link saves nothing, so the warning stays. Dismissed, it's back at her next change.
task warn_of_failure {
  run while @unsaved is not none
  restart on @is_on_rack

  which = if @is_on_rack { "this patch" } else { "the patch you last changed" }
  warning = "The browser can't save {which}. It may be full, or set to keep nothing."
  loop {
    wants_link = await toasts.show_with_button(warning, "Copy a link", kind: :error, duration: 0s)
    patch = @unsaved else return
    if wants_link { links.share(patch) } else { await until @unsaved != patch }
  }
}
