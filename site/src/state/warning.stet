// The warning that her latest change isn't saved.
import widgets/toasts
import ./editor
import ./links

// Copying its link saves nothing, so the warning stays. Dismissed, it's back at her next change.
task warn_of_failure {
  run while editor.unsaved is not none
  restart on editor.has_failed_to_save

  which = if editor.has_failed_to_save { "this patch" } else { "the patch you last changed" }
  warning = "The browser can't save {which}. It may be full, or set to keep nothing."
  loop {
    wants_link = await toasts.show_with_button(warning, "Copy a link", kind: :error, duration: 0s)
    patch = editor.unsaved else return
    if wants_link { links.share(patch) } else { await until editor.unsaved != patch }
  }
}
