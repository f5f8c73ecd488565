// The button that opens the list of her saved patches.
import icons { Icon }
import storage
import widgets/dialog
import ../patch/shelf { Row }
import ../state/editor
import ../state/keeping
import ../state/library

pub view MyPatchesButton() {
  var is_open = false

  fn show() {
    library.read_again()
    @is_open = true
  }

  <button class="ghost opener" aria-label="My patches" on.click={show()}>
    <Icon name={icons.folder_open}/>
    <span>"My patches"</span>
  </button>
  if @is_open { <MyPatches on.close={@is_open = false}/> }
}

view MyPatches(on.close) {
  live other_tabs = storage.watch(library.prefix, on.outside_change: library.read_again())

  <dialog.Dialog class="my-patches" aria-label="My patches" on.close={on.close()}>
    <div class="heading">
      <h2>"My patches"</h2>
      <button class="ghost icon" aria-label="Close" on.click={on.close()}>
        <Icon name={icons.x}/>
      </button>
    </div>
    if library.rows.is_empty() {
      <p class="muted">"There are none yet. Change the patch on the rack, and it's kept here."</p>
    }
    <ul tabindex="-1">
      for row in library.rows { <PatchRow row={row} on.open={on.close()}/> }
    </ul>
  </dialog.Dialog>
}

view PatchRow(row: Row, on.open) {
  <li>
    <button
      class="ghost title"
      aria-current={editor.origin is :saved(id, _) and id == row.id}
      on.click={if keeping.open_entry(row.id) { on.open() }}
    >
      {row.name}
    </button>
  </li>
}
