// The button that opens the list of her saved patches.
import icons { Icon }
import widgets/dialog
import ../patch/entries { Refusal, Row }
import ../state/editor
import ../state/entry_store
import ../state/opening

pub view MyPatchesButton() {
  var is_open = false

  fn show() {
    entry_store.read_again()
    @is_open = true
  }

  <button class="ghost opener" aria-label="My patches" on.click={show()}>
    <Icon name={icons.folder_open}/>
    <span>"My patches"</span>
  </button>
  if @is_open { <MyPatches on.close={@is_open = false}/> }
}

view MyPatches(on.close) {
  <dialog.Dialog class="my-patches" aria-label="My patches" on.close={on.close()}>
    <div class="heading">
      <h2>"My patches"</h2>
      <button class="ghost icon" aria-label="Close" on.click={on.close()}>
        <Icon name={icons.x}/>
      </button>
    </div>
    if entry_store.rows.is_empty() {
      <p class="muted">"There are none yet. Change the patch on the rack, and it's kept here."</p>
    }
    <ul tabindex="-1">
      for row in entry_store.rows { <PatchRow row={row} on.open={on.close()}/> }
    </ul>
  </dialog.Dialog>
}

view PatchRow(row: Row, on.open) {
  var is_renaming = false

  action ask_to_delete() {
    skip if running

    question = "Delete “{row.name}”?"
    if await dialog.confirm(question, accept: "Delete", is_destructive: true) {
      entry_store.delete(row.id)
    }
  }

  <li>
    if @is_renaming {
      <NameForm row={row} on.done={@is_renaming = false}/>
    } else {
      <button
        class="ghost title"
        aria-current={editor.origin is :saved(id, _) and id == row.id}
        on.click={if opening.open_entry(row.id) { on.open() }}
      >
        {row.name}
      </button>
      <button class="ghost icon" aria-label="Rename {row.name}" on.click={@is_renaming = true}>
        <Icon name={icons.pencil}/>
      </button>
      <button class="ghost icon" aria-label="Delete {row.name}" on.click={ask_to_delete()}>
        <Icon name={icons.trash_2}/>
      </button>
    }
  </li>
}

view NameForm(row: Row, on.done) {
  var typed = row.name
  var refusal: Refusal? = none

  fn submit() {
    entry_store.rename(row.id, @typed) catch reason {
      @refusal = reason
      return
    }

    on.done()
  }

  <form on.submit={submit()} on.keydown.escape.prevent={on.done()}>
    <input aria-label="Name" aria-invalid={@refusal is not none} autofocus value={edit @typed}/>
    <button class="primary">"Rename"</button>
    <button type="button" class="ghost" on.click={on.done()}>"Cancel"</button>
    if @refusal is some(reason) { <p class="danger" role="alert">{reason.message}</p> }
  </form>
}
