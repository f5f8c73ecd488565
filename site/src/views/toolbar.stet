// The bar along the top of the page.
import icons { Icon }
import widgets/menus
import ../patch/examples { Example }
import ../state/arranging
import ../state/coach
import ../state/editor
import ../state/links
import ../state/opening
import ../state/player
import ./glyphs { Glyph, shape_outline }
import ./help { HelpButton }
import ./my_patches { MyPatchesButton }

pub view Toolbar() {
  <header>
    <h1><Glyph outline={shape_outline(:sine)}/><span>"Patch Cord Playground"</span></h1>
    <ExampleMenu/>
    <MyPatchesButton/>
    <button
      class="ghost icon"
      aria-label="Undo"
      data-tip="Undo"
      disabled={not editor.can_undo}
      on.click={arranging.undo()}
    >
      <Icon name={icons.undo_2}/>
    </button>
    <button
      class="ghost icon"
      aria-label="Redo"
      data-tip="Redo"
      disabled={not editor.can_redo}
      on.click={arranging.redo()}
    >
      <Icon name={icons.redo_2}/>
    </button>
    <button
      class="ghost icon"
      aria-label="Copy a link to this patch"
      data-tip="Copy a link to this patch"
      on.click={links.share(editor.current)}
    >
      <Icon name={icons.link}/>
    </button>
    <HelpButton/>
    <SoundButton/>
  </header>
}

view ExampleMenu() {
  fn start_over() {
    opening.start_over()
    coach.show_tour(true)
  }

  <menus.Menu class="ghost examples">
    view label() {
      "Examples"
      <Icon name={icons.chevron_down}/>
    }
    <menus.MenuItem on.click={start_over()}>"Start over with one tone"</menus.MenuItem>
    for example in Example.all {
      <menus.MenuItem on.click={opening.open(:unsaved(example.title), example.patch())}>
        {example.title}
      </menus.MenuItem>
    }
  </menus.Menu>
}

view SoundButton() {
  is_on = player.is_on

  <button class="sound" class.primary={not is_on} on.click={player.toggle()}>
    <Icon name={if is_on { icons.volume_x } else { icons.volume_2 }}/>
    <span>
      if is_on { "Mute" } else { "Turn sound on" }
    </span>
  </button>
}
