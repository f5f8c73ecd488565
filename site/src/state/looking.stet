// The cord that she's looking at closely. Nothing here changes the patch.
import ../patch/patch { Cord }
import ./editor
import ./plugging

// Another patch may have the same cord, so a look belongs to one opening.
data Look { cord: Cord, opening: Int }

var look: Look? = none

// A cord isn't gone while its plug is in her hand, since she may put it back.
live is_current =
  @look is some(look) and look.opening == editor.opening and editor.current.cords.has(look.cord)

pub live cord: Cord? = if @is_current { @look?.cord } else { none }

pub fn choose(chosen: Cord) {
  if plugging.held is not none or @cord == chosen { return }
  @look = Look { cord: chosen, opening: editor.opening }
}

pub fn close() { @look = none }

// So the panel stays closed when Undo brings the cord back.
task close_when_gone {
  run while @look is not none and not @is_current

  close()
}
