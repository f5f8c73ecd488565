// The cord that she's looking at closely, and perhaps listening to. Nothing here changes the patch.
import ../patch/patch { Cord }
import ../scope/sight { Sight }
import ../synth/track { Capture }
import ./editor
import ./player
import ./plugging

// Another patch may have the same cord, so a look belongs to one opening.
data Look { cord: Cord, opening: Int }

var look: Look? = none

// There's none until the engine has answered, which takes a frame.
pub var sight: Sight? = none
pub var is_frozen = false
pub var is_listening = false

// A cord isn't gone while its plug is in her hand, since she may put it back.
live is_current =
  @look is some(look) and look.opening == editor.opening and editor.current.cords.has(look.cord)

pub live cord: Cord? = if @is_current { @look?.cord } else { none }

// The cord that's played in place of the patch.
pub live heard: Cord? = if @is_listening { @cord } else { none }

// The cord whose samples are wanted from the engine.
pub live watched: Cord? = if @is_frozen and @sight is not none { none } else { @cord }

pub fn choose(chosen: Cord) {
  if plugging.held is not none or @cord == chosen { return }
  @look = Look { cord: chosen, opening: editor.opening }
  @sight = none
  @is_frozen = false
}

pub fn toggle_freeze() { @is_frozen = not @is_frozen }

pub fn toggle_listening() {
  @is_listening = not @is_listening
  if @is_listening { player.wake() }
}

// A capture may arrive after she has frozen the picture, or moved on to another cord.
pub fn see(found: Capture?) {
  if found is some(capture) and @watched == capture.cord {
    @sight = Sight.of(capture, earlier: @sight?.motion)
  }
}

pub fn close() {
  @look = none
  @is_listening = false
}

// So the panel stays closed when Undo brings the cord back.
task close_when_gone {
  run while @look is not none and not @is_current

  close()
}
