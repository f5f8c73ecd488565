// A module's title bar, by which it's moved and removed.
import icons { Icon }
import ../board/layout { Point }
import ../patch/patch { Module, ModuleId, Place, speaker_id }
import ../state/arranging
import ../state/camera
import ../state/editor

const nudge = 20.0

// `offset` is from the module's corner to where it was grabbed.
data Grip { pointer: Int, offset: Point }

pub view Title(id: ModuleId, module: Module) {
  var grip: Grip? = none

  fn grab(event: PointerEvent) {
    if event.button != 0 or @grip is not none { return }
    point = camera.point_under(event.client_x, event.client_y)
    offset = Point { x: point.x - F64(module.place.x), y: point.y - F64(module.place.y) }
    @grip = Grip { pointer: event.id, offset }
  }

  fn follow(event: PointerEvent) {
    held = @grip else return
    if event.id != held.pointer { return }
    point = camera.point_under(event.client_x, event.client_y)
    editor.slide(id, :move(Place.nearest(point.x - held.offset.x, point.y - held.offset.y)))
  }

  fn let_go(event: PointerEvent) {
    if @grip?.pointer != event.id { return }
    @grip = none
    editor.end_slide()
  }

  fn move_by(x: F64, y: F64) {
    editor.slide(id, :move(Place.nearest(F64(module.place.x) + x, F64(module.place.y) + y)))
  }

  <header>
    <h2>
      <button
        class="plain grip"
        aria-label="Move {module.name()}"
        on.pointerdown={grab(event)}
        on.pointermove={follow(event)}
        on.pointerup={let_go(event)}
        on.pointercancel={let_go(event)}
        on.blur={editor.end_slide()}
        on.keydown.left={move_by(-nudge, 0.0)}
        on.keydown.right={move_by(nudge, 0.0)}
        on.keydown.up={move_by(0.0, -nudge)}
        on.keydown.down={move_by(0.0, nudge)}
      >
        {module.name()}
      </button>
    </h2>
    if id != speaker_id {
      <button
        class="plain remove"
        aria-label="Remove {module.name()}"
        on.click={arranging.remove(id)}
      >
        <Icon name={icons.x}/>
      </button>
    }
  </header>
}
