// The changes that add, remove or rearrange modules, after which the view may have to follow.
import ../board/layout { Point, area_of }
import ../board/room { centered_on, free_place }
import ../board/tidy { line_up }
import ../patch/kinds { Kind }
import ../patch/patch { ModuleId, Place, most_modules }
import ./camera
import ./editor

pub live is_full = editor.current.modules.size == most_modules

// Signals run from left to right, so a module that shapes a sound goes toward the right.
pub fn add(kind: Kind) {
  seen = camera.visible
  across = if kind.family == :shaper { 0.62 } else { 0.22 }
  wanted = Point { x: seen.x + seen.width * across, y: seen.y + seen.height * 0.6 }
  place = free_place(editor.current, kind, wanted)
  put(kind, place)
  camera.bring_into_view(area_of(kind, place))
}

// A module that's dropped outside the rack goes back in the drawer.
pub fn drop_at(kind: Kind, client_x: F64, client_y: F64) {
  point = camera.point_under(client_x, client_y)
  if camera.visible.has(point) { put(kind, centered_on(kind, point)) }
}

fn put(kind: Kind, place: Place) {
  editor.change((edit it) => { _ = it.add(kind, place) })
}

pub fn remove(id: ModuleId) { editor.change((edit it) => it.remove(id)) }

pub fn undo() {
  editor.step_back()
  camera.keep_all_in_view()
}

pub fn redo() {
  editor.step_forward()
  camera.keep_all_in_view()
}

pub fn tidy_up() {
  editor.change((edit it) => line_up(edit it))
  camera.show_all()
}
