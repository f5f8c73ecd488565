// The patch that's being worked on, and its history.
import extra/undo { History }
import ../patch/knobs { Knob }
import ../patch/patch { Adjustment, ModuleId, Patch }
import ./keeping

// A patch that has been opened is shown in front of her own, and replaces it only once it's
// changed.
data Version { own: Patch, opened: Patch? = none }

var version = Version { own: keeping.last_saved() }
var history = History<Version>.new()

// For each finger, the knob that it's turning, or with no knob the module that it's moving.
var sliding: List<(ModuleId, Knob?)> = []

pub live current = @version.opened else @version.own
pub live own = @version.own
pub live can_undo = @history.can_undo()
pub live can_redo = @history.can_redo()

pub fn open(patch: Patch) {
  if patch != @current { step_to(Version { own: @own, opened: patch }) }
}

pub fn change(make_change: fn(edit Patch)) {
  var changed = copy @current
  make_change(edit changed)
  if changed != @current { step_to(Version { own: changed }) }
}

fn step_to(next: Version) {
  @history.record(replace(edit @version, next))
  end_slide()
}

// Makes one of the many small changes of a drag, which are all undone together.
pub fn slide(id: ModuleId, adjustment: Adjustment) {
  control = (id, if adjustment is :turn(knob, _) { some(knob) } else { none })
  var changed = copy @current
  changed.adjust(id, adjustment)
  if changed == @current { return }
  before = replace(edit @version, Version { own: changed })
  if @sliding.has(control) { return }
  @history.record(before)
  @sliding.push(control)
}

pub fn end_slide() { @sliding.clear() }

pub fn step_back() {
  @history.undo(edit @version)
  end_slide()
}

pub fn step_forward() {
  @history.redo(edit @version)
  end_slide()
}
