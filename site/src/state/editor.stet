// The patch that's being worked on, and its history.
import extra/undo { History }
import ../patch/knobs { Knob }
import ../patch/patch { Adjustment, ModuleId, Patch }
import ./keeping

pub var current = keeping.last_saved()

var history = History<Patch>.new()

// The knob that's being turned, or with no knob the module that's being moved.
var sliding: (ModuleId, Knob?)? = none

pub live can_undo = @history.can_undo()
pub live can_redo = @history.can_redo()

pub fn change(make_change: fn(edit Patch)) {
  var changed = copy @current
  make_change(edit changed)
  if changed == @current { return }
  @history.record(replace(edit @current, changed))
  end_slide()
}

// Makes one of the many small changes of a drag, which are all undone together.
pub fn slide(id: ModuleId, adjustment: Adjustment) {
  control = (id, if adjustment is :turn(knob, _) { some(knob) } else { none })
  before = copy @current
  @current.adjust(id, adjustment)
  if @sliding == control or @current == before { return }
  @history.record(before)
  @sliding = control
}

pub fn end_slide() { @sliding = none }

pub fn step_back() {
  @history.undo(edit @current)
  end_slide()
}

pub fn step_forward() {
  @history.redo(edit @current)
  end_slide()
}
