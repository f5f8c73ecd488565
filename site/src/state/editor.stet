// The patch that's being worked on, and its history.
import extra/undo { History }
import ../patch/entries { Origin }
import ../patch/knobs { Knob }
import ../patch/patch { Adjustment, ModuleId, Patch }
import ./saving
import ./starting

// `opening` says which opened patch this is a version of. So two versions in a row have the same
// one if the step between them is an edit.
data Version { opening: Int, patch: Patch }

var version = Version { opening: 0, patch: starting.at_load.1 }
var history = History<Version>.new()

// For each finger, the knob that it's turning, or with no knob the module that it's moving.
var sliding: List<(ModuleId, Knob?)> = []

pub live current = @version.patch
pub live opening = @version.opening
pub live origin = saving.origin_of(@opening)
pub live can_undo = @history.can_undo()
pub live can_redo = @history.can_redo()

pub fn open(from: Origin, patch: Patch) {
  if patch == @current and from == @origin { return }
  opened = Version { opening: saving.add_opening(from), patch }
  record_step(replace(edit @version, opened))
}

pub fn change(make_change: fn(edit Patch)) { record_step(apply(make_change) else return) }

// Makes one of the many small changes of a drag, which are all undone together.
pub fn slide(id: ModuleId, adjustment: Adjustment) {
  before = apply((edit it) => it.adjust(id, adjustment)) else return
  control = (id, if adjustment is :turn(knob, _) { some(knob) } else { none })
  if @sliding.has(control) { return }
  @history.record(before)
  @sliding.push(control)
}

pub fn end_slide() { @sliding.clear() }

// Changes the patch and saves it. Gives the version before, or none if nothing has changed.
fn apply(make_change: fn(edit Patch)) -> Version? {
  var changed = copy @current
  make_change(edit changed)
  if changed == @current { return none }
  saving.save(@opening, changed)
  replace(edit @version, Version { opening: @opening, patch: changed })
}

fn record_step(take before: Version) {
  @history.record(before)
  end_slide()
}

pub fn step_back() {
  before = copy @version
  @history.undo(edit @version)
  finish_step(before)
}

pub fn step_forward() {
  before = copy @version
  @history.redo(edit @version)
  finish_step(before)
}

// Undoing or redoing an edit is saved like any other change, but an opening isn't.
fn finish_step(before: Version) {
  if @opening == before.opening and @current != before.patch { saving.save(@opening, @current) }
  end_slide()
}
