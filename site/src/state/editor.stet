// The patch that's being worked on, and its history.
import extra/undo { History }
import ../patch/entries { Origin }
import ../patch/knobs { Knob }
import ../patch/patch { Adjustment, ModuleId, Patch }
import ./entry_store
import ./starting

// One opening of an example, a link or an entry. Undo doesn't rewind this, since it's about what
// the browser holds now.
data Opening { origin: Origin, has_failed_to_save: Bool = false }

// Two versions in a row have the same opening if the step between them is an edit.
data Version { opening: Int, patch: Patch }

var start = starting.first_patch()

var openings: List<Opening> = [Opening { origin: @start.0 }]
var version = Version { opening: 0, patch: @start.1 }
var history = History<Version>.new()

// For each finger, the knob that it's turning, or with no knob the module that it's moving.
var sliding: List<(ModuleId, Knob?)> = []

// The patch that she changed last, if the browser couldn't keep it.
var last_unsaved: Patch? = none

pub live current = @version.patch
pub live opening = @version.opening
pub live origin = @openings[@version.opening].origin
pub live has_failed_to_save = @openings[@version.opening].has_failed_to_save
pub live unsaved: Patch? = if @has_failed_to_save { @current } else { @last_unsaved }
pub live can_undo = @history.can_undo()
pub live can_redo = @history.can_redo()

pub fn open(from: Origin, patch: Patch) {
  if patch == @current and from == @origin { return }
  @openings.push(Opening { origin: from })
  step_to(Version { opening: @openings.size - 1, patch })
}

pub fn change(make_change: fn(edit Patch)) {
  var changed = copy @current
  make_change(edit changed)
  if changed == @current { return }
  step_to(Version { opening: @version.opening, patch: changed })
  save()
}

fn step_to(next: Version) {
  @history.record(replace(edit @version, next))
  end_slide()
}

fn save() {
  saved = entry_store.save(@origin, @current)
  @openings[@version.opening] = Opening {
    origin: saved else @origin,
    has_failed_to_save: saved is none,
  }

  @last_unsaved = if saved is none { @current } else { none }
}

// Makes one of the many small changes of a drag, which are all undone together.
pub fn slide(id: ModuleId, adjustment: Adjustment) {
  control = (id, if adjustment is :turn(knob, _) { some(knob) } else { none })
  var changed = copy @current
  changed.adjust(id, adjustment)
  if changed == @current { return }
  before = replace(edit @version, Version { opening: @version.opening, patch: changed })
  save()
  if @sliding.has(control) { return }
  @history.record(before)
  @sliding.push(control)
}

pub fn end_slide() { @sliding.clear() }

pub fn step_back() {
  before = copy @version
  @history.undo(edit @version)
  finish_step(before)
}

pub fn step_forward() {
  before = copy @version
  @history.redo(edit @version)
  finish_step(before)
}

// Undoing or redoing an edit is saved like any other change, but an opening isn't.
fn finish_step(before: Version) {
  if @version.opening == before.opening and @current != before.patch { save() }
  end_slide()
}
