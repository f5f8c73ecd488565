// The cord that's in someone's hand. It's either dragged, or picked up at one jack and put down at
// another. The patch isn't changed until it's put down, so an interrupted gesture loses nothing.
import ../board/layout { Jack, Point, center_of, cord_between, socket_near }
import ../patch/patch { Cord, Inlet, Patch }
import ../patch/schedule { Schedule }
import ./camera
import ./editor
import ./events { point_of }

// These are in pixels of the screen.
const least_drag = 6.0
const snap_distance = 36.0

// One end is in `anchor`, and the other is loose at `tip`.
pub data Held { anchor: Jack, tip: Point, pulled_from: Inlet? = none }

// Where the other end is, with the loose one in `jack`. A plug that's taken from an input to an
// output joins those two.
pub fn Held.other_end(self, jack: Jack?) -> Jack {
  if jack is some(:outlet(_)) and @pulled_from is some(inlet) { :inlet(inlet) } else { @anchor }
}

fn Held.cord_to(self, jack: Jack) -> Cord? { cord_between(@other_end(jack), jack) }

pub fn Held.fits(self, jack: Jack) -> Bool { @cord_to(jack) is not none }

data Press { jack: Jack, pointer: Int, start: Point }

pub var held: Held? = none

var press: Press? = none
var has_dragged = false

// The patch as it's seen and heard, which leaves out a cord that has been pulled from its input.
pub live patch = without(editor.current, @pulled_from)
pub live timing = Schedule.of(@patch)

live pulled_from = if @held is some(held) { held.pulled_from } else { none }

// The jack that the loose end would go into if it were let go.
pub live target = if @held is some(held) {
  socket_near(@patch, held.tip, snap_distance / camera.placement.scale, jack => held.fits(jack))
} else {
  none
}

fn without(take whole: Patch, pulled: Inlet?) -> Patch {
  if pulled is some(inlet) { whole.unplug(inlet) }
  whole
}

// Undo, or removing a module, may take away the jack that the cord was in.
task let_go_when_rewired {
  restart on editor.current.cords, editor.current.modules.keys()

  cancel()
}

pub fn cancel() {
  @held = none
  @press = none
}

// A drag belongs to the pointer that began it, until that one is lifted.
pub fn pointer_down(jack: Jack, event: PointerEvent) {
  if event.button != 0 or (@press is not none and @has_dragged) { return }
  @press = Press { jack, pointer: event.id, start: point_of(event) }
  @has_dragged = false
}

pub fn pointer_move(event: PointerEvent) {
  if @press is some(press) {
    if press.pointer != event.id { return }
    distance = press.start.distance_to(point_of(event))
    if not @has_dragged and distance >= least_drag {
      @has_dragged = true
      pick_up(press.jack)
    }
  }

  if edit @held is some(held) {
    held.tip = camera.point_under(event.client_x, event.client_y)
  }
}

pub fn pointer_up(event: PointerEvent) {
  if @press?.pointer != event.id { return }
  @press = none
  if @has_dragged { put_down(@target?.jack) }
}

pub fn pointer_cancel(event: PointerEvent) {
  if @press?.pointer == event.id { cancel() }
}

pub fn click(jack: Jack, event: PointerEvent) {
  // The browser ends a drag with a click on the jack where it began.
  if @has_dragged and event.click_count > 0 { return }
  match @held {
    some(held) if held.anchor == jack => cancel()
    some(held) if held.fits(jack) => put_down(jack)
    else => pick_up(jack)
  }
}

fn pick_up(jack: Jack) {
  center = center_of(editor.current, jack) else return

  // The loose end hangs clear of the jacks until a pointer takes it somewhere.
  tip = Point { x: center.x + if jack is :inlet(_) { -50.0 } else { 50.0 }, y: center.y + 60.0 }
  @held = if jack is :inlet(inlet) and editor.current.source_of(inlet) is some(source) {
    Held { anchor: :outlet(source), tip, pulled_from: inlet }
  } else {
    Held { anchor: jack, tip }
  }
}

// Puts the loose end into a jack, or with none throws the cord away.
pub fn put_down(jack: Jack?) {
  cord = @held.take() else return
  joined = if jack is some(end) { cord.cord_to(end) } else { none }
  editor.change((edit it) => {
    if cord.pulled_from is some(inlet) and joined?.to != inlet { it.unplug(inlet) }
    if joined is some(added) { it.plug(added) }
  })

  camera.keep_all_in_view()
}

// A click on the background drops the cord there.
pub fn click_bench(event: PointerEvent) {
  if @press is not none { return }
  pointer_move(event)
  put_down(@target?.jack)
}
