// Where things are on the rack. The views and the gestures both go by this, so a cord always ends
// where its jack is drawn.
import ../patch/kinds { Kind, inputs_of, knobs_of, outputs_of }
import ../patch/patch { Cord, Inlet, Module, ModuleId, Outlet, Patch, Place }

pub data Point { x: F64, y: F64 }

pub fn Point.distance_to(self, other: Point) -> F64 { (@x - other.x).hypot(@y - other.y) }

pub data Area { x: F64, y: F64, width: F64, height: F64 }

pub fn Area.right(self) -> F64 { @x + @width }
pub fn Area.bottom(self) -> F64 { @y + @height }

pub fn Area.has(self, point: Point) -> Bool {
  @x <= point.x <= @right() and @y <= point.y <= @bottom()
}

pub fn Area.covers(self, other: Area) -> Bool {
  @x <= other.x and other.right() <= @right() and @y <= other.y and other.bottom() <= @bottom()
}

pub fn Area.overlaps(self, other: Area) -> Bool {
  @x < other.right() and other.x < @right() and @y < other.bottom() and other.y < @bottom()
}

pub fn Area.grown(self, across: F64, down: F64) -> Area {
  Area { x: @x - across, y: @y - down, width: @width + 2.0 * across, height: @height + 2.0 * down }
}

// These match the sizes in the style sheets of a faceplate and its parts.
const title_height = 38.0
const choices_height = 32.0
const screen_height = 72.0
const knob_width = 54.0
const knob_height = 74.0
const jack_height = 30.0
const jack_margin = 4.0
const foot_height = 15.0

const knobs_to_a_row = 5

fn panel_height(kind: Kind) -> F64 {
  above_knobs = match kind {
    :oscillator | :slow_wave | :filter => choices_height
    :speaker => screen_height
    else => 0.0
  }

  title_height + above_knobs + knob_height * F64(knobs_of(kind).size.ceil_div(knobs_to_a_row))
}

pub fn area_of(kind: Kind, place: Place) -> Area {
  jack_rows = max(inputs_of(kind).size, outputs_of(kind).size)
  Area {
    x: F64(place.x),
    y: F64(place.y),
    width: 10.0 + knob_width * F64(knobs_of(kind).size.clamp(3, knobs_to_a_row)),
    height: panel_height(kind) + jack_height * F64(jack_rows) + 2.0 * jack_margin + foot_height,
  }
}

pub type Jack = inlet(Inlet) | outlet(Outlet)

pub fn Jack.module(self) -> ModuleId {
  match self {
    :inlet(inlet) => inlet.module
    :outlet(outlet) => outlet.module
  }
}

// A name such as "Filter in", "Filter sweep in" or "Keyboard gate out".
pub fn Jack.name(self, patch: Patch) -> Text {
  module = patch.name_of(@module())
  match self {
    :inlet(inlet) if inlet.input == :sound => "{module} in"
    :inlet(inlet) => "{module} {inlet.input.label} in"
    :outlet(outlet) if outlet.output == :out => "{module} out"
    :outlet(outlet) => "{module} {outlet.output.name} out"
  }
}

pub fn name_of_cord(patch: Patch, cord: Cord) -> Text {
  "{Jack.outlet(cord.from).name(patch)} to {Jack.inlet(cord.to).name(patch)}"
}

pub data Socket { key jack: Jack, center: Point }

// Inputs run down a module's left edge, and outputs down its right.
pub fn sockets_of(id: ModuleId, module: Module) -> List<Socket> {
  area = area_of(module.kind, module.place)
  top = area.y + panel_height(module.kind) + jack_margin + jack_height / 2.0
  var sockets = List<Socket>()
  for row, input in inputs_of(module.kind) {
    center = Point { x: area.x, y: top + jack_height * F64(row) }
    sockets.push(Socket { jack: :inlet(Inlet { module: id, input }), center })
  }

  for row, output in outputs_of(module.kind) {
    center = Point { x: area.x + area.width, y: top + jack_height * F64(row) }
    sockets.push(Socket { jack: :outlet(Outlet { module: id, output }), center })
  }

  sockets
}

pub fn center_of(patch: Patch, jack: Jack) -> Point? {
  module = try patch.modules.get(jack.module())
  sockets_of(jack.module(), module).first_where(socket => socket.jack == jack)?.center
}

// A cord needs one end in an output and the other in an input.
pub fn cord_between(one: Jack, other: Jack) -> Cord? {
  match (one, other) {
    (:outlet(from), :inlet(to)) | (:inlet(to), :outlet(from)) => Cord { from, to }
    else => none
  }
}

// The nearest jack within `reach` that fits.
pub fn socket_near(patch: Patch, point: Point, reach: F64, fits: fn(Jack) -> Bool) -> Socket? {
  var sockets = List<Socket>()
  for id, module in patch.modules { sockets.append(sockets_of(id, module)) }
  sockets
    .filter(it => fits(it.jack) and it.center.distance_to(point) <= reach)
    .min_by(it => it.center.distance_to(point))
}
