// The shape of a hanging cord, and of the waveform that's drawn along it.
import ../patch/patch { Cord, Patch }
import ./layout { Point, center_of }

// A cubic Bézier curve, which leaves an output to the right and enters an input from the left.
pub data Curve { start: Point, leaving: Point, arriving: Point, end: Point }

pub fn Curve.hanging(start: Point, end: Point) -> Curve {
  // A cord that runs backward swings low, to pass under its modules. If one of those is well above
  // the other, it winds through the gap between them instead.
  backward = ((start.x - end.x + 30.0) / 130.0).clamp(0.0, 1.0)
  winding = backward * (((start.y - end.y).abs() - 130.0) / 70.0).clamp(0.0, 1.0)
  gap = min(start.y, end.y) + 80.0
  reach = (start.distance_to(end) * 0.35).clamp(20.0, 150.0) + 70.0 * backward
  sag = min((end.x - start.x).abs() * 0.16, 50.0) + 110.0 * backward
  Curve {
    start,
    leaving: Point { x: start.x + reach, y: blend(start.y + sag, gap, winding) },
    arriving: Point { x: end.x - reach, y: blend(end.y + sag, gap, winding) },
    end,
  }
}

fn blend(from: F64, to: F64, amount: F64) -> F64 { from + (to - from) * amount }

pub fn curves_of(patch: Patch) -> List<Curve> {
  patch.cords.filter_map(cord => curve_of(patch, cord))
}

fn curve_of(patch: Patch, cord: Cord) -> Curve? {
  Curve.hanging(try center_of(patch, :outlet(cord.from)), try center_of(patch, :inlet(cord.to)))
}

// The nearest cord that passes within `reach`.
pub fn cord_near(patch: Patch, point: Point, reach: F64) -> Cord? {
  gaps =
    patch.cords.filter_map(cord => some((cord, (try curve_of(patch, cord)).distance_to(point))))
  (cord, gap) = try gaps.min_by(it => it.1)
  if gap <= reach { cord } else { none }
}

fn Curve.distance_to(self, point: Point) -> F64 {
  var least = F64.infinity(), from = copy @start
  for at in 1..=pieces {
    to = @at(F64(at) / F64(pieces))
    (dx, dy) = (to.x - from.x, to.y - from.y)
    along = ((point.x - from.x) * dx + (point.y - from.y) * dy) / max(dx * dx + dy * dy, 1e-9)
    part = along.clamp(0.0, 1.0)
    least = min(least, point.distance_to(Point { x: from.x + dx * part, y: from.y + dy * part }))
    from = to
  }

  least
}

pub fn Curve.at(self, t: F64) -> Point {
  u = 1.0 - t
  (a, b, c, d) = (u * u * u, 3.0 * u * u * t, 3.0 * u * t * t, t * t * t)
  Point {
    x: a * @start.x + b * @leaving.x + c * @arriving.x + d * @end.x,
    y: a * @start.y + b * @leaving.y + c * @arriving.y + d * @end.y,
  }
}

pub fn Curve.path(self) -> Text {
  "M{@start.x} {@start.y}C{@leaving.x} {@leaving.y} {@arriving.x} {@arriving.y} {@end.x} {@end.y}"
}

// Where one point of a waveform is drawn: at `rest`, plus `swing` for each unit of signal.
pub data Rib { rest: Point, swing: Point }

// Every cord has the same spacing, so a higher tone looks tighter whichever cord it's in. Only a
// cord that's too long for its trace is stretched.
const rib_spacing = 1.5
const full_swing = 16.0
const taper_length = 22.0
const pieces = 96

pub fn Curve.ribs(self, most: Size) -> List<Rib> {
  corners = List.filled_by(pieces + 1, at => @at(F64(at) / F64(pieces)))
  lengths = List.filled_by(pieces, at => corners[at].distance_to(corners[at + 1]))
  whole = lengths.sum()
  spacing = max(rib_spacing, (whole - 0.5) / F64(most - 1))
  var ribs = List<Rib>(), passed = 0.0
  for at, length in lengths {
    while ribs.size < most and F64(ribs.size) * spacing < passed + length {
      along = F64(ribs.size) * spacing
      taper = min(1.0, min(along, whole - along) / taper_length)
      ribs.push(@rib((F64(at) + (along - passed) / length) / F64(pieces), full_swing * taper))
    }

    passed += length
  }

  ribs
}

// A high signal swings up the screen, whichever way its cord runs.
fn Curve.rib(self, t: F64, size: F64) -> Rib {
  (rest, ahead) = (@at(t), @at(t + 0.001))
  scale = size.copysign(@end.x - @start.x) / max(rest.distance_to(ahead), 1e-9)
  Rib { rest, swing: Point { x: (ahead.y - rest.y) * scale, y: (rest.x - ahead.x) * scale } }
}

// The points of an SVG polyline. They're in whole tenths of a pixel, which are quick to write.
pub fn waveform(ribs: [Rib], trace: [F64]) -> Text {
  var points = ""
  for at, rib in ribs {
    height = drawn_height(trace.get(at) else 0.0)
    x = ((rib.rest.x + rib.swing.x * height) * 10.0).round()
    y = ((rib.rest.y + rib.swing.y * height) * 10.0).round()
    points.add("{x.to_int_clamped()},{y.to_int_clamped()} ")
  }

  points
}

// A signal past full size is squeezed, so that an overdriven cord doesn't cover its neighbors.
fn drawn_height(signal: F64) -> F64 {
  if signal.abs() <= 1.0 { signal } else { (2.0 - 1.0 / signal.abs()).copysign(signal) }
}
