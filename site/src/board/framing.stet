// Chooses what part of the rack to show.
import extra/gestures { Placement }
import ../patch/patch { Patch }
import ./layout { Area }
import ./room { occupied }

pub const least_scale = 0.02
pub const most_scale = 2.0

const side_margin = 56.0
const top_margin = 36.0

// A jack sticks out of its module's side by this much.
const jack_radius = 15.0

// The view that has the whole patch in a frame of this size, clear of the buttons in its bottom
// right corner.
pub fn showing_all(patch: Patch, width: F64, height: F64, buttons: Area) -> Placement {
  middle = centered(patch, width, height)
  if not is_under(buttons, patch, middle) { return middle }
  (above, beside) = (centered(patch, width, buttons.y), centered(patch, buttons.x, height))
  if beside.scale > above.scale { beside } else { above }
}

// Whether any of the patch is under this part of the frame.
pub fn is_under(cover: Area, patch: Patch, place: Placement) -> Bool {
  (x, y) = place.point_under(cover.x, cover.y)
  hidden = Area { x, y, width: cover.width / place.scale, height: cover.height / place.scale }
  occupied(patch).any(area => area.grown(jack_radius, 0.0).overlaps(hidden))
}

fn centered(patch: Patch, width: F64, height: F64) -> Placement {
  whole = bounds(occupied(patch)).grown(side_margin, top_margin)
  scale = min(width / whole.width, height / whole.height).clamp(least_scale, 1.1)
  Placement {
    x: width / 2.0 - (whole.x + whole.width / 2.0) * scale,
    y: height / 2.0 - (whole.y + whole.height / 2.0) * scale,
    scale,
  }
}

fn bounds(areas: [Area]) -> Area {
  left = areas.map(area => area.x).min() else 0.0
  top = areas.map(area => area.y).min() else 0.0
  right = areas.map(area => area.right()).max() else 0.0
  bottom = areas.map(area => area.bottom()).max() else 0.0
  Area { x: left, y: top, width: right - left, height: bottom - top }
}
