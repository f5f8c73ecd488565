// Chooses what part of the rack to show.
import extra/gestures { Placement }
import ../patch/patch { Patch }
import ./layout { Area, area_of }

pub const least_scale = 0.02
pub const most_scale = 2.0

// There's more room below than above, since cords hang.
const side_margin = 50.0
const top_margin = 24.0
const bottom_margin = 80.0

// The view that has the whole patch in the middle of a frame of this size.
pub fn showing_all(patch: Patch, width: F64, height: F64) -> Placement {
  whole = bounds(patch)
  scale = min(width / whole.width, height / whole.height).clamp(least_scale, 1.1)
  Placement {
    x: width / 2.0 - (whole.x + whole.width / 2.0) * scale,
    y: height / 2.0 - (whole.y + whole.height / 2.0) * scale,
    scale,
  }
}

fn bounds(patch: Patch) -> Area {
  areas = patch.modules.map((_, module) => area_of(module.kind, module.place))
  left = (areas.map(area => area.x).min() else 0.0) - side_margin
  top = (areas.map(area => area.y).min() else 0.0) - top_margin
  right = (areas.map(area => area.x + area.width).max() else 0.0) + side_margin
  bottom = (areas.map(area => area.y + area.height).max() else 0.0) + bottom_margin
  Area { x: left, y: top, width: right - left, height: bottom - top }
}
