// Chooses what part of the rack to show.
import extra/gestures { Placement }
import ../patch/patch { Patch }
import ./layout { Area }
import ./room { occupied }

pub const least_scale = 0.02
pub const most_scale = 2.0

const side_margin = 56.0
const top_margin = 36.0

// The view that has the whole patch in the middle of a frame of this size.
pub fn showing_all(patch: Patch, width: F64, height: F64) -> Placement {
  whole = bounds(occupied(patch)).grown(side_margin, top_margin)
  scale = min(width / whole.width, height / whole.height).clamp(least_scale, 1.1)
  Placement {
    x: width / 2.0 - (whole.x + whole.width / 2.0) * scale,
    y: height / 2.0 - (whole.y + whole.height / 2.0) * scale,
    scale,
  }
}

fn bounds(areas: [Area]) -> Area {
  left = areas.map(area => area.x).min() else 0.0
  top = areas.map(area => area.y).min() else 0.0
  right = areas.map(area => area.right()).max() else 0.0
  bottom = areas.map(area => area.bottom()).max() else 0.0
  Area { x: left, y: top, width: right - left, height: bottom - top }
}
