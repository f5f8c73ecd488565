// Finds room on the rack for a new module.
import ../patch/kinds { Kind }
import ../patch/patch { Patch, Place }
import ./curve { curves_of }
import ./layout { Area, Point, area_of }

// Modules need more room beside them than above, so that the cords between them can be read.
const side_gap = 100.0
const top_gap = 30.0

const grid = 20
const search_steps = 100

pub fn centered_on(kind: Kind, point: Point) -> Place {
  size = area_of(kind, Place { x: 0, y: 0 })
  Place.nearest(point.x - size.width / 2.0, point.y - size.height / 2.0)
}

// The place nearest to `wanted` that's clear of the modules and the middles of the cords.
pub fn free_place(patch: Patch, kind: Kind, wanted: Point) -> Place {
  taken = occupied(patch)
  ideal = centered_on(kind, wanted)
  var best = ideal, least_cost = F64.infinity()
  for row in -search_steps..=search_steps {
    for column in -search_steps..=search_steps {
      // Screens are wide, so it's better to go sideways than up or down.
      cost = F64(column).hypot(2.5 * F64(row))
      if cost >= least_cost { continue }
      place = Place.nearest(F64(ideal.x + grid * column), F64(ideal.y + grid * row))
      needed = area_of(kind, place).grown(side_gap, top_gap)
      if taken.any(area => area.overlaps(needed)) { continue }
      best = place
      least_cost = cost
    }
  }

  best
}

pub fn occupied(patch: Patch) -> List<Area> {
  middles = curves_of(patch).map(curve => curve.at(0.5))
  patch.modules.map((_, module) => area_of(module.kind, module.place))
    + middles.map(point => Area { x: point.x, y: point.y, width: 0.0, height: 0.0 })
}
