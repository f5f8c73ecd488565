// Lays a patch out in columns, so that its signals run from left to right.
import ../patch/patch { ModuleId, Patch, Place, speaker_id }
import ../patch/schedule { Schedule }
import ./layout { Area, area_of, center_of }

const most_in_a_column = 3
const column_gap = 130.0
const row_gap = 44.0

// The widest patch is squeezed to this, which fits on the rack.
const greatest_width = 7800.0

pub fn line_up(edit patch: Patch) {
  claim patch.cords == old patch.cords

  columns = columns_from_the_right(patch)
  widths = columns.map(column => column.map(id => size_of(patch, id).width).max() else 0.0)
  gap = min(column_gap, (greatest_width - widths.sum()) / F64(columns.size))
  var x = (widths.sum() + gap * F64(columns.size)) / 2.0
  for at, column in columns {
    x -= widths[at] + gap
    ordered = column.sorted_by(id => height_of_targets(patch, id))
    stack(edit patch, ordered, x)
  }
}

// Each module goes in the nearest column that has room and is left of all that it feeds. Feedback
// doesn't count, since its target has no column yet.
fn columns_from_the_right(patch: Patch) -> List<List<ModuleId>> {
  var columns: List<List<ModuleId>> = [[speaker_id]]
  for id in Schedule.of(patch).order.reversed().filter(id => id != speaker_id) {
    targets = patch.cords.filter(cord => cord.from.module == id).map(cord => cord.to.module)
    var at = 1 + (columns.find_last_where(column => targets.any(it => column.has(it))) else 0)
    while columns.get(at)?.size == most_in_a_column { at += 1 }
    if at == columns.size { columns.push([]) }
    columns[at].push(id)
  }

  columns
}

// Stacking modules in the order of the jacks that they feed keeps their cords from crossing.
fn height_of_targets(patch: Patch, id: ModuleId) -> Int {
  jacks = patch.cords
    .filter(cord => cord.from.module == id)
    .filter_map(cord => center_of(patch, :inlet(cord.to)))
  jacks.map(jack => jack.y.to_int_clamped()).min() else Int.max_value()
}

fn stack(edit patch: Patch, column: [ModuleId], x: F64) {
  heights = column.map(id => size_of(patch, id).height + row_gap)
  var y = -heights.sum() / 2.0
  for at, id in column {
    patch.adjust(id, :move(Place.nearest(x, y)))
    y += heights[at]
  }
}

fn size_of(patch: Patch, id: ModuleId) -> Area {
  module = patch.modules.get(id) else panic("the columns have only the patch's modules")
  area_of(module.kind, module.place)
}
