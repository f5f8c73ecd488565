import ../patch/helpers { add, cord, tangle }

fn expect_tidied(take patch: Patch) {
  line_up(edit patch)
  areas = patch.modules.keys().map(id => size_of(patch, id))
  for area in areas { expect areas.count(other => other.overlaps(area)) == 1 }
  delayed = Schedule.of(patch).delayed
  for link in patch.cords.filter(it => not delayed.has(it)) {
    expect size_of(patch, link.from.module).right() < size_of(patch, link.to.module).x
  }
}

test "no modules overlap, and only feedback runs backward" (seed: u32) {
  expect_tidied(tangle(seed, most: 30))
}

test "the widest patch fits on the rack" {
  var patch = Patch()
  for _ in 0..23 {
    id = add(edit patch, :sequencer)
    patch.plug(cord(id, id - 1, input: :pitch, output: :pitch))
  }

  expect_tidied(patch)
}
