import ./helpers { add, cord, tangle }

test "a second cord takes the place of the first, and an output can feed many" {
  var patch = Patch()
  (tone, hiss, filter) =
    (add(edit patch, :oscillator), add(edit patch, :noise), add(edit patch, :filter))
  patch.plug(cord(tone, speaker_id))
  patch.plug(cord(hiss, filter))
  patch.plug(cord(hiss, speaker_id))
  expect patch.cords == [cord(hiss, filter), cord(hiss, speaker_id)]
}

test "a cord for a jack that doesn't exist is refused" {
  var patch = Patch()
  tone = add(edit patch, :oscillator)
  patch.plug(cord(tone, speaker_id, input: :gate))
  patch.plug(cord(speaker_id, tone, input: :pitch))
  patch.plug(cord(9, speaker_id))
  expect patch.cords.is_empty()
}

test "removing a module takes the cords in, out and round it, and no others" {
  var patch = Patch()
  (tone, filter) = (add(edit patch, :oscillator), add(edit patch, :filter))
  patch.plug(cord(tone, filter))
  patch.plug(cord(tone, tone, input: :wobble))
  patch.plug(cord(filter, filter, input: :sweep))
  patch.plug(cord(filter, speaker_id))
  patch.remove(filter)
  patch.remove(speaker_id)
  expect patch.cords == [cord(tone, tone, input: :wobble)]
  expect patch.modules.keys() == [speaker_id, tone]
}

test "a module keeps its name when another of its kind goes" {
  var patch = Patch()
  (first, second) = (add(edit patch, :echo), add(edit patch, :echo))
  patch.remove(first)
  third = add(edit patch, :echo)
  expect patch.name_of(second) == "Echo 2" and patch.name_of(third) == "Echo"
}

test "only a Filter, an Amplifier, a Folder or an Echo can be bypassed" {
  var patch = Patch()
  for kind in Kind.all { _ = patch.add(kind, Place { x: 0, y: 0 }) }
  for id in patch.modules.keys() { patch.adjust(id, :bypass(true)) }
  expect patch.modules.values().filter(it => it.is_bypassed).map(it => it.name())
    == ["Filter", "Amplifier", "Folder", "Echo"]
}

test "the rack holds 24 modules" {
  var patch = Patch()
  for _ in 0..23 { _ = add(edit patch, :noise) }
  expect patch.add(:noise, Place { x: 0, y: 0 }) is none
}

test "a patch reads back from its JSON" (seed: u32) {
  patch = tangle(seed)
  expect json.try_decode<Patch>(json.encode(patch)) == patch
}
