import ./helpers { add, cord, tangle }
import ./patch { speaker_id }

test "modules run after what feeds them, whatever order they were added in" {
  var patch = Patch()
  (filter, tone) = (add(edit patch, :filter), add(edit patch, :oscillator))
  patch.plug(cord(filter, speaker_id))
  patch.plug(cord(tone, filter))
  expect Schedule.of(patch) == Schedule { order: [tone, filter, speaker_id], delayed: [] }
}

test "the cord that closes a loop is delayed, until the loop is broken" {
  var patch = Patch()
  (tone, filter) = (add(edit patch, :oscillator), add(edit patch, :filter))
  patch.plug(cord(tone, filter))
  patch.plug(cord(filter, tone, input: :wobble))
  patch.plug(cord(tone, filter))
  expect Schedule.of(patch).delayed == [cord(filter, tone, input: :wobble)]
  patch.unplug(cord(tone, filter).to)
  expect Schedule.of(patch).delayed.is_empty()
}

test "a loop is marked at its last cord, in whichever order it's wired" {
  var patch = Patch()
  (a, b, c) = (add(edit patch, :echo), add(edit patch, :echo), add(edit patch, :echo))
  ring = [cord(a, b), cord(b, c), cord(c, a)]
  (last, stride) = (each(0..3), each(1, 2))
  for step in 1..=3 { patch.plug(ring[(last + step * stride) % 3]) }
  expect Schedule.of(patch).delayed == [ring[last]]
}

test "a cord needs no mark if the loop that it closes has one already" {
  var patch = Patch()
  (tone, mixer) = (add(edit patch, :oscillator), add(edit patch, :mixer))
  patch.plug(cord(tone, mixer, input: :a))
  patch.plug(cord(mixer, tone, input: :wobble))
  patch.plug(cord(tone, mixer, input: :b))
  expect Schedule.of(patch).delayed == [cord(mixer, tone, input: :wobble)]
}

test "a module that feeds itself is a loop" {
  var patch = Patch()
  tone = add(edit patch, :oscillator)
  patch.plug(cord(tone, tone, input: :wobble))
  expect Schedule.of(patch).delayed == patch.cords
}

fn can_walk(cords: [Cord], start: ModuleId, end: ModuleId) -> Bool {
  start == end or cords.any(it => it.from.module == start and can_walk(cords, it.to.module, end))
}

test "each delayed cord is the only delay in some loop" (seed: u32) {
  patch = tangle(seed)
  delayed = Schedule.of(patch).delayed
  prompt = patch.cords.filter(it => not delayed.has(it))
  for late in delayed { expect can_walk(prompt, late.to.module, late.from.module) }
}
