import random
import ../patch/patch { speaker_id }
import ../patch/helpers { add, cord, tangle, turn }
import ../patch/kinds { Input }

fn running(patch: Patch) -> Engine {
  var engine = Engine()
  engine.load(patch)
  engine
}

fn play(edit engine: Engine, samples: Size) -> List<F32> {
  var block = List.filled(samples, F32(0.0))
  engine.fill(edit block)
  block
}

// It takes one sample more than a second's worth to see every crossing in a whole second.
fn cycles_in_a_second(edit engine: Engine) -> Int {
  block = play(edit engine, 48_001)
  var count = 0
  for at in 1..block.size {
    if block[at - 1] > 0.0 and block[at] <= 0.0 { count += 1 }
  }

  count
}

fn peak(block: [F32]) -> F64 { F64(block.map(it => it.abs()).max() else 0.0) }

fn output_of(engine: Engine, module: ModuleId) -> F64 {
  engine.signals[slot_of(Outlet { module, output: :out })]
}

test "the keyboard plays an oscillator in tune" {
  var patch = Patch()
  (keys, tone) = (add(edit patch, :keyboard), add(edit patch, :oscillator))
  patch.plug(cord(tone, speaker_id))
  patch.plug(cord(keys, tone, input: :pitch, output: :pitch))
  var engine = running(patch)
  expect cycles_in_a_second(edit engine) == 262
  engine.playing = Playing { note: 9, is_down: true, strikes: 1 }
  expect cycles_in_a_second(edit engine) == 440
  turn(edit patch, tone, :tune, -12.0)
  engine.load(patch)
  _ = play(edit engine, 12_000)
  expect cycles_in_a_second(edit engine) == 220
}

test "changing a patch doesn't interrupt the modules that stay" {
  var patch = Patch()
  tone = add(edit patch, :oscillator)
  patch.plug(cord(tone, speaker_id))
  var changed = running(patch), untouched = running(patch)
  _ = play(edit changed, 100)
  patch.plug(cord(tone, add(edit patch, :filter)))
  changed.load(patch)
  expect play(edit changed, 100) == play(edit untouched, 200)[100..]
}

test "an input falls silent when its cord is pulled out" {
  var patch = Patch()
  (hiss, mixer) = (add(edit patch, :noise), add(edit patch, :mixer))
  patch.plug(cord(hiss, mixer, input: :a))
  var engine = running(patch)
  engine.tick()
  expect output_of(engine, mixer) != 0.0
  patch.remove(hiss)
  engine.load(patch)
  engine.tick()
  expect output_of(engine, mixer) == 0.0
}

// Noise differs at every sample, so a mixer's sum shows just which sample each cord brought it.
test "an unmarked cord carries this sample, and a marked one the sample before" (seed: u32) {
  var dice = random.new(seed), patch = Patch()
  ids = List.filled_by(6, at => add(edit patch, if at == 3 { :noise } else { :mixer }))
  for _ in 0..14 {
    input = [Input.a, Input.b, Input.c][dice.below(3)]
    patch.plug(cord(ids[dice.below(6)], ids[dice.below(6)], input: input))
  }

  delayed = Schedule.of(patch).delayed
  var engine = running(patch)
  for _ in 0..20 {
    before = copy engine
    engine.tick()
    for mixer in ids.filter(id => id != ids[3]) {
      arriving = patch.cords.filter(it => it.to.module == mixer).map(it => {
        if delayed.has(it) {
          output_of(before, it.from.module)
        } else {
          output_of(engine, it.from.module)
        }
      })

      expect output_of(engine, mixer).is_near((0.6 * arriving.sum()).clamp(-4.0, 4.0), 1e-9)
    }
  }
}

test "a module runs once a sample, however many inputs it feeds" {
  var patch = Patch()
  (tone, mixer) = (add(edit patch, :oscillator), add(edit patch, :mixer))
  for input in [Input.a, Input.b, Input.c] { patch.plug(cord(tone, mixer, input: input)) }
  patch.plug(cord(mixer, speaker_id))
  var engine = running(patch)
  expect cycles_in_a_second(edit engine) == 262
}

test "a runaway loop at full volume comes up to the limit, and no further" {
  var patch = Patch()
  (tone, mixer) = (add(edit patch, :oscillator), add(edit patch, :mixer))
  patch.plug(cord(tone, mixer, input: :a))
  patch.plug(cord(mixer, mixer, input: :b))

  // One cord back keeps the loop howling. A second jams it at the headroom, with a thump.
  turn(edit patch, mixer, :level_b, 100.0)
  if each(false, true) { patch.plug(cord(mixer, mixer, input: :c)) }
  patch.plug(cord(mixer, speaker_id))
  turn(edit patch, speaker_id, :volume, 100.0)
  var engine = running(patch)
  expect 0.49 < peak(play(edit engine, 4800)) < 0.5
}

test "every signal in any patch stays a number within the headroom" (seed: u32) {
  var engine = running(tangle(seed))
  engine.playing = Playing { note: 40, is_down: true, strikes: 1 }
  for _ in 0..300 {
    engine.tick()
    expect engine.signals.all(it => it.abs() <= 4.0)
  }
}

test "each output has its own reading, and a new module doesn't inherit an old one's" {
  var patch = Patch()
  (keys, hiss) = (add(edit patch, :keyboard), add(edit patch, :noise))
  var engine = running(patch)
  engine.playing = Playing { note: 6, is_down: true }
  _ = play(edit engine, 4800)
  expect engine.report().levels(Outlet { module: keys, output: :pitch }).high == 0.25
  expect engine.report().levels(Outlet { module: keys, output: :gate }).high == 1.0
  expect engine.report().levels(Outlet { module: hiss, output: :out }).loudness > 1.9
  patch.remove(hiss)
  expect add(edit patch, :mixer) == hiss
  engine.load(patch)
  expect engine.report().levels(Outlet { module: hiss, output: :out }).loudness == 0.0
}
