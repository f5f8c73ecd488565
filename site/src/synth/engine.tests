import random
import ../patch/examples { Example }
import ../patch/patch { Place, speaker_id }
import ../patch/helpers { add, cord, tangle, turn }
import ../patch/kinds { inputs_of }
import ./track { Extent, window }
import ./helpers as engines { holding, peak, play, started }

// It takes one sample more than a second's worth to see every crossing in a whole second.
fn cycles_in_a_second(edit engine: Engine) -> Int {
  block = play(edit engine, 48_001)
  var count = 0
  for at in 1..block.size {
    if block[at - 1] > 0.0 and block[at] <= 0.0 { count += 1 }
  }

  count
}

fn output_of(engine: Engine, module: ModuleId) -> F64 {
  engine.signals[slot_of(Outlet { module, output: :out })]
}

test "the keyboard plays an oscillator in tune" {
  var patch = Patch()
  (keys, tone) = (add(edit patch, :keyboard), add(edit patch, :oscillator))
  patch.plug(cord(tone, speaker_id))
  patch.plug(cord(keys, tone, input: :pitch, output: :pitch))
  var engine = started(patch)
  expect cycles_in_a_second(edit engine) == 262
  engine.playing = holding(9)
  expect cycles_in_a_second(edit engine) == 440
  turn(edit patch, tone, :tune, -12.0)
  engine.load(patch)
  _ = play(edit engine, 12_000)
  expect cycles_in_a_second(edit engine) == 220
}

test "changing a patch doesn't interrupt the modules that stay" {
  var patch = Patch()
  tone = add(edit patch, :oscillator)
  patch.plug(cord(tone, speaker_id))
  var changed = started(patch), untouched = started(patch)
  _ = play(edit changed, 100)
  patch.plug(cord(tone, add(edit patch, :filter)))
  changed.load(patch)
  expect play(edit changed, 100) == play(edit untouched, 200)[100..]
}

test "an input falls silent when its cord is pulled out" {
  var patch = Patch()
  (hiss, mixer) = (add(edit patch, :noise), add(edit patch, :mixer))
  patch.plug(cord(hiss, mixer, input: :a))
  var engine = started(patch)
  engine.tick()
  expect output_of(engine, mixer) != 0.0
  patch.remove(hiss)
  engine.load(patch)
  engine.tick()
  expect output_of(engine, mixer) == 0.0
}

// Noise differs at every sample, so a mixer's sum shows just which sample each cord brought it.
test "an unmarked cord carries this sample, and a marked one the sample before" (seed: u32) {
  var dice = random.new(seed), patch = Patch()
  ids = List.filled_by(6, at => add(edit patch, if at == 3 { :noise } else { :mixer }))
  for _ in 0..14 {
    input = [Input.a, Input.b, Input.c][dice.below(3)]
    patch.plug(cord(ids[dice.below(6)], ids[dice.below(6)], input: input))
  }

  delayed = Schedule.of(patch).delayed
  var engine = started(patch)
  for _ in 0..20 {
    before = copy engine
    engine.tick()
    for mixer in ids.filter(id => id != ids[3]) {
      arriving = patch.cords.filter(it => it.to.module == mixer).map(it => {
        if delayed.has(it) {
          output_of(before, it.from.module)
        } else {
          output_of(engine, it.from.module)
        }
      })

      expect output_of(engine, mixer).is_near((0.6 * arriving.sum()).clamp(-4.0, 4.0), 1e-9)
    }
  }
}

test "a module runs once a sample, however many inputs it feeds" {
  var patch = Patch()
  (tone, mixer) = (add(edit patch, :oscillator), add(edit patch, :mixer))
  for input in [Input.a, Input.b, Input.c] { patch.plug(cord(tone, mixer, input: input)) }
  patch.plug(cord(mixer, speaker_id))
  var engine = started(patch)
  expect cycles_in_a_second(edit engine) == 262
}

test "a runaway loop at full volume comes up to the limit, and no further" {
  var patch = Patch()
  (tone, mixer) = (add(edit patch, :oscillator), add(edit patch, :mixer))
  patch.plug(cord(tone, mixer, input: :a))
  patch.plug(cord(mixer, mixer, input: :b))

  // One cord back keeps the loop howling. A second jams it at the headroom, with a thump.
  turn(edit patch, mixer, :level_b, 100.0)
  if each(false, true) { patch.plug(cord(mixer, mixer, input: :c)) }
  patch.plug(cord(mixer, speaker_id))
  turn(edit patch, speaker_id, :volume, 100.0)
  var engine = started(patch)
  expect 0.49 < peak(play(edit engine, 4800)) < 0.5
}

test "every signal in any patch stays a number within the headroom" (seed: u32) {
  var engine = started(tangle(seed))
  engine.playing = holding(40)
  for _ in 0..300 {
    engine.tick()
    expect engine.signals.all(it => it.abs() <= 4.0)
  }
}

test "each output has its own reading, and a new module doesn't inherit an old one's" {
  var patch = Patch()
  (keys, hiss) = (add(edit patch, :keyboard), add(edit patch, :noise))
  var engine = started(patch)
  engine.playing = Playing { note: 6, is_down: true }
  _ = play(edit engine, 4800)
  expect engine.report().levels(Outlet { module: keys, output: :pitch }).high == 0.25
  expect engine.report().levels(Outlet { module: keys, output: :gate }).high == 1.0
  expect engine.report().levels(Outlet { module: hiss, output: :out }).loudness > 1.9
  patch.remove(hiss)
  expect add(edit patch, :mixer) == hiss
  engine.load(patch)
  expect engine.report().levels(Outlet { module: hiss, output: :out }).loudness == 0.0
}

test "a held note goes on while its gate is moved to another envelope and back" {
  var patch = Patch()
  (first, second, keys) =
    (add(edit patch, :envelope), add(edit patch, :envelope), add(edit patch, :keyboard))
  turn(edit patch, first, :decay, 0.01)
  patch.plug(cord(keys, first, input: :gate, output: :gate))
  var engine = started(patch)
  engine.playing = holding(-6)
  _ = play(edit engine, 4800)

  // The pitch is below zero, so it opens nothing. The first envelope mustn't start again.
  patch.plug(cord(keys, second, input: :gate, output: :pitch))
  engine.load(patch)
  engine.tick()
  expect (output_of(engine, first), output_of(engine, second)) == (0.6, 0.0)
  patch.plug(cord(keys, second, input: :gate, output: :gate))
  patch.unplug(Inlet { module: first, input: :gate })
  engine.load(patch)
  engine.tick()
  expect 0.599 < output_of(engine, first) < 0.6 and output_of(engine, second) == 1.0 / 480.0
}

// A slow, plain engine, with no schedule and no shared slots. A module runs when its signal is
// first asked for. It has the real circuits, which unit.tests covers, but never tells them of a
// bypass.
type Model {
  patch: Patch,
  units: Map<ModuleId, Unit> = Map(),
  marked: List<Cord> = [],
  signals: Map<Outlet, F64> = Map(),
  have_run: Set<ModuleId> = Set(),
}

fn can_walk(cords: [Cord], start: ModuleId, end: ModuleId) -> Bool {
  start == end or cords.any(it => it.from.module == start and can_walk(cords, it.to.module, end))
}

fn Model.load(edit self, patch: Patch, playing: Playing) {
  @patch = patch
  @units.retain((id, unit) => patch.modules.get(id)?.kind == unit.kind)
  @signals.retain((outlet, _) => @units.has(outlet.module))
  for id, module in patch.modules {
    wires = inputs_of(module.kind).map(input => Wire { input, slot: Int(input) })
    working = Module { ..module, is_bypassed: false }
    @units.get_or_insert(id, Unit(id, working, playing)).panel.follow(working, wires)
  }

  var prompt = List<Cord>()
  for it in patch.cords {
    if not can_walk(prompt, it.to.module, it.from.module) { prompt.push(it) }
  }

  @marked = patch.cords.filter(it => not prompt.has(it))
}

fn Model.tick(edit self, playing: Playing) {
  earlier = copy @signals
  @have_run = Set()
  for id in @patch.modules.keys() { @run(id, earlier, playing) }
}

fn Model.run(edit self, id: ModuleId, earlier: Map<Outlet, F64>, playing: Playing) {
  if @have_run.has(id) { return }
  @have_run.add(id)
  var own = List.filled(slot_count, 0.0)
  for it in @patch.cords.filter(it => it.to.module == id) {
    if not @marked.has(it) { @run(it.from.module, earlier, playing) }
    own[Int(it.to.input)] = if @marked.has(it) {
      earlier.get(it.from) else 0.0
    } else {
      @signals[it.from]
    }
  }

  going_in = own[Int(Input.sound)]
  @units[id].run(edit own, playing)
  for outlet in outlets_of(id, @units[id].kind) {
    @signals[outlet] = if @patch.modules[id].is_bypassed { going_in } else { own[slot_of(outlet)] }
  }
}

fn outlets_of(module: ModuleId, kind: Kind) -> List<Outlet> {
  if kind == :speaker { return [speaker_outlet] }
  outputs_of(kind).map(output => Outlet { module, output })
}

fn change_at_random(edit patch: Patch, edit dice: random.Rng) {
  ids = patch.modules.keys()
  (from, to) = (ids[dice.below(ids.size)], ids[dice.below(ids.size)])
  (outputs, inputs) = (outputs_of(patch.modules[from].kind), inputs_of(patch.modules[to].kind))
  match dice.below(8) {
    0 => patch.remove(to)
    1 => {
      // The new module may take the old one's id before the engine hears of either change.
      patch.remove(to)
      _ = patch.add(Kind.all[dice.below(Kind.all.size)], Place { x: 0, y: 0 })
    }
    2 => _ = patch.add([Kind.keyboard, Kind.sequencer][dice.below(2)], Place { x: 0, y: 0 })
    3 if not inputs.is_empty() => patch.unplug(Inlet { module: to, input: inputs[0] })
    else => if not outputs.is_empty() and not inputs.is_empty() {
      patch.plug(cord(from, to, inputs[dice.below(inputs.size)], outputs[dice.below(outputs.size)]))
    }
  }

  for id in ids { patch.adjust(id, :bypass(dice.below(3) == 0)) }
}

test "any patch that's rewired and bypassed in mid-note plays just as the plain engine does" (
  seed: u32,
) {
  set_time_limit(120s)
  var dice = random.new(seed), patch = tangle(seed), engine = Engine()
  var model = Model { patch }
  for change in 0..16 {
    playing = Playing { note: 7 - change / 4 * 5, is_down: true, strikes: change / 4 }
    engine.playing = playing
    engine.load(patch)
    model.load(patch, playing)
    for _ in 0..5 {
      heard = play(edit engine, 1)
      model.tick(playing)
      expect heard[0] == F32(model.signals[speaker_outlet])
      for outlet, signal in model.signals { expect engine.signals[slot_of(outlet)] == signal }
    }

    // These are what the cords are drawn from.
    expect engine.taps.size == model.signals.size
    for tap in engine.taps {
      expect tap.probe.reading().levels.latest == model.signals[tap.outlet]
    }

    change_at_random(edit patch, edit dice)
  }
}

// The sample that the cord brought to its input at the last tick.
fn delivered_by(engine: Engine, it: Cord) -> F64 {
  unit = engine.units.first_where(unit => unit.id == it.to.module) else panic("no cord dangles")
  unit.panel.input(it.to.input)
}

test "a capture has just the samples that its cord delivered, however the patch is rewired" (
  seed: u32,
) {
  set_time_limit(120s)
  var dice = random.new(seed), patch = tangle(seed), engine = Engine()
  var delivered = Map<Cord, List<F64>>(), marked = List<Cord>()
  engine.playing = holding(7)
  for _ in 0..4 {
    engine.load(patch)

    // A recording starts again when its cord's mark changes.
    were_marked = replace(edit marked, Schedule.of(patch).delayed)
    delivered.retain((it, _) => marked.has(it) == were_marked.has(it))
    delivered = Map.of(patch.cords, it => (it, delivered.get(it) else []))
    for _ in 0..dice.below(40) {
      engine.tick()
      for it, edit samples in delivered { samples.push(delivered_by(engine, it)) }
    }

    for it, samples in delivered {
      capture = engine.capture(it) else panic("it's plugged in")
      expect capture.signal.samples == List.filled(window - samples.size, 0.0) + samples
      shapes = patch.modules[it.from.module].kind is :filter | :amplifier | :folder | :echo
      inlet = Inlet { module: it.from.module, input: :sound }
      if shapes and patch.source_of(inlet) is some(from) {
        expect capture.before == engine.capture(Cord { from, to: inlet })?.signal
      } else {
        expect capture.before is none
      }
    }

    change_at_random(edit patch, edit dice)
  }
}

test "a cord's history has the extent of each hundredth of a second, for three seconds at most" {
  var patch = Patch()
  wave = add(edit patch, :slow_wave)
  var engine = started(patch), delivered = List<F64>()
  _ = play(edit engine, 1000)
  heard = cord(wave, speaker_id)
  patch.plug(heard)
  engine.load(patch)

  // The first whole extent starts at sample 1,440.
  _ = play(edit engine, 440)
  expect engine.capture(heard)?.signal.history.size == 0
  for _ in 0..each(9000, 150_000) {
    engine.tick()
    delivered.push(delivered_by(engine, heard))
  }

  extents =
    delivered.chunks(480).map(it => { Extent { low: it.min() else 0.0, high: it.max() else 0.0 } })

  recording = engine.capture(heard)?.signal else panic("it's plugged in")
  expect recording.history == extents[max(0, extents.size - 300)..]
  expect recording.samples == delivered[delivered.size - window..]
}

test "Brass lead's bypassed Filter passes on the Mixer's samples, and without its Amplifier it drones" {
  var patch = Example.brass.patch(), engine = started(patch)
  (mixer, filter, amplifier) = (4, 5, 7)
  (before, after) = (cord(mixer, filter), cord(filter, amplifier))
  engine.playing = holding(9)
  _ = play(edit engine, 9600)
  expect delivered_by(engine, after) != delivered_by(engine, before)
  patch.adjust(filter, :bypass(true))
  engine.load(patch)
  _ = play(edit engine, window)
  expect engine.capture(after)?.signal.samples == engine.capture(before)?.signal.samples
  patch.adjust(amplifier, :bypass(true))
  engine.load(patch)
  engine.playing = Playing { note: 9, is_down: false, strikes: 1 }
  _ = play(edit engine, 144_000)
  expect peak(play(edit engine, 4800)) > 0.05
}

test "a module that's switched back in sounds as if it had never been out" {
  var patch = Patch()
  kind = each(Kind.filter, Kind.amplifier, Kind.folder, Kind.echo)
  (hiss, effect) = (add(edit patch, :noise), add(edit patch, kind))
  for input in inputs_of(kind) { patch.plug(cord(hiss, effect, input: input)) }
  var switched = started(patch), untouched = started(patch)
  for is_on in [true, false] {
    patch.adjust(effect, :bypass(is_on))
    switched.load(patch)
    for _ in 0..15_000 {
      switched.tick()
      untouched.tick()
      expect output_of(switched, effect) == output_of(untouched, if is_on { hiss } else { effect })
    }
  }
}
