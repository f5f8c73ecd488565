import ../patch/examples { Example, one_tone }
import ../patch/helpers { add, cord, tangle, turn }
import ../patch/kinds { Kind, Shape }
import ../patch/patch { Cord, ModuleId, Patch, speaker_id }
import ../synth/engine { Engine }
import ../synth/helpers as engines { holding, play, started }
import ../synth/notes { Playing }

const keys: ModuleId = 1
const tone: ModuleId = 2

fn look(edit engine: Engine, at: Cord, after: F64 = 0.3, earlier: Motion? = none) -> Sight {
  _ = play(edit engine, (after * 48_000.0).to_int_clamped(low: 0))
  Sight.of(engine.capture(at) else panic("it's plugged in"), earlier: earlier)
}

fn are_near(values: [F64], expected: [F64], tolerance: F64 = 0.01) -> Bool {
  values.size == expected.size
    and List
      .filled_by(values.size, at => values[at] - expected[at])
      .all(it => it.abs() <= tolerance)
}

fn range_of(line: Line) -> List<F64> {
  extent = Extent.around(line.columns)
  [extent.low, extent.high]
}

test "the first patch's A is a full-size triangle, with only odd overtones" {
  var patch = one_tone(), engine = started(patch, playing: holding(9))
  sight = look(edit engine, cord(tone, speaker_id))
  expect sight.motion.words(:sound) == ["440 Hz", "A4", "0 cents"]
  expect are_near(range_of(sight.signal), [-1.0, 1.0], tolerance: 0.02) and sight.scale == 1.0
  expect are_near(sight.signal.bars, [0.81, 0.0, 0.09, 0.0, 0.03, 0.0, 0.02, 0.0])
  expect sight.before is none
  turn(edit patch, tone, :fine, 20.0)
  engine.load(patch)
  expect look(edit engine, cord(tone, speaker_id)).motion.words(:sound)
    == ["445 Hz", "A4", "+20 cents"]
}

test "a filtered square is drawn whole, with the square behind it" {
  var patch = one_tone()
  filter = add(edit patch, :filter)
  patch.adjust(tone, :shape(:square))
  for it in [cord(tone, filter), cord(filter, speaker_id)] { patch.plug(it) }
  var engine = started(patch, playing: holding(9))
  sight = look(edit engine, cord(filter, speaker_id))
  expect sight.motion.words(:sound)[0] == "440 Hz" and sight.scale == 1.5
  expect are_near(range_of(sight.signal), [-1.32, 1.32])
  expect are_near(sight.signal.bars, [1.43, 0.0, 0.18, 0.0, 0.04, 0.0, 0.01, 0.0])
  before = sight.before else panic("the filter has an input")
  expect are_near(before.bars, [1.27, 0.0, 0.42, 0.0, 0.25, 0.0, 0.18, 0.0])
  expect (before.start, before.step, before.columns.size)
    == (sight.signal.start, sight.signal.step, sight.signal.columns.size)
}

test "a sine stands still at any pitch, and has one bar" {
  var patch = one_tone()
  patch.adjust(tone, :shape(:sine))
  (note, cycles) = each((-44, 2.0), (-37, 3.0), (0, 3.0), (47, 3.0), (66, 3.0))
  var engine = started(patch, playing: holding(note))
  for wait in [0.3, 0.0013, 0.0171] {
    sight = look(edit engine, cord(tone, speaker_id), after: wait)
    expect (sight.seconds * 261.63 * (F64(note) / 12.0).exp2()).is_near(cycles, 0.01)
    expect are_near(sight.signal.bars, [1.0, 0.0, 0.0, 0.0, 0.0, 0.0, 0.0, 0.0])
    for at, column in sight.signal.columns {
      expected = (6.2832 * cycles * (sight.signal.start + F64(at) * sight.signal.step)).sin()
      expect column.low - 0.02 <= expected <= column.high + 0.02
    }
  }
}

// The 7th overtone of 3,951 Hz would be sampled as 20,343 Hz, which is close to the 5th.
test "a bar is zero if its overtone is too high for the samples to hold" {
  var patch = one_tone()
  patch.adjust(tone, :shape(:saw))
  var engine = started(patch, playing: holding(47))
  bars = look(edit engine, cord(tone, speaker_id)).signal.bars
  expect bars[..6].all(it => it > 0.03) and bars[6..] == [0.0, 0.0]
}

test "a level is steady after half a second, and its step scrolls away to the left" {
  pitch = cord(keys, tone, input: :pitch, output: :pitch)
  var engine = started(one_tone(), playing: holding(0))
  expect look(edit engine, pitch, after: 0.4).motion == :unpitched
  expect look(edit engine, pitch, after: 3.0).motion.words(:pitch)
    == ["Steady at 0.00", "0 semitones"]
  engine.playing = Playing { note: 12, is_down: true, strikes: 2 }
  expect look(edit engine, pitch, after: 0.49).motion == :slow
  sight = look(edit engine, pitch, after: 0.04)
  expect sight.motion.words(:pitch) == ["Steady at 0.50", "+12 semitones"]
  expect sight.motion.words(:wobble) == ["Steady at 0.50"]
  expect sight.seconds == 3.0 and sight.signal.bars == [] and range_of(sight.signal) == [0.0, 0.5]
  expect sight.signal.columns.find_where(it => it.high > 0.0) == 300 - 53
  expect range_of(look(edit engine, pitch, after: 2.6).signal) == [0.5, 0.5]
}

fn alone(kind: Kind) -> (Patch, Cord) {
  var patch = Patch()
  heard = cord(add(edit patch, kind), speaker_id)
  patch.plug(heard)
  (patch, heard)
}

test "noise has no steady pitch, and no bars" {
  (patch, heard) = alone(:noise)
  var engine = started(patch, playing: holding(0))
  sight = look(edit engine, heard)
  expect sight.motion.words(:sound) == ["No steady pitch"] and sight.signal.bars == []
}

test "a slow wave of any shape and speed is moving slowly, filtered or not" {
  var (patch, heard) = alone(:slow_wave)
  patch.adjust(heard.from.module, :shape(Shape.all[each(0..5)]))
  turn(edit patch, heard.from.module, :speed, each(2.1, 4.0, 16.0))
  filter = add(edit patch, :filter)
  for it in [cord(heard.from.module, filter), cord(filter, speaker_id)] { patch.plug(it) }
  var engine = started(patch, playing: holding(0))
  _ = look(edit engine, heard, after: 1.0)
  for _ in 0..20 {
    for it in patch.cords { expect look(edit engine, it, after: 0.013).motion == :slow }
  }
}

test "Brass lead's two saws keep their pitch as they beat, before and after the filter" {
  patch = Example.brass.patch()
  (note, hertz) = each((0, 130.8), (9, 220.0), (15, 311.1))
  heard = patch.cords.filter(it => it.to.input == :sound)[each(0, 1)]
  var engine = started(patch, playing: holding(note))
  var motion = look(edit engine, heard, after: 0.9).motion
  for _ in 0..60 {
    motion = look(edit engine, heard, after: 0.016, earlier: motion).motion
    expect motion is :tone(found) and found.is_near(hertz, 0.015 * hertz)
  }
}

test "any cord of any patch has a picture that's within its frame" (seed: u32) {
  set_time_limit(120s)
  patch = tangle(seed)
  var engine = started(patch, playing: holding(Int(seed % 60) - 36))
  for it in patch.cords {
    sight = look(edit engine, it, after: 0.04)
    for line in [sight.signal, sight.before else sight.signal] {
      expect -1e-9 <= line.start and line.start + line.step * F64(line.columns.size - 1) <= 1.000001
      expect range_of(line).all(value => value.abs() <= sight.scale + 0.005)
      expect line.bars.all(size => 0.0 <= size <= 1.3 * sight.scale)
    }
  }
}
