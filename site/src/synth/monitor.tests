import random
import ../patch/examples { Example, one_tone }
import ../patch/helpers { add, cord, tangle, turn }
import ../patch/kinds { Input, knobs_of }
import ../patch/patch { Inlet, Patch, speaker_id }
import ../patch/schedule { Schedule }
import ./notes { Playing }

fn running(patch: Patch, heard: Cord? = none) -> Monitor {
  var monitor = Monitor()
  monitor.engine.playing = Playing { note: 9, is_down: true, strikes: 1 }
  monitor.engine.load(patch)
  monitor.listen_to(heard)
  monitor
}

fn play(edit monitor: Monitor, samples: Size) -> List<F32> {
  var block = List.filled(samples, F32(0.0))
  monitor.fill(edit block)
  block
}

fn peak(block: [F32]) -> F64 { F64(block.map(it => it.abs()).max() else 0.0) }

test "a cord sounds just as it would in the speaker, a sample late if it's marked" (seed: u32) {
  var patch = tangle(seed)
  patch.plug(cord(add(edit patch, :noise), speaker_id))
  heard = patch.cords[Int(seed) % patch.cords.size]
  var rewired = copy patch
  rewired.plug(Cord { from: heard.from, to: Inlet { module: speaker_id, input: :sound } })
  var listening = running(patch, heard: heard), plain = running(rewired)
  if Schedule.of(patch).delayed.has(heard) { expect play(edit listening, 1) == [0.0] }
  expect play(edit listening, 200) == play(edit plain, 200)
}

test "three squares at full volume come up to the limit, and follow the Volume knob" {
  var patch = one_tone()
  (mixer, amplifier) = (add(edit patch, :mixer), add(edit patch, :amplifier))
  patch.adjust(2, :shape(:square))
  for input in [Input.a, Input.b, Input.c] { patch.plug(cord(2, mixer, input: input)) }
  for knob in knobs_of(:mixer) { turn(edit patch, mixer, knob, 100.0) }
  for it in [cord(mixer, amplifier), cord(amplifier, speaker_id)] { patch.plug(it) }
  turn(edit patch, speaker_id, :volume, 100.0)
  var monitor = running(patch, heard: cord(mixer, amplifier))
  expect 0.45 < peak(play(edit monitor, 9600)) <= 0.5
  turn(edit patch, speaker_id, :volume, 0.0)
  monitor.engine.load(patch)
  _ = play(edit monitor, 9600)
  expect peak(play(edit monitor, 480)) == 0.0
}

test "looking and listening leave every cord's samples and every meter as they'd have been" (
  seed: u8,
) {
  set_time_limit(120s)
  var dice = random.new(seed)
  patch = if seed % 2 == 0 { Example.beast.patch() } else { tangle(seed) }
  var curious = running(patch), plain = running(patch)
  for strikes, heard in patch.cords {
    playing = Playing { note: dice.below(24), is_down: true, strikes }
    curious.engine.playing = playing
    plain.engine.playing = playing
    _ = curious.engine.capture(heard)
    curious.listen_to(heard)
    _ = (play(edit curious, 128), play(edit plain, 128))
  }

  curious.listen_to(none)
  expect play(edit curious, 128) == play(edit plain, 128)
  expect curious.engine.report() == plain.engine.report()
  for it in patch.cords {
    expect curious.engine.capture(it) == plain.engine.capture(it)
  }
}
