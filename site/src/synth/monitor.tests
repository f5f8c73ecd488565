import random
import ../patch/examples { Example, one_tone }
import ../patch/helpers { add, cord, tangle, turn }
import ../patch/kinds { Input, knobs_of }
import ../patch/patch { Inlet, Patch, speaker_id }
import ../patch/schedule { Schedule }
import ./notes { Playing }
import ./helpers as engines { holding, peak, play, started }

fn monitor_of(patch: Patch, heard: Cord? = none) -> Monitor {
  var monitor = Monitor { engine: started(patch, playing: holding(9)) }
  monitor.listen_to(heard)
  monitor
}

test "a cord sounds just as it would in the speaker, a sample late if it's marked" (seed: u32) {
  var patch = tangle(seed)
  patch.plug(cord(add(edit patch, :noise), speaker_id))
  heard = patch.cords[Int(seed) % patch.cords.size]
  var rewired = copy patch
  rewired.plug(Cord { from: heard.from, to: Inlet { module: speaker_id, input: :sound } })
  var listening = monitor_of(patch, heard: heard), plain = monitor_of(rewired)
  if Schedule.of(patch).delayed.has(heard) { expect play(edit listening, 1) == [0.0] }
  expect play(edit listening, 200) == play(edit plain, 200)
}

test "three squares at full volume come up to the limit, and follow the Volume knob" {
  var patch = one_tone()
  (mixer, amplifier) = (add(edit patch, :mixer), add(edit patch, :amplifier))
  patch.adjust(2, :shape(:square))
  for input in [Input.a, Input.b, Input.c] { patch.plug(cord(2, mixer, input: input)) }
  for knob in knobs_of(:mixer) { turn(edit patch, mixer, knob, 100.0) }
  for it in [cord(mixer, amplifier), cord(amplifier, speaker_id)] { patch.plug(it) }
  turn(edit patch, speaker_id, :volume, 100.0)
  var monitor = monitor_of(patch, heard: cord(mixer, amplifier))
  expect 0.45 < peak(play(edit monitor, 9600)) <= 0.5
  turn(edit patch, speaker_id, :volume, 0.0)
  monitor.engine.load(patch)
  _ = play(edit monitor, 9600)
  expect peak(play(edit monitor, 480)) == 0.0
}

test "looking and listening leave every cord's samples and every meter as they'd have been" (
  seed: u8,
) {
  set_time_limit(120s)
  var dice = random.new(seed)
  patch = if seed % 2 == 0 { Example.beast.patch() } else { tangle(seed) }
  var curious = monitor_of(patch), plain = monitor_of(patch)
  for strikes, heard in patch.cords {
    playing = Playing { note: dice.below(24), is_down: true, strikes }
    curious.engine.playing = playing
    plain.engine.playing = playing
    _ = curious.engine.capture(heard)
    curious.listen_to(heard)
    _ = (play(edit curious, 128), play(edit plain, 128))
  }

  curious.listen_to(none)
  expect play(edit curious, 128) == play(edit plain, 128)
  expect curious.engine.report() == plain.engine.report()
  for it in patch.cords {
    expect curious.engine.capture(it) == plain.engine.capture(it)
  }
}
