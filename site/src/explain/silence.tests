import random
import ../patch/examples { Example }
import ../patch/helpers { add, cord, tangle, turn }
import ../patch/kinds { Kind, Output, Shape, knobs_of, outputs_of }
import ../patch/patch { speaker_id }
import ../synth/helpers as engines { play, started }
import ../synth/notes { Playing }
import ./wording { explain }
import ./samples { checked_finding, spread, under }

fn verdict_after(patch: Patch, length: Size, is_down: Bool = false) -> Verdict {
  var engine = started(patch, playing: Playing { is_down })
  _ = play(edit engine, length)
  diagnose(patch, engine.report())
}

fn blame(patch: Patch, is_down: Bool = false) -> (ModuleId, Cause)? {
  finding = try checked_finding(patch, is_down)
  (finding.module, finding.cause)
}

// The modules get the ids 1, 2 and so on. Each feeds the next, and the last feeds the speaker.
fn chain(kinds: [Kind]) -> Patch {
  var patch = Patch()
  for kind in kinds {
    id = add(edit patch, kind)
    if id > 1 {
      patch.plug(cord(id - 1, id, input: if kind == :mixer { :b } else { :sound }))
    }

    patch.plug(cord(id, speaker_id))
  }

  patch
}

test "a tone through every effect is sounding" {
  expect blame(chain([:oscillator, :filter, :folder, :mixer, :echo])) is none
}

test "nothing is blamed until the present wiring has been listened to" {
  patch = chain([:filter])
  expect verdict_after(patch, 1000) == :listening
  var engine = started(patch)
  _ = play(edit engine, 48_000)
  expect diagnose(chain([:oscillator, :filter]), engine.report()) == :listening
}

test "an empty input is found, however far back it is" {
  expect blame(chain([])) == (speaker_id, :unplugged(:sound))
  expect blame(chain([:folder, :echo, :amplifier, :filter])) == (1, :unplugged(:sound))
  expect blame(chain([:mixer, :echo])) == (1, :unplugged(:a))
}

test "a knob is blamed only where a signal reaches it" {
  var patch = chain([:noise, :mixer])
  turn(edit patch, speaker_id, :volume, 0.0)
  expect blame(patch) == (speaker_id, :turned_down(:volume))
  turn(edit patch, 2, :level_b, 0.0)
  expect blame(patch) == (2, :turned_down(:level_b))
  turn(edit patch, 1, :size, 0.0)
  expect blame(patch) == (1, :turned_down(:size))
}

test "a shut amplifier is followed back through whatever should open it" {
  var patch = chain([:oscillator, :amplifier])
  (envelope, keys) = (add(edit patch, :envelope), add(edit patch, :keyboard))
  expect blame(patch) == (2, :unplugged(:level))
  patch.plug(cord(envelope, 2, input: :level))
  expect blame(patch) == (envelope, :unplugged(:gate))
  patch.plug(cord(keys, envelope, input: :gate, output: :pitch))
  expect blame(patch, is_down: true) == (keys, :pitch_for_gate)
  patch.plug(cord(keys, envelope, input: :gate, output: :gate))
  expect blame(patch) == (keys, :no_key)
  expect blame(patch, is_down: true) is none
  turn(edit patch, envelope, :sustain, 0.0)
  turn(edit patch, envelope, :decay, 0.05)
  expect blame(patch, is_down: true) == (envelope, :spent)
  turn(edit patch, 2, :depth, 0.0)
  expect blame(patch) == (2, :turned_down(:depth))
}

test "a filter can take all of a tone" {
  var patch = chain([:oscillator, :filter])
  turn(edit patch, 2, :cutoff, 20.0)
  expect blame(patch) == (2, :filtered_out)
}

test "a signal can reach the speaker and be too slow to hear" {
  expect blame(chain([each(Kind.slow_wave, Kind.envelope), :mixer])) == (1, :not_a_sound)
  var patch = chain([:oscillator])
  sequencer = add(edit patch, :sequencer)
  patch.plug(cord(sequencer, 1, input: :pitch, output: :pitch))
  turn(edit patch, 1, :tune, -36.0)
  for knob in [Knob.tempo, Knob.step_1, Knob.step_2] { turn(edit patch, sequencer, knob, knob.low) }
  expect blame(patch) == (1, :too_deep)
}

test "feedback is blamed only if nothing else feeds the loop" {
  var patch = chain([:mixer, :echo])
  patch.plug(cord(2, 1, input: :a))
  expect blame(patch) == (2, :empty_loop)
  filter = add(edit patch, :filter)
  patch.plug(cord(filter, 1, input: :c))
  expect blame(patch) == (filter, :unplugged(:sound))
}

test "an amplifier that waits on its own output is blamed, and not an empty loop" {
  var patch = chain([:oscillator, :amplifier])
  patch.plug(cord(2, 2, input: :level))
  expect blame(patch) == (2, :stalled(:level))
  envelope = add(edit patch, :envelope)
  patch.plug(cord(2, envelope, input: :gate))
  patch.plug(cord(envelope, 2, input: :level))
  expect blame(patch) == (2, :stalled(:level))
  patch.plug(cord(envelope, envelope, input: :gate))
  expect blame(patch) == (envelope, :stalled(:gate))
}

test "a loop isn't called empty if it's fed through an amplifier that waits on it" {
  var patch = chain([:oscillator, :amplifier, :mixer])
  patch.plug(cord(3, 3, input: :a))
  patch.plug(cord(3, 2, input: :level))
  expect blame(patch) == (2, :stalled(:level))
}

test "two cords from one dead module aren't taken for a loop" {
  var patch = chain([:filter, :mixer])
  patch.plug(cord(1, 2, input: :a))
  expect blame(patch) == (1, :unplugged(:sound))
}

test "a live input that's turned down is blamed before one that only gets faint" {
  var patch = chain([:oscillator, :mixer])
  hiss = add(edit patch, :noise)
  patch.plug(cord(hiss, 2, input: :a))
  for (id, knob, value) in [(hiss, Knob.size, 12.0), (2, :level_a, 16.0), (2, :level_b, 0.0)] {
    turn(edit patch, id, knob, value)
  }

  expect blame(patch) == (2, :turned_down(:level_b))
}

test "a jam is blamed before a knob that's turned down" {
  var patch = chain([:oscillator, :mixer])
  for input in [Input.a, Input.c] { patch.plug(cord(2, 2, input: input)) }
  turn(edit patch, 2, :level_b, 10.0)
  expect blame(patch) == (2, :jammed)
}

test "an envelope that never gets to rise hasn't finished a note" {
  var patch = chain([:oscillator, :amplifier])
  (envelope, notes) = (add(edit patch, :envelope), add(edit patch, :sequencer))
  patch.plug(cord(envelope, 2, input: :level))
  patch.plug(cord(notes, envelope, input: :gate, output: :gate))
  for knob in [Knob.sustain, Knob.release] { turn(edit patch, envelope, knob, knob.low) }
  turn(edit patch, envelope, :attack, 3.0)
  turn(edit patch, notes, :length, 5.0)
  turn(edit patch, speaker_id, :volume, 20.0)
  expect blame(patch) == (envelope, :slow_to_rise)
}

test "a slow wave that's hurried into a tone isn't called too slow" {
  var patch = chain([:slow_wave])
  keys = add(edit patch, :keyboard)
  patch.plug(cord(keys, 1, input: :speed, output: :gate))
  turn(edit patch, 1, :speed, 16.0)
  expect blame(patch, is_down: true) is none
  turn(edit patch, 1, :size, 0.0)
  expect blame(patch, is_down: true) == (1, :turned_down(:size))
}

test "too much feedback jams a mixer" {
  var patch = chain([:oscillator, :mixer, :filter])
  patch.plug(cord(2, 2, input: :a))
  patch.plug(cord(2, 2, input: :c))
  expect blame(patch) == (2, :jammed)
}

test "a long echo with none of the direct sound is still on its way" {
  var patch = chain([:oscillator, :echo])
  turn(edit patch, 2, :blend, 100.0)
  turn(edit patch, 2, :time, 1.0)
  expect verdict_after(patch, 24_000) is :silent(Finding { cause: :still_coming, .. })

  // A little of a quiet tone gets through at once, and that's no repeat.
  var quiet = chain([:oscillator, :mixer, :echo])
  turn(edit quiet, 2, :level_b, 12.0)
  turn(edit quiet, 3, :blend, 85.0)
  turn(edit quiet, 3, :time, 1.0)
  expect verdict_after(quiet, 24_000) is :silent(Finding { cause: :still_coming, .. })

  // A second one makes the wait outlast a whole run.
  var longer = chain([:oscillator, :echo, :echo])
  for id in [2, 3] {
    for knob in [Knob.blend, Knob.time] { turn(edit longer, id, knob, knob.high) }
  }

  expect blame(longer) == (3, :still_coming)
}

test "a sound that's lost where no knob is nearly off is only said to be lost" {
  var patch = chain([:noise, :mixer])
  for (id, knob, value) in [(1, Knob.size, 12.0), (2, :level_b, 16.0)] {
    turn(edit patch, id, knob, value)
  }

  expect blame(patch) == (2, :lost)
}

test "of two dead inputs, the one that's turned up more is followed" {
  var patch = chain([:filter, :mixer])
  folder = add(edit patch, :folder)
  patch.plug(cord(folder, 2, input: :c))
  turn(edit patch, 2, :level_c, 59.0)
  expect blame(patch) == (1, :unplugged(:sound))
  turn(edit patch, 2, :level_c, 61.0)
  expect blame(patch) == (folder, :unplugged(:sound))
}

// The claims leave out Noise's Size, and the check against the samples waits for over a second.
test "as soon as a drawn patch has settled, a knob that's blamed is low" (seed: u32) {
  set_time_limit(120s)
  patch = tangle(seed, most: 6)
  :silent(finding) = verdict_after(patch, 19_200, is_down: seed % 2 == 0) else return
  if finding.cause is :turned_down(knob) {
    expect patch.modules[finding.module].value(knob) <= 15.0
  }
}

// Random wiring seldom builds a whole voice, so this starts from one that works, and makes
// mistakes.
fn spoiled(seed: u32) -> Patch {
  var dice = random.new(seed), patch = Example.all[dice.below(Example.all.size)].patch()
  (ids, cords) = (patch.modules.keys(), copy patch.cords)
  for _ in 0..12 {
    id = ids[dice.below(ids.size)]
    knobs = knobs_of(patch.modules[id].kind)
    knob = knobs[dice.below(knobs.size)]
    turn(edit patch, id, knob, knob.value_at([0.0, 0.02, 0.1, 1.0][dice.below(4)]))
  }

  for _ in 0..dice.below(3) {
    patch.plug(Cord {
      from: cords[dice.below(cords.size)].from,
      to: cords[dice.below(cords.size)].to,
    })
  }

  for id in ids { patch.adjust(id, :bypass(dice.below(4) == 0)) }
  patch
}

test "in a drawn patch, the cords on the trail are dead, and the cause is really there" (
  seed: u32,
) {
  set_time_limit(120s)
  _ = checked_finding(if seed % 4 < 2 { spoiled(seed) } else { tangle(seed) }, seed % 2 == 0)
}

test "a low tone is heard, though a faint whistle rides on it" {
  var patch = chain([:oscillator, :mixer])
  whistle = add(edit patch, :oscillator)
  patch.plug(cord(whistle, 2, input: :a))
  turn(edit patch, 1, :tune, -30.0)
  turn(edit patch, whistle, :tune, 36.0)
  turn(edit patch, 2, :level_a, 3.0)
  turn(edit patch, speaker_id, :volume, 5.0)
  expect blame(patch) is none
}

test "a voice whose filter opens with each note is only waiting for one" {
  var patch = Example.brass.patch()
  (keys, filter) = (1, 5)
  turn(edit patch, filter, :cutoff, 20.0)
  turn(edit patch, filter, :sweep, 100.0)
  expect blame(patch, is_down: true) is none
  expect blame(patch) == (keys, :no_key)
}

test "a quiet tone that was heard dies at the shut amplifier that's put in its way" {
  var direct = chain([:oscillator, :filter]), shut = chain([:oscillator, :filter, :amplifier])
  turn(edit direct, 2, :cutoff, 60.0)
  turn(edit shut, 2, :cutoff, 60.0)
  expect blame(direct) is none
  expect blame(shut) == (3, :unplugged(:level))
}

test "an echo whose repeats cancel the sound isn't said to be holding it back" {
  var patch = chain([:oscillator, :mixer, :echo])
  turn(edit patch, 2, :level_b, 12.0)
  turn(edit patch, speaker_id, :volume, 25.0)

  // The time is one and a half cycles of middle C.
  for (knob, value) in [(Knob.time, 0.00575), (:repeats, 90.0), (:blend, 85.0)] {
    turn(edit patch, 3, knob, value)
  }

  expect verdict_after(patch, 96_000) is :silent(Finding { module: 3, cause: :lost, .. })
}

test "once an echo has had time to repeat, she's never told to wait for it" {
  set_time_limit(120s)
  var patch = chain([:oscillator, :mixer, :echo])
  turn(edit patch, 2, :level_b, 12.0)
  turn(edit patch, speaker_id, :volume, 2.0)
  patch.adjust(1, :shape(each(Shape.sine, Shape.square)))
  turn(edit patch, 3, :blend, each(85.0, 100.0))
  turn(edit patch, 3, :repeats, each(0.0, 95.0))
  for notch in 0..12 {
    turn(edit patch, 3, :time, Knob.time.value_at(F64(notch) / 100.0))
    expect verdict_after(patch, 61_000) is not :silent(Finding { cause: :still_coming, .. })
  }
}

test "a silence is traced through a bypassed module, whatever its knobs and its level" {
  set_time_limit(120s)
  kind = each(Kind.filter, Kind.amplifier, Kind.folder, Kind.echo)
  var patch = chain([:noise, kind])
  patch.plug(cord(add(edit patch, :envelope), 2, input: :level))
  for knob in knobs_of(kind) { turn(edit patch, 2, knob, knob.low) }
  patch.adjust(2, :bypass(true))
  expect blame(patch) is none
  turn(edit patch, 1, :size, 0.0)
  expect blame(patch) == (1, :turned_down(:size))
  patch.remove(1)
  expect blame(patch) == (2, :unplugged(:sound))
}

test "a bypassed amplifier isn't shut, so a faint sound is followed back through it" {
  var patch = chain([:noise, :amplifier])
  turn(edit patch, 1, :size, 1.0)
  turn(edit patch, speaker_id, :volume, 5.0)
  expect blame(patch) == (2, :unplugged(:level))
  patch.adjust(2, :bypass(true))
  expect blame(patch) == (1, :turned_down(:size))
}

test "a sound that ended just before a bypass isn't blamed on the module, and is soon forgotten" {
  var patch = chain([:noise, :amplifier]), engine = started(patch)
  for size in [100.0, 0.0] {
    turn(edit patch, 1, :size, size)
    engine.load(patch)
    _ = play(edit engine, 24_000)
  }

  patch.adjust(2, :bypass(true))
  engine.load(patch)
  expect diagnose(patch, engine.report())
    is :silent(Finding { module: 2, cause: :just_bypassed, .. })
  _ = play(edit engine, 48_000)
  expect diagnose(patch, engine.report()) is :silent(Finding { module: 1, .. })
}

test "a sound through an envelope is blamed on it, whatever its shape and whatever follows" {
  set_time_limit(120s)
  var patch = chain([:oscillator, :envelope] + each([], [Kind.filter], [Kind.mixer, Kind.echo]))
  patch.plug(cord(1, 2, input: :gate))
  for (shape, tune, volume) in [
    (Shape.sine, 0.0, 100.0),
    (:saw, -12.0, 40.0),
    (:square, 7.0, 40.0),
  ] {
    patch.adjust(1, :shape(shape))
    turn(edit patch, 1, :tune, tune)
    turn(edit patch, speaker_id, :volume, volume)

    // The envelope's first rise makes a louder buzz, which takes a while to pass.
    expect verdict_after(patch, 120_000) is :silent(Finding { module: 2, cause: :not_a_sound, .. })
  }
}

test "a tone is playing just when it swings by 0.015, and otherwise a low knob is blamed" {
  set_time_limit(120s)
  var patch = chain([:oscillator, :mixer])
  for level in [1.0, 3.0, 9.0, 11.0, 16.0, 100.0] {
    for volume in [1.0, 2.0, 14.0, 16.0, 40.0, 100.0] {
      turn(edit patch, 2, :level_b, level)
      turn(edit patch, speaker_id, :volume, volume)
      verdict = verdict_after(patch, 24_000)
      if level * volume > 150.0 {
        expect verdict == :sounding
      } else {
        expect verdict is :silent(Finding { cause: :turned_down(_), .. })
      }
    }
  }
}

// The Oscillator sets the Folder going, and then the patch is rewired so that it feeds itself.
// Gives the last half second that's played, and the verdict on it.
fn folded_back(take patch: Patch, feedback: [Cord]) -> (List<F64>, Verdict) {
  var engine = started(patch)
  _ = play(edit engine, 1001)
  for link in feedback { patch.plug(link) }
  engine.load(patch)
  block = play(edit engine, 72_000)
  (block[48_000..].map(it => F64(it)), diagnose(patch, engine.report()))
}

fn says_too_high(patch: Patch, verdict: Verdict, id: ModuleId) -> Bool {
  :silent(finding) = verdict else return false
  finding.module == id and explain(patch.modules[id], finding.cause).problem.contains("too high")
}

test "at any Fold, a loop is playing if its output can be heard, or else said to be too high" {
  set_time_limit(120s)
  var patch = chain([:oscillator, :folder]), too_high = List<Int>()
  for fold in 0..=100 {
    turn(edit patch, 2, :fold, F64(fold))
    (played, verdict) = folded_back(patch, [cord(2, 2)])

    // Between 12,000 and 20,000 Hz a wave counts in part, and the cord's is five times the
    // output's.
    if spread(under(20_000.0, played)) < 0.015 { expect verdict != :sounding }
    if spread(under(12_000.0, played)) >= 0.015 { expect verdict == :sounding }
    if spread(played) >= 0.015 {
      expect verdict == :sounding or says_too_high(patch, verdict, 2)
    }

    if spread(played) < 0.003 { expect not says_too_high(patch, verdict, 2) }
    if says_too_high(patch, verdict, 2) { too_high.push(fold) }
  }

  expect [15, 16, 17].all(fold => too_high.has(fold))
}

test "a wave that's too high is traced to the Folder, through what follows it or is in its loop" {
  set_time_limit(120s)
  kind = each(Kind.filter, Kind.amplifier, Kind.mixer, Kind.echo)
  var patch = chain([:oscillator, :folder, kind])
  turn(edit patch, 2, :fold, 17.0)
  for knob in [Knob.open, Knob.level_b] { turn(edit patch, 3, knob, 100.0) }

  // An Echo would go on repeating the Oscillator.
  turn(edit patch, 3, :repeats, 0.0)
  expect says_too_high(patch, folded_back(patch, [cord(2, 2)]).1, 2)

  // The Mixer gets another dead input, and the others are bypassed.
  patch.plug(cord(add(edit patch, :envelope), 3, input: :a))
  patch.adjust(3, :bypass(true))
  for feedback in [cord(2, 2), cord(3, 2)] {
    expect says_too_high(patch, folded_back(patch, [feedback]).1, 2)
  }
}

test "a tone is heard though a wave that's too high is mixed with it" {
  var patch = chain([:oscillator, :folder, :mixer])
  turn(edit patch, 2, :fold, 17.0)
  turn(edit patch, 3, :level_a, 5.0)
  expect folded_back(patch, [cord(2, 2), cord(1, 3, input: :a)]).1 == :sounding
}

// Every output in turn is to open an Amplifier, directly or by an Envelope, with its module's knobs
// all at one place.
test "whenever she's told to wait, the wait comes to an end" {
  set_time_limit(240s)
  (is_direct, part) = (each(true, false), each(0.0, 0.2, 0.5))
  var in_vain = List<(Kind, Output)>()
  for kind in Kind.all {
    for output in outputs_of(kind) {
      var patch = chain([:oscillator, :amplifier])
      (envelope, source) = (add(edit patch, :envelope), add(edit patch, kind))
      for knob in knobs_of(kind) { turn(edit patch, source, knob, knob.value_at(part)) }
      patch.plug(cord(envelope, 2, input: :level))
      patch.plug(cord(source, envelope, input: :gate, output: output))
      if is_direct { patch.plug(cord(source, 2, input: :level, output: output)) }
      var engine = started(patch, playing: Playing { is_down: true }), waited = 0
      _ = play(edit engine, 24_000)
      while diagnose(patch, engine.report()) is :silent(finding)
          and explain(patch.modules[finding.module], finding.cause).remedy.contains("Wait") {
        if waited == 30 {
          in_vain.push((kind, output))
          break
        }

        _ = play(edit engine, 24_000)
        waited += 1
      }
    }
  }

  expect in_vain == []
}
