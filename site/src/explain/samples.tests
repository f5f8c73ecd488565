// The proof takes the meters at their word. This holds a finding up against the samples themselves,
// and against what happens when a knob is turned up.
import math { pi }
import ../patch/helpers { turn }
import ../patch/knobs { Knob }
import ../patch/patch { Inlet, ModuleId, Outlet, Patch, speaker_id }
import ../synth/helpers as engines { play, started }
import ../synth/notes { Playing }
import ./silence { Finding, diagnose }

const run_length = 61_000

// The meters remember at least this much of a run, and at most this much.
const remembered = 36_000
const longest_memory = 49_000

// Plays the patch for a little over a second. It gives none if that's still sounding.
pub fn checked_finding(patch: Patch, is_down: Bool) -> Finding? {
  var engine = started(patch, playing: Playing { is_down })
  block = play(edit engine, run_length)
  match diagnose(patch, engine.report()) {
    :silent(finding) => {
      expect_true(patch, is_down, finding)
      finding
    }
    :sounding => {
      played = block[run_length - longest_memory..].map(it => F64(it))
      expect spread(played) >= 0.0149 and spread(under(21_000.0, played)) >= 0.003
      none
    }
    :listening => panic("a second is long enough to judge")
  }
}

// Every sample of the same run, at every output.
fn record(patch: Patch, is_down: Bool) -> Map<Outlet, List<F64>> {
  var engine = started(patch, playing: Playing { is_down })
  outlets = Set.of(patch.cords.map(it => it.from) + [Outlet { module: speaker_id, output: :out }])
  var tapes = Map<Outlet, List<F64>>()
  for outlet in outlets { tapes[outlet] = [] }
  for _ in 0..run_length {
    _ = play(edit engine, 1)
    for outlet, edit tape in tapes { tape.push(engine.signal_at(outlet)) }
  }

  tapes
}

fn lately(tape: [F64]) -> [F64] { tape[tape.size - remembered..] }
fn highest(samples: [F64]) -> F64 { samples.max() else panic("there are no samples") }

pub fn spread(samples: [F64]) -> F64 {
  highest(samples) - (samples.min() else panic("there are no samples"))
}

// What's left of the samples once all that's above about this frequency has been taken out.
pub fn under(frequency: F64, samples: [F64]) -> List<F64> {
  weights = List.filled_by(49, at => {
    from_middle = pi * F64(at - 24)
    ideal = if at == 24 {
      frequency / 24_000.0
    } else {
      (from_middle * frequency / 24_000.0).sin() / from_middle
    }

    ideal * (0.42 + 0.5 * (from_middle / 24.0).cos() + 0.08 * (from_middle / 12.0).cos())
  })

  List.filled_by(samples.size - weights.size, start => {
    var sum = 0.0
    for at, weight in weights { sum += weight * samples[start + at] }
    sum
  })
}

// Taking out what's too high makes a click ring, so a tone has to be there both before and after.
fn is_plainly_a_tone(samples: [F64], swing: F64) -> Bool {
  keeps_swinging(samples, swing) and keeps_swinging(under(14_000.0, samples), swing)
}

// Whether it rises and falls by `swing` five times within a tenth of a second, whatever ripples
// ride on it. That's well clear of the edge of hearing, where a meter may fairly go either way.
fn keeps_swinging(samples: [F64], swing: F64) -> Bool {
  var peaks = List<Int>(), is_rising = false, low = samples[0], high = samples[0]
  for at, sample in samples {
    (low, high) = (min(low, sample), max(high, sample))
    if (if is_rising { high - sample } else { sample - low }) < swing { continue }
    if is_rising { peaks.push(at) }
    (is_rising, low, high) = (not is_rising, sample, sample)
    if peaks.size >= 5 and at - peaks[peaks.size - 5] <= 4800 { return true }
  }

  false
}

fn is_plainly_live(tape: [F64], is_for_control: Bool) -> Bool {
  if is_for_control { highest(lately(tape)) > 0.1 } else { is_plainly_a_tone(lately(tape), 0.4) }
}

fn expect_true(patch: Patch, is_down: Bool, finding: Finding) {
  tapes = record(patch, is_down)
  var outlet = Outlet { module: speaker_id, output: :out }, is_for_control = false
  expect not is_plainly_a_tone(lately(tapes[outlet]), 0.03)
  for link in finding.trail {
    is_for_control = is_for_control or link.to.input is :level | :gate
    expect patch.cords.has(link) and link.to.module == outlet.module
    expect not is_plainly_live(tapes[link.from], is_for_control)
    expect link.to.input == :sound or not patch.modules[link.to.module].is_bypassed
    outlet = link.from
  }

  (id, module, tape) = (finding.module, patch.modules[finding.module], tapes[outlet])
  expect id == outlet.module
  arriving = patch.cords.filter(it => it.to.module == id and it.to.input is :sound | :a | :b | :c)
  has_signal = arriving.any(it => {
    if is_for_control { highest(tapes[it.from]) > 0.1 } else { spread(tapes[it.from]) >= 0.2 }
  })

  match finding.cause {
    :unplugged(input) => expect patch.source_of(Inlet { module: id, input }) is none
    :turned_down(knob) => expect module.value(knob) <= 15.0
    :filtered_out | :lost => expect has_signal
    :jammed => expect has_signal and tape[tape.size - 1].abs() >= 3.95
    :still_coming => expect has_signal and module.value(:time) >= 0.1
    :just_bypassed => panic("the switch hasn't moved in this run")
    :too_deep => expect not is_plainly_a_tone(lately(tape), 0.001)
    :too_high =>
      expect spread(tape) >= 0.015 and spread(under(10_000.0, lately(tape))) < spread(tape) * 0.6
    :not_a_sound => expect not is_plainly_live(replayed(patch, is_down, id, :size)[outlet], false)
    :no_key => expect not is_down
    :pitch_for_gate => expect is_for_control and outlet.output == :pitch
    :spent => expect highest(tape) == 1.0
      and is_plainly_live(replayed(patch, is_down, id, :sustain)[outlet], true)
    :slow_to_rise => expect highest(lately(tape)) > 0.0 and module.value(:attack) > 0.002
    :stays_low => expect is_for_control
    :empty_loop => expect finding.trail.any(link => link.to.module == id)
      and not arriving.any(it => is_plainly_live(tapes[it.from], false))
    :stalled(input) =>
      expect comes_from_loop(patch, patch.source_of(Inlet { module: id, input })?.module, [id])
  }
}

// The same run, with one knob turned all the way up.
fn replayed(take patch: Patch, is_down: Bool, id: ModuleId, knob: Knob) -> Map<Outlet, List<F64>> {
  turn(edit patch, id, knob, knob.high)
  record(patch, is_down)
}

fn comes_from_loop(patch: Patch, source: ModuleId?, passed: [ModuleId]) -> Bool {
  id = source else return false
  passed.has(id)
    or patch.cords.any(
      it => it.to.module == id and comes_from_loop(patch, it.from.module, passed + [id])
    )
}
