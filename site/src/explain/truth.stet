// What has to be so for a finding to be true of a patch and its measurements. None of this runs.
//
// It has its own thresholds, and calls nothing in silence.stet, so that one slip can't change both.
import ../patch/kinds { Input, Kind, inputs_of, knobs_of }
import ../patch/knobs { Knob }
import ../patch/patch { Cord, Inlet, Module, ModuleId, Outlet, Patch, speaker_id }
import ../synth/report { Report }
import ./silence { Cause, Finding }

pub spec fn is_true(patch: Patch, report: Report, finding: Finding) -> Bool {
  is_dead_trail(patch, report, finding.trail)
    and finding.module == end_of(finding.trail).module
    and match finding.cause {
      :empty_loop => not is_control(finding.trail) and comes_round(finding.trail)
      :stalled(input) =>
        input is :level | :gate and waits_on_loop(patch, report, finding.trail, input)
      else =>
        is_at_fault(patch, report, end_of(finding.trail), is_control(finding.trail), finding.cause)
    }
}

// The trail runs unbroken from the speaker, and every cord on it is dead.
pub spec fn is_dead_trail(patch: Patch, report: Report, trail: [Cord]) -> Bool {
  opaque
  every at, cord in trail {
    is_step_back(patch, report, end_of(trail[..at]).module, is_control(trail[..at]), cord)
  }
}

// A trail never passes a module where a live signal stops, or where a faint sound is cut off,
// except to find what should open it.
pub spec fn is_step_back(
  patch: Patch,
  report: Report,
  id: ModuleId,
  is_for_control: Bool,
  cord: Cord,
) -> Bool {
  patch.cords.has(cord) and cord.to.module == id and match cord.to.input {
    :sound | :a | :b | :c => not is_reached(patch, report, id, is_for_control)
    :level => is_reached(patch, report, id, is_for_control)
      and not is_bypassed(patch, id)
      and not is_live(report, cord.from, true)
    :gate => is_for_control and not is_live(report, cord.from, true)
    else => false
  }
}

pub spec fn is_bypassed(patch: Patch, id: ModuleId) -> Bool {
  patch.modules.get(id)?.is_bypassed == true
}

pub spec fn end_of(trail: [Cord]) -> Outlet {
  if trail.size == 0 {
    Outlet { module: speaker_id, output: :out }
  } else {
    trail[trail.size - 1].from
  }
}

// Behind a "level" or a "gate", a signal is there to open something, and not to be heard.
pub spec fn is_control(trail: [Cord]) -> Bool {
  any cord in trail { cord.to.input is :level | :gate }
}

pub spec fn is_live(report: Report, outlet: Outlet, is_for_control: Bool) -> Bool {
  levels = report.levels(outlet)
  if is_for_control { levels.high > 0.1 } else { levels.loudness >= 0.2 }
}

// A live signal goes into one of the inputs that this module passes on.
pub spec fn is_fed(patch: Patch, report: Report, id: ModuleId, is_for_control: Bool) -> Bool {
  any cord in patch.cords {
    cord.to.module == id
      and cord.to.input is :sound | :a | :b | :c
      and is_live(report, cord.from, is_for_control)
  }
}

pub spec fn is_reached(patch: Patch, report: Report, id: ModuleId, is_for_control: Bool) -> Bool {
  is_fed(patch, report, id, is_for_control)
    or (not is_for_control and cuts_off_a_sound(patch, report, id))
}

// A sound, however faint, goes into an input that's quite shut.
pub spec fn cuts_off_a_sound(patch: Patch, report: Report, id: ModuleId) -> Bool {
  module = patch.modules.get(id) else return false
  any cord in patch.cords {
    cord.to.module == id
      and report.levels(cord.from).loudness > 0.0
      and match (module.kind, cord.to.input) {
        (:speaker, :sound) => module.value(:volume) == 0.0
        (:mixer, :a) => module.value(:level_a) == 0.0
        (:mixer, :b) => module.value(:level_b) == 0.0
        (:mixer, :c) => module.value(:level_c) == 0.0
        (:amplifier, :sound) => not module.is_bypassed
          and module.value(:open) == 0.0
          and (module.value(:depth) == 0.0 or not has_live_cord(patch, report, id, :level, true))
        else => false
      }
  }
}

pub spec fn comes_round(trail: [Cord]) -> Bool {
  any cord in trail { cord.to.module == end_of(trail).module }
}

// The trail could go on through this input, by dead cords, until it came round to itself.
pub spec fn waits_on_loop(patch: Patch, report: Report, trail: [Cord], input: Input) -> Bool {
  any longer: List<Cord> { goes_on_to_loop(patch, report, trail, input, longer) }
}

pub spec fn goes_on_to_loop(
  patch: Patch,
  report: Report,
  trail: [Cord],
  input: Input,
  longer: [Cord],
) -> Bool {
  longer.size > trail.size
    and longer[..trail.size] == trail
    and longer[trail.size].to.input == input
    and is_dead_trail(patch, report, longer)
    and comes_round(longer)
}

// Each of these is what wording.stet tells her, as far as the measurements can show it.
pub spec fn is_at_fault(
  patch: Patch,
  report: Report,
  outlet: Outlet,
  is_for_control: Bool,
  cause: Cause,
) -> Bool {
  opaque
  id = outlet.module
  module = patch.modules.get(id) else return false
  kind = module.kind
  has_signal = is_fed(patch, report, id, is_for_control)
  is_stuck = report.levels(outlet).latest.abs() >= 3.95
  is_gated = kind == :envelope and is_for_control and has_live_cord(patch, report, id, :gate, true)
  if module.is_bypassed and cause is not :unplugged(:sound) {
    return cause == :just_bypassed and has_signal
  }

  match cause {
    :unplugged(input) => inputs_of(kind).has(input) and is_empty(patch, id, input) and match input {
      :sound => true
      :a => is_empty(patch, id, :b) and is_empty(patch, id, :c)
      :level => is_reached(patch, report, id, is_for_control) and module.value(:open) <= 15.0
      :gate => is_for_control
      else => false
    }
    :turned_down(:size) => kind == :noise or (kind == :slow_wave and module.value(:size) <= 15.0)
    :turned_down(:depth) => kind == :amplifier
      and is_reached(patch, report, id, is_for_control)
      and not is_empty(patch, id, :level)
      and module.value(:depth) <= 15.0
    :turned_down(knob) => any cord in patch.cords {
      cord.to.module == id
        and knobs_of(kind).has(knob)
        and is_knob_for(knob, cord.to.input)
        and is_held_down(report, cord, module.value(knob), is_for_control)
    }
    :filtered_out => kind == :filter and has_signal and not is_stuck
    :too_deep => kind == :oscillator and not is_for_control
    :too_high => not is_for_control
      and report.levels(outlet).swing >= 0.015
      and report.levels(outlet).loudness < report.levels(outlet).swing / 2.0
    :not_a_sound => kind.family == :control and not is_for_control
    :no_key => kind == :keyboard and outlet.output == :gate and is_for_control
    :pitch_for_gate => kind is :keyboard | :sequencer and outlet.output != :gate and is_for_control
    :spent => is_gated and report.peaked.has(id) and module.value(:sustain) <= 15.0
    :slow_to_rise => is_gated and not report.peaked.has(id)
    :stays_low => is_for_control
      and (is_gated
        or kind is :oscillator | :slow_wave
        or (kind == :sequencer and outlet.output == :gate))
    :jammed => has_signal and is_stuck
    :still_coming => kind == :echo
      and has_signal
      and not is_stuck
      and module.value(:blend) >= 85.0
      and passes_next_to_nothing(patch, report, outlet, is_for_control)
    :lost => has_signal and (kind == :folder or not is_stuck) and every cord in patch.cords {
      every knob in knobs_of(kind) {
        if cord.to.module == id and is_knob_for(knob, cord.to.input) {
          not is_held_down(report, cord, module.value(knob), is_for_control)
        }
      }
    }
    :empty_loop | :stalled(_) | :just_bypassed => false
  }
}

// At most a fifth of what goes in comes out. The repeats, once they've come, would make it more.
spec fn passes_next_to_nothing(
  patch: Patch,
  report: Report,
  outlet: Outlet,
  is_for_control: Bool,
) -> Bool {
  any cord in patch.cords {
    (going_in, coming_out) = (report.levels(cord.from), report.levels(outlet))
    cord.to == Inlet { module: outlet.module, input: :sound }
      and if is_for_control {
        coming_out.high <= going_in.high / 5.0
      } else {
        coming_out.loudness <= going_in.loudness / 5.0
      }
  }
}

pub spec fn is_empty(patch: Patch, module: ModuleId, input: Input) -> Bool {
  every cord in patch.cords { cord.to != Inlet { module, input } }
}

pub spec fn has_live_cord(
  patch: Patch,
  report: Report,
  module: ModuleId,
  input: Input,
  is_for_control: Bool,
) -> Bool {
  any cord in patch.cords {
    cord.to == Inlet { module, input } and is_live(report, cord.from, is_for_control)
  }
}

pub spec fn is_knob_for(knob: Knob, input: Input) -> Bool {
  (knob, input) is (:volume, :sound) | (:level_a, :a) | (:level_b, :b) | (:level_c, :c)
}

// A live signal meets a knob that's nearly off, or a faint one meets a knob that's quite off.
pub spec fn is_held_down(report: Report, cord: Cord, percent: F64, is_for_control: Bool) -> Bool {
  (percent <= 15.0 and is_live(report, cord.from, is_for_control))
    or (percent == 0.0 and report.levels(cord.from).loudness > 0.0)
}

// She's never shown a live cord as dead, or told to feed a loop that a sound already goes into.
pub proof fn a_true_finding_does_not_mislead(patch: Patch, report: Report, finding: Finding) {
  require is_true(patch, report, finding)
  claim every at, cord in finding.trail {
    not is_live(report, cord.from, is_control(finding.trail[..at + 1]))
  }

  claim if finding.cause == :empty_loop {
    every passed in finding.trail {
      every cord in patch.cords {
        if cord.to.module == passed.to.module and cord.to.input is :sound | :a | :b | :c {
          not is_live(report, cord.from, false)
        }
      }
    }
  }
}

// She's never sent to a knob, a "sweep" or a "level" that makes no difference.
pub proof fn a_true_finding_respects_a_bypass(patch: Patch, report: Report, finding: Finding) {
  require is_true(patch, report, finding)
  claim if is_bypassed(patch, finding.module) {
    finding.cause is :unplugged(:sound) | :empty_loop | :just_bypassed
  }

  claim every cord in finding.trail {
    if is_bypassed(patch, cord.to.module) { cord.to.input == :sound }
  }
}

// She's never told to wait for a signal that only she can move, or for a note that's high enough.
pub proof fn a_true_finding_asks_for_no_endless_wait(
  patch: Patch,
  report: Report,
  finding: Finding,
) {
  require is_true(patch, report, finding)
  claim if finding.cause == :stays_low {
    patch.modules.get(finding.module)?.kind != some(:keyboard)
      and end_of(finding.trail).output != :pitch
  }
}
