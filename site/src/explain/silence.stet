// Finds out why a patch is silent. It starts at the speaker, and follows dead cords backward until
// it comes to a module that has no dead cord to blame. It goes by what was measured in each cord.
import ../patch/kinds { Input }
import ../patch/knobs { Knob }
import ../patch/patch { Cord, Inlet, Module, ModuleId, Outlet, Patch }
import ../synth/envelope { gate_threshold }
import ../synth/report { Report, speaker_outlet }
import ../synth/unit { headroom }

// The speaker counts as silent below this swing, which is 50 decibels under the volume limit.
const least_heard = 0.003

// A cord counts as dead below this swing, so that the blame goes where a sound became faint.
const least_alive = 0.05

// A knob can be blamed for silencing a live signal if it's at this percentage or less.
const nearly_off = 15.0

pub type Cause =
  | unplugged(Input)
  | turned_down(Knob)
  | filtered_out
  | too_deep
  | not_a_sound
  | no_key
  | spent
  | stays_low
  | empty_loop
  | jammed
  | still_coming
  | lost

// `trail` has the dead cords that lead from the speaker back to `module`.
pub data Finding { module: ModuleId, cause: Cause, trail: List<Cord> = [] }

pub type Verdict = sounding | listening | silent(Finding)

pub fn diagnose(patch: Patch, report: Report) -> Verdict {
  if report.levels(speaker_outlet).loudness >= least_heard { return :sounding }
  if report.settled_wiring != patch.cords { return :listening }
  var search = Search { patch, report }
  :silent(search.examine(speaker_outlet, :sound))
}

// What's missing from a dead cord: something to hear, or a level that would open or start
// something.
type Need = sound | lift

type Search { patch: read Patch, report: read Report, seen: Set<(Outlet, Need)> = Set() }

// A module whose output lacks what's needed of it.
data Suspect { outlet: Outlet, module: Module, need: Need }

fn Suspect.blamed(self, cause: Cause) -> Finding { Finding { module: @outlet.module, cause } }

fn Search.examine(edit self, outlet: Outlet, need: Need) -> Finding {
  module = @patch.modules.get(outlet.module) else panic("no cord dangles")
  suspect = Suspect { outlet, module, need }
  if @seen.has((outlet, need)) { return suspect.blamed(:empty_loop) }
  @seen.add((outlet, need))
  match suspect.module.kind {
    :speaker => @examine_channels(suspect, [(:sound, :volume)])
    :mixer => @examine_channels(suspect, [(:a, :level_a), (:b, :level_b), (:c, :level_c)])
    :amplifier => @dead_input(suspect, :sound, need) else @examine_opening(suspect)
    :filter => @dead_input(suspect, :sound, need) else @jammed_or(suspect, :filtered_out)
    :echo => @dead_input(suspect, :sound, need) else @jammed_or(suspect, echo_cause(suspect.module))
    :folder => @dead_input(suspect, :sound, need) else suspect.blamed(:lost)
    :envelope if need == :lift =>
      @dead_input(suspect, :gate, :lift) else suspect.blamed(source_cause(suspect))
    else => suspect.blamed(source_cause(suspect))
  }
}

// Gives none if a live signal is going into this input.
fn Search.dead_input(edit self, suspect: Suspect, input: Input, need: Need) -> Finding? {
  cord = @cord_into(suspect, input) else return suspect.blamed(:unplugged(input))
  if @is_alive(cord, need) { none } else { @follow(cord, need) }
}

fn Search.follow(edit self, cord: Cord, need: Need) -> Finding {
  var finding = @examine(cord.from, need)
  finding.trail.insert(0, cord)
  finding
}

// This is for a module each of whose inputs has a knob for its level.
fn Search.examine_channels(edit self, suspect: Suspect, channels: [(Input, Knob)]) -> Finding {
  var dead = List<(Cord, F64)>()
  for (input, knob) in channels {
    cord = @cord_into(suspect, input) else continue
    level = suspect.module.value(knob)
    is_alive = @is_alive(cord, suspect.need)
    is_cut_off = level == 0.0 and @report.levels(cord.from).loudness > 0.0
    if is_cut_off or (is_alive and level <= nearly_off) {
      return suspect.blamed(:turned_down(knob))
    }

    if is_alive { return @jammed_or(suspect, :lost) }
    dead.push((cord, level))
  }

  // The channel that's turned up most is the one that's meant to be heard, unless it's feedback.
  var findings = List<Finding>()
  for (cord, _) in dead.sorted_by(((_, level)) => -level.to_int_clamped(0, 100)) {
    findings.push(@follow(cord, suspect.need))
  }

  findings.min_by(finding => finding.cause == :empty_loop)
    else suspect.blamed(:unplugged(channels[0].0))
}

// This is for an amplifier that has a live signal going in.
fn Search.examine_opening(edit self, suspect: Suspect) -> Finding {
  depth = suspect.module.value(:depth)
  if @is_jammed(suspect) { return suspect.blamed(:jammed) }
  cord = @cord_into(suspect, :level) else return suspect.blamed(
    if suspect.module.value(:open) <= nearly_off { :unplugged(:level) } else { :lost }
  )

  if depth > 0.0 and not @is_alive(cord, :lift) { return @follow(cord, :lift) }
  suspect.blamed(if depth <= nearly_off { :turned_down(:depth) } else { :lost })
}

// Why a module that makes its own signal isn't making what's needed.
fn source_cause(suspect: Suspect) -> Cause {
  module = suspect.module
  match (module.kind, suspect.need) {
    (:noise, _) => :turned_down(:size)
    (:oscillator, :sound) => :too_deep
    (_, :sound) => :not_a_sound
    (:slow_wave, _) if module.value(:size) <= nearly_off => :turned_down(:size)
    (:envelope, _) if module.value(:sustain) <= nearly_off => :spent
    (:keyboard, _) if suspect.outlet.output == :gate => :no_key
    else => :stays_low
  }
}

fn echo_cause(echo: Module) -> Cause {
  if echo.value(:blend) >= 100.0 - nearly_off { :still_coming } else { :lost }
}

fn Search.jammed_or(self, suspect: Suspect, cause: Cause) -> Finding {
  suspect.blamed(if @is_jammed(suspect) { :jammed } else { cause })
}

fn Search.is_jammed(self, suspect: Suspect) -> Bool {
  @report.levels(suspect.outlet).latest.abs() >= headroom - least_alive
}

fn Search.cord_into(self, suspect: Suspect, input: Input) -> Cord? {
  to = Inlet { module: suspect.outlet.module, input }
  Cord { from: try @patch.source_of(to), to }
}

fn Search.is_alive(self, cord: Cord, need: Need) -> Bool {
  levels = @report.levels(cord.from)
  match need {
    :sound => levels.loudness >= least_alive
    :lift => levels.high > gate_threshold
  }
}
