// Finds out why a patch is silent, going by what was measured in each cord. That takes two steps.
//
// The search starts at the speaker, and follows dead cords backward until it comes to a module that
// has no dead cord to blame, or comes round a loop. Then the blame is placed. It goes to where the
// trail ends, unless the trail has passed the source of a wave that's too high to hear.
import ../patch/kinds { Input }
import ../patch/knobs { Knob }
import ../patch/patch { Cord, Inlet, Module, ModuleId, Outlet, Patch, most_modules }
import ../synth/envelope { gate_threshold }
import ../synth/meter { Levels, hearing_threshold, live_cord_swing }
import ../synth/report { Report, speaker_outlet }
import ../synth/unit { headroom }
import ./high_wave
import ./truth

part proofs/silence

// A knob can be blamed for silencing a live signal if it's at this percentage or less.
const nearly_off = 15.0

// An overloaded output is held at the headroom. It's judged by a single sample, so this allows for
// a faint ripple that has pulled that sample a little way off.
const least_jammed = headroom - 0.05

pub type Cause =
  | unplugged(Input)
  | turned_down(Knob)
  | filtered_out
  | too_deep
  | too_high
  | not_a_sound
  | no_key
  | pitch_for_gate
  | spent
  | slow_to_rise
  | stays_low
  | empty_loop
  | stalled(Input)
  | jammed
  | still_coming
  | just_bypassed
  | lost

// `trail` has the dead cords that lead from the speaker back to `module`.
pub data Finding { module: ModuleId, cause: Cause, trail: List<Cord> = [] }

pub type Verdict = sounding | listening | silent(Finding)

pub fn diagnose(patch: Patch, report: Report) -> Verdict {
  spec is_heard = report.levels(speaker_outlet).loudness >= 0.015
  claim (result == :sounding) == is_heard

  // Every silence is explained, once the wiring has been listened to, and the explanation is true.
  claim (result is :silent(_)) == (not is_heard and report.settled_wiring == patch.cords)
  claim if result is :silent(finding) { truth.is_true(patch, report, finding) }
  claim never panics
  claim terminates

  if report.levels(speaker_outlet).loudness >= hearing_threshold { return :sounding }
  if report.settled_wiring != patch.cords { return :listening }
  search = Search { patch, report }
  :silent(search.place_blame(search.trace_back()))
}

// What's missing from a dead cord: something to hear, or a level that would open or start
// something.
type Need = sound | lift

type Search { patch: read Patch, report: read Report }

// An output that lacks what's needed of it, and the dead cords that lead back to it.
data Suspect { outlet: Outlet, need: Need, trail: List<Cord> }

// A module is either at fault, or has dead cords to blame. The likeliest of those comes first.
type Answer = fault(Cause) | dead(List<Cord>)

// Feedback is blamed only if every way back ends in a loop.
fn Search.trace_back(self) -> Finding {
  claim truth.is_true(@patch, @report, result)
  claim never panics
  claim terminates

  var waiting: List<Suspect> = [Suspect { outlet: speaker_outlet, need: :sound, trail: [] }]
  var seen = Set<(Outlet, Need)>(), feedback: Finding? = none
  while waiting.pop() is some(suspect) {
    invariant every it in waiting { @has_traced(it) }
    invariant if feedback is some(finding) { truth.is_true(@patch, @report, finding) }
    invariant feedback is not none or is_on_first_way(waiting, seen)
    invariant seen.size <= most_suspects
    decreases (most_suspects - seen.size, waiting.size)

    if seen.has((suspect.outlet, suspect.need)) {
      // A loop that holds back a live signal matters more than one that has none.
      is_better =
        feedback is none or (feedback?.cause == some(:empty_loop) and suspect.need == :lift)
      if is_better and suspect.has_come_round() { feedback = @blame_loop(suspect) }
      continue
    }

    seen.add((suspect.outlet, suspect.need))
    proof suspects_are_few(seen)
    match @examine(suspect) {
      :fault(cause) => return suspect.blamed(cause)
      :dead(cords) => {
        for at, cord in reverse cords {
          invariant every it in waiting { @has_traced(it) }
          invariant at == cords.size or feedback is not none or is_on_first_way(waiting, seen)

          waiting.push(@behind(suspect, cord))
        }
      }
    }
  }

  feedback else panic("the first way back ends in a fault or a loop")
}

fn Search.place_blame(self, take dead_end: Finding) -> Finding {
  proved require truth.is_true(@patch, @report, dead_end)
  claim truth.is_true(@patch, @report, result)

  trail = dead_end.trail
  at = high_wave.source_on(@patch, @report, trail) else return dead_end
  Finding { module: trail[at].from.module, cause: :too_high, trail: trail[..at + 1] }
}

fn Suspect.blamed(self, cause: Cause) -> Finding {
  Finding { module: @outlet.module, cause, trail: @trail }
}

fn Search.behind(self, suspect: Suspect, cord: Cord) -> Suspect {
  proved require @has_traced(suspect), @may_follow(suspect, cord)
  claim @has_traced(result)
  claim result.trail == suspect.trail + [cord]

  need: Need = if cord.to.input.is_opener() { :lift } else { suspect.need }
  Suspect { outlet: cord.from, need, trail: suspect.trail + [cord] }
}

fn Suspect.has_come_round(self) -> Bool { @trail.any(cord => cord.to.module == @outlet.module) }

// If the loop should be opening something, feeding it a sound isn't the cure. So the blame goes to
// the module that's waiting on it.
fn Search.blame_loop(self, suspect: Suspect) -> Finding {
  proved require @has_traced(suspect), suspect.has_come_round()
  claim truth.is_true(@patch, @report, result)

  trail = suspect.trail
  opener =
    trail.last_where(cord => cord.to.input.is_opener()) else return suspect.blamed(:empty_loop)
  at = trail.find(opener) else panic("it was found there")
  proof trail_is_cut(@patch, @report, trail, at)

  // The part that's cut off is the loop that the module waits on.
  prove truth.goes_on_to_loop(@patch, @report, trail[..at], opener.to.input, trail)
  Finding { module: opener.to.module, cause: :stalled(opener.to.input), trail: trail[..at] }
}

fn Search.examine(self, suspect: Suspect) -> Answer {
  claim @is_right(suspect, result)

  module = @module_of(suspect)

  // Its output is its input, so their meters differ only while they remember the time before.
  if module.is_bypassed {
    return @dead_input(suspect, :sound) else :fault(:just_bypassed)
  }

  match module.kind {
    :speaker => @examine_channels(suspect, [(:sound, :volume)])
    :mixer => @examine_channels(suspect, [(:a, :level_a), (:b, :level_b), (:c, :level_c)])
    :amplifier if @is_shut_on_a_sound(suspect) => @examine_opening(suspect)
    :amplifier => @dead_input(suspect, :sound)
      else if @is_jammed(suspect) { :fault(:jammed) } else { @examine_opening(suspect) }
    :filter => @dead_input(suspect, :sound) else @jammed_or(suspect, :filtered_out)
    :echo => @dead_input(suspect, :sound) else @jammed_or(suspect, @echo_cause(suspect))
    :folder => @dead_input(suspect, :sound) else :fault(:lost)
    :envelope if suspect.need == :lift =>
      @dead_input(suspect, :gate) else :fault(@source_cause(suspect))
    else => :fault(@source_cause(suspect))
  }
}

// Gives none if a live signal is going into this input.
fn Search.dead_input(self, suspect: Suspect, input: Input) -> Answer? {
  cord = @cord_into(suspect, input) else return :fault(:unplugged(input))
  if @is_alive(cord, suspect.need) { none } else { :dead([cord]) }
}

// This is for a module each of whose inputs has a knob for its level.
fn Search.examine_channels(self, suspect: Suspect, channels: [(Input, Knob)]) -> Answer {
  proved require @has_channels(suspect, channels)
  claim @is_right(suspect, result)

  var dead = List<(Cord, F64)>(), is_fed = false, turned_down: Knob? = none
  for done, (input, knob) in channels {
    invariant is_fed == @has_live_channel(suspect, channels[..done])
    invariant @is_low_knob_found(suspect, channels, done, turned_down)
    invariant @are_channel_cords(suspect, dead)
    invariant is_fed or not dead.is_empty() or @are_empty(suspect, channels[..done])

    cord = @cord_into(suspect, input) else continue
    level = @module_of(suspect).value(knob)
    is_alive = @is_alive(cord, suspect.need)
    is_cut_off = level == 0.0 and @report.levels(cord.from).loudness > 0.0
    if turned_down is none and (is_cut_off or (is_alive and level <= nearly_off)) {
      turned_down = knob
    }

    if is_alive { is_fed = true } else { dead.push((cord, level)) }
  }

  if is_fed and @is_jammed(suspect) { return :fault(:jammed) }
  if turned_down is some(knob) { return :fault(:turned_down(knob)) }
  if is_fed { return :fault(:lost) }
  if dead.is_empty() { return :fault(:unplugged(channels[0].0)) }
  :dead(@to_follow(suspect, dead))
}

// The channel that's turned up most is the one that's meant to be heard, so it comes first. But if
// any brings in a wave that's too high, only those are followed.
fn Search.to_follow(self, suspect: Suspect, dead: [(Cord, F64)]) -> List<Cord> {
  claim dead.is_empty() or not result.is_empty()
  claim every cord in result {
    any it in dead { it.0 == cord }
  }

  cords = dead.sorted_by(((_, level)) => -level.to_int_clamped(0, 100)).map(((cord, _)) => cord)
  high = cords.filter(cord => high_wave.is_brought_by(@report, cord, suspect.outlet))
  if high.is_empty() { cords } else { high }
}

// A faint sound might well be heard, if the amplifier let any of it through.
fn Search.is_shut_on_a_sound(self, suspect: Suspect) -> Bool {
  module = @module_of(suspect)
  sound = @cord_into(suspect, :sound) else return false
  is_lifted = @cord_into(suspect, :level) is some(cord) and @is_alive(cord, :lift)
  is_shut = module.value(:open) == 0.0 and (module.value(:depth) == 0.0 or not is_lifted)
  is_shut and suspect.need == :sound and @report.levels(sound.from).loudness > 0.0
}

// This is for an amplifier that a signal reaches, and that isn't jammed.
fn Search.examine_opening(self, suspect: Suspect) -> Answer {
  proved require @patch.modules.get(suspect.outlet.module)?.kind == some(:amplifier)
  proved require not truth.is_bypassed(@patch, suspect.outlet.module)
  proved require truth.is_reached(@patch, @report, suspect.outlet.module, suspect.need == :lift)
  proved require @is_shut_on_a_sound(suspect) or not @is_jammed(suspect)
  claim @is_right(suspect, result)

  module = @module_of(suspect)
  depth = module.value(:depth)
  cord = @cord_into(suspect, :level)
    else return :fault(if module.value(:open) <= nearly_off { :unplugged(:level) } else { :lost })

  if depth > 0.0 and not @is_alive(cord, :lift) { return :dead([cord]) }
  :fault(if depth <= nearly_off { :turned_down(:depth) } else { :lost })
}

// Why a module that makes its own signal isn't making what's needed.
fn Search.source_cause(self, suspect: Suspect) -> Cause {
  module = @module_of(suspect)
  match (module.kind, suspect.need) {
    (:noise, _) => :turned_down(:size)
    (:oscillator, :sound) => :too_deep
    (:slow_wave, :sound) if is_too_small(module, @report.levels(suspect.outlet)) =>
      :turned_down(:size)
    (_, :sound) => :not_a_sound
    (:slow_wave, _) if module.value(:size) <= nearly_off => :turned_down(:size)
    (:envelope, _) if not @report.peaked.has(suspect.outlet.module) => :slow_to_rise
    (:envelope, _) if module.value(:sustain) <= nearly_off => :spent
    (:keyboard | :sequencer, _) if suspect.outlet.output != :gate => :pitch_for_gate
    (:keyboard, _) => :no_key
    else => :stays_low
  }
}

// A slow wave can be hurried into a tone, and then it's only silent for want of size.
fn is_too_small(wave: Module, levels: Levels) -> Bool {
  wave.value(:size) == 0.0 or (wave.value(:size) <= nearly_off and levels.loudness > 0.0)
}

// Until the first repeat, only the direct part of the signal gets through. Repeats that cancel that
// still leave over a fifth.
fn Search.echo_cause(self, suspect: Suspect) -> Cause {
  cord = @cord_into(suspect, :sound) else panic("a live signal goes into it")
  is_held_back = @strength(suspect.outlet, suspect.need) <= @strength(cord.from, suspect.need) / 5.0
  is_all_repeats = @module_of(suspect).value(:blend) >= 100.0 - nearly_off
  if is_all_repeats and is_held_back { :still_coming } else { :lost }
}

fn Search.strength(self, outlet: Outlet, need: Need) -> F64 {
  if need == :sound { @report.levels(outlet).loudness } else { @report.levels(outlet).high }
}

fn Search.jammed_or(self, suspect: Suspect, cause: Cause) -> Answer {
  :fault(if @is_jammed(suspect) { :jammed } else { cause })
}

fn Search.is_jammed(self, suspect: Suspect) -> Bool {
  @report.levels(suspect.outlet).latest.abs() >= least_jammed
}

fn Search.module_of(self, suspect: Suspect) -> read Module {
  @patch.modules.get(suspect.outlet.module) else panic("no cord dangles")
}

fn Search.cord_into(self, suspect: Suspect, input: Input) -> Cord? {
  to = Inlet { module: suspect.outlet.module, input }
  Cord { from: try @patch.source_of(to), to }
}

fn Search.is_alive(self, cord: Cord, need: Need) -> Bool {
  levels = @report.levels(cord.from)
  match need {
    :sound => levels.loudness >= live_cord_swing
    :lift => levels.high > gate_threshold
  }
}
