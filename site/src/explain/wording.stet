// Puts a finding into words: what's wrong, and what to do about it.
import ../patch/kinds { Band, Input }
import ../patch/patch { Module }
import ./silence { Cause }

pub data Explanation { problem: Text, remedy: Text }

fn say(problem: Str, remedy: Str) -> Explanation { Explanation { problem, remedy } }

pub fn explain(module: Module, cause: Cause) -> Explanation {
  name = module.name()
  match cause {
    :unplugged(input) => explain_unplugged(module, input)
    :turned_down(knob) =>
      say("{name} has its {knob.label} knob at {knob.describe(module.value(knob))}.", "Turn it up.")
    :filtered_out => say("{name} is removing all that goes into it.", filter_remedy(module.band))
    :too_deep => say(
      "{name} is too low to hear, at under 20 cycles a second.",
      "Turn up Tune, or play higher.",
    )
    :too_high => say(
      "{name} is making a wave that's too high to hear.",
      "Try its knobs, or take out any feedback that goes into it.",
    )
    :not_a_sound => say(
      "{name} moves too slowly to be heard as a tone.",
      "Use it to control another module, and take the sound from an Oscillator.",
    )
    :no_key => say("{name} is waiting for a note.", "Play a key, or press Hold.")
    :pitch_for_gate => say(
      "{name} is sending its “pitch”, which only says how high a note is.",
      "Use its “gate” instead, which opens for every note.",
    )
    :spent => say(
      "{name} has finished its note, and its Sustain is too low to keep it going.",
      "Start a new note, or turn up Sustain.",
    )
    :slow_to_rise =>
      say("{name} has had too little time to rise.", "Give it longer notes, or turn down Attack.")
    :stays_low => say(
      "{name} is sending too low a signal to open anything just now.",
      "Wait for it to rise, or use a gate in its place.",
    )
    :empty_loop => say(
      "{name} is in a loop with no sound going round it.",
      "Feed the loop from an Oscillator, through a Mixer.",
    )
    :stalled(:gate) => say(
      "{name} never starts, since its “gate” comes from a loop that nothing sets going.",
      "Plug in the “gate” of a Keyboard or a Sequencer instead.",
    )
    :stalled(_) => say(
      "A signal reaches {name}, but nothing opens it. Its “level” comes from a loop that nothing sets going.",
      "Turn up Open, or take its “level” from outside the loop.",
    )
    :jammed => say(
      "{name} is overloaded, and stuck at the end of its range.",
      "Turn down what goes into it, starting with any feedback.",
    )
    :still_coming => say(
      "{name} is holding the sound back until its first repeat.",
      "Wait a moment, or turn down Blend.",
    )
    :just_bypassed => say(
      "{name} is bypassed, but nothing has come through it yet.",
      "Wait a moment, or play a key.",
    )
    :lost => say(
      "A signal goes into {name}, but almost none comes out.",
      "What's in its inputs cancels out, or comes at different times. Try its knobs.",
    )
  }
}

// A wave that's too slow to be a tone still clicks at each of its jumps.
pub fn may_click(cause: Cause) -> Bool { cause is :not_a_sound | :too_deep }

fn explain_unplugged(module: Module, input: Input) -> Explanation {
  name = module.name()
  match input {
    :level => say(
      "A signal reaches {name}, but nothing opens it.",
      "Plug an Envelope into its “level”, or turn up Open.",
    )
    :gate => say(
      "{name} has nothing in its “gate”, so it never starts.",
      "Plug in the “gate” of a Keyboard or a Sequencer.",
    )
    :sound =>
      say("{name} has nothing in its “in”.", "Drag a cord there from the “out” of another module.")
    else => say(
      "{name} has nothing in its inputs.",
      "Drag a cord to one from the “out” of another module.",
    )
  }
}

table filter_remedy(band: Band) -> Str {
  :low    => "Turn up Cutoff."
  :middle => "Turn Cutoff toward the pitch of the sound."
  :high   => "Turn down Cutoff."
}
