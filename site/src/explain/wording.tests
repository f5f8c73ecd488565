import ../patch/kinds { Kind }
import ../patch/patch { Place }

fn words(kind: Kind, cause: Cause, band: Band = :low) -> Text {
  said = explain(Module { kind, number: 2, place: Place { x: 0, y: 0 }, band }, cause)
  "{said.problem} {said.remedy}"
}

// The proof ends at the cause, so this is what ties each cause to its words.
test "each cause is put in its own words, with the module's name and its own remedy" {
  cases: List<(Kind, Cause, Text, Text)> = [
    (:folder, :unplugged(:sound), "nothing in its “in”", "Drag a cord there"),
    (:mixer, :unplugged(:a), "nothing in its inputs", "Drag a cord to one"),
    (:amplifier, :unplugged(:level), "nothing opens it", "Plug an Envelope"),
    (:envelope, :unplugged(:gate), "nothing in its “gate”", "Keyboard or a Sequencer"),
    (:mixer, :turned_down(:level_b), "Level B knob at 60%", "Turn it up"),
    (:filter, :filtered_out, "removing all", "Turn up Cutoff"),
    (:oscillator, :too_deep, "too low to hear", "Turn up Tune"),
    (:folder, :too_high, "too high to hear", "take out any feedback"),
    (:slow_wave, :not_a_sound, "too slowly", "from an Oscillator"),
    (:keyboard, :no_key, "waiting for a note", "Play a key"),
    (:keyboard, :pitch_for_gate, "sending its “pitch”", "Use its “gate”"),
    (:envelope, :spent, "finished its note", "turn up Sustain"),
    (:envelope, :slow_to_rise, "too little time", "turn down Attack"),
    (:slow_wave, :stays_low, "too low a signal", "use a gate"),
    (:echo, :empty_loop, "loop with no sound", "Feed the loop"),
    (:amplifier, :stalled(:level), "“level” comes from a loop", "Turn up Open"),
    (:envelope, :stalled(:gate), "“gate” comes from a loop", "Keyboard or a Sequencer"),
    (:mixer, :jammed, "overloaded", "Turn down what goes into it"),
    (:echo, :still_coming, "first repeat", "turn down Blend"),
    (:filter, :just_bypassed, "is bypassed", "Wait a moment"),
    (:mixer, :lost, "almost none comes out", "Try its knobs"),
  ]

  for (kind, cause, problem, remedy) in cases {
    said = words(kind, cause)
    expect said.contains("{kind.label} 2") and said.contains(problem) and said.contains(remedy)
  }
}

test "a filter's remedy goes by its band" {
  expect words(:filter, :filtered_out, band: :high).ends_with("Turn down Cutoff.")
  expect words(:filter, :filtered_out, band: :middle).ends_with("toward the pitch of the sound.")
}

test "only what's said to be too slow or too low to hear may click" (cause: Cause) {
  said = words(:oscillator, cause)
  expect may_click(cause) == (said.contains("moves too slowly") or said.contains("too low to hear"))
}
