// A guided tour, from one tone to a whole synthesizer. It keeps no progress of its own: the next
// step is whichever one the patch still lacks, so it stays right after an Undo or a detour.
import ../board/layout { Jack }
import ../patch/kinds { Input, Kind, Output }
import ../patch/knobs { Knob }
import ../patch/patch { ModuleId, Patch, speaker_id }

pub type Step =
  | add(Kind)
  | wire(from: Kind, output: Output, to: Kind, input: Input)
  | hear(Kind)
  | turn(Kind, Knob)

pub data Lesson { title: Text, steps: List<Step> }

pub const lessons: List<Lesson> = [
  Lesson {
    title: "Let a slow wave wobble a fast one",
    steps: [
      :add(:oscillator),
      :add(:slow_wave),
      :wire(:slow_wave, :out, :oscillator, :wobble),
      :turn(:oscillator, :wobble),
    ],
  },
  Lesson {
    title: "Round off the wave's corners",
    steps: [
      :add(:filter),
      :wire(:oscillator, :out, :filter, :sound),
      :hear(:filter),
      :turn(:filter, :cutoff),
    ],
  },
  Lesson {
    title: "Make notes start and stop",
    steps: [
      :add(:amplifier),
      :wire(:filter, :out, :amplifier, :sound),
      :hear(:amplifier),
      :add(:envelope),
      :wire(:envelope, :out, :amplifier, :level),
      :add(:keyboard),
      :wire(:keyboard, :gate, :envelope, :gate),
    ],
  },
  Lesson {
    title: "Send a sound back into itself",
    steps: [:wire(:amplifier, :out, :filter, :sweep), :turn(:filter, :resonance)],
  },
]

// The lesson's index, and the step. It's none when the tour is finished.
pub fn next_step(patch: Patch) -> (Int, Step)? {
  for at, lesson in lessons {
    if lesson.steps.first_where(step => not step.is_done(patch)) is some(step) { return (at, step) }
  }

  none
}

fn Step.is_done(self, patch: Patch) -> Bool {
  match self {
    :add(kind) => patch.modules.any((_, module) => module.kind == kind)
    :turn(kind, knob) =>
      patch.modules.any((_, module) => module.kind == kind and module.turned.has(knob))
    :hear(kind) => reaching_speaker(patch).any(id => patch.modules.get(id)?.kind == kind)
    :wire(_, _, _, _) => patch.cords.any(
      cord => @points_to(patch, :outlet(cord.from)) and @points_to(patch, :inlet(cord.to))
    )
  }
}

// A module is still heard after a later lesson has put another between it and the speaker.
fn reaching_speaker(patch: Patch) -> List<ModuleId> {
  var found: List<ModuleId> = [speaker_id], done = 0
  while done < found.size {
    for cord in patch.cords {
      if cord.to.module == found[done] and not found.has(cord.from.module) {
        found.push(cord.from.module)
      }
    }

    done += 1
  }

  found
}

// Whether the step asks for a cord in this jack.
pub fn Step.points_to(self, patch: Patch, jack: Jack) -> Bool {
  kind = patch.modules.get(jack.module())?.kind
  match (self, jack) {
    (:wire(from, output, _, _), :outlet(outlet)) => kind == from and outlet.output == output
    (:wire(_, _, to, input), :inlet(inlet)) => kind == to and inlet.input == input
    (:hear(from), :outlet(_)) => kind == from
    (:hear(_), :inlet(inlet)) => inlet.module == speaker_id
    else => false
  }
}

pub fn Step.instruction(self) -> Text {
  match self {
    :add(kind) => "Take the {kind.label} from the drawer."
    :wire(from, output, to, input) =>
      "Drag a cord from the {from.label}'s “{output.name}” to the {to.label}'s “{input.label}”."
    :hear(kind) => "Drag a cord from the {kind.label}'s “out” to the Speaker's “in”."
    :turn(kind, knob) => "Play a note, and drag the {kind.label}'s {knob.label} knob up and down."
  }
}
