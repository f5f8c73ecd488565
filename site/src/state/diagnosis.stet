// What the page makes of the signals that it has measured.
import ../explain/silence { Cause, Finding, Verdict, diagnose }
import ../patch/patch { Cord, Inlet, ModuleId }
import ../synth/meter { hearing_threshold }
import ../synth/report { speaker_outlet }
import ../synth/speaker { knee, volume_limit }
import ./looking
import ./player
import ./plugging

// There's none while the browser has paused the sound, since nothing is being measured, or while
// she's listening to one cord. The patch's own speaker never gets what she hears then.
pub live verdict: Verdict? = if player.is_paused or looking.heard is not none {
  none
} else {
  diagnose(plugging.patch, player.signals)
}

pub live is_at_limit = player.signals.levels(speaker_outlet).high > knee * volume_limit

pub live has_keyboard = plugging.patch.cords.any(cord => {
  plugging.patch.modules.get(cord.from.module)?.kind == some(:keyboard)
})

// A keyboard that's waiting to be played is explained too, but there's nothing wrong to point at.
pub live fault: Finding? = if @verdict is some(:silent(finding)) and finding.cause != :no_key {
  finding
} else {
  none
}

// A rewiring clears the meters, and they need a moment to find a tone again.
pub fn has_no_tone(cord: Cord) -> Bool {
  player.signals.settled_wiring == plugging.patch.cords
    and player.signals.levels(cord.from).loudness < hearing_threshold
}

pub fn blames(module: ModuleId, cause: Cause) -> Bool {
  @fault is some(fault) and fault.module == module and fault.cause == cause
}

pub fn blames_input(inlet: Inlet) -> Bool {
  blames(inlet.module, :unplugged(inlet.input)) or blames(inlet.module, :stalled(inlet.input))
}
