// What the synthesizer tells the page about the signals in it.
import ../patch/patch { Cord, ModuleId, Outlet, speaker_id }
import ./meter { Levels }
import ./probe { Reading }

// The speaker has no output jack, but what it plays is kept and measured like any other signal.
pub const speaker_outlet = Outlet { module: speaker_id, output: :out }

pub data Report {
  readings: Map<Outlet, Reading> = Map(),
  steps: Map<ModuleId, Int> = Map(),   // The step that each sequencer is playing.
  peaked: List<ModuleId> = [],         // The envelopes whose latest note got to the top.
  settled_wiring: List<Cord>? = none,  // The cords, once they've run for long enough to be judged.
}

pub fn Report.levels(self, outlet: Outlet) -> Levels {
  @readings.get(outlet)?.levels else Levels {}
}
