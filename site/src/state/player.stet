// Keeps the patch running, and the page's view of its signals up to date.
import ../synth/engine { Engine }
import ../synth/report { Report }
import ../synth/unit { samples_per_second }
import ./keys
import ./plugging

pub var signals = Report {}

// The patch runs on the page's own thread, and its sound is thrown away.
task run_silently {
  var engine = Engine(), last_frame = await Window.next_frame()
  loop {
    now = await Window.next_frame()

    // A hidden tab gets no frames, and there's no need to catch up afterward.
    seconds = min(now - replace(edit last_frame, now), 100.0) / 1000.0
    var unheard = List.filled((seconds * F64(samples_per_second)).to_int_clamped(low: 0), F32(0.0))
    engine.playing = keys.playing
    engine.load(plugging.patch)
    engine.fill(edit unheard)
    @signals = engine.report()
  }
}
