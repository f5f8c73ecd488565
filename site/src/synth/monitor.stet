// Chooses what's heard: the engine's own speaker, or any one cord.
//
// A cord is played through a second speaker, which the engine knows nothing of. So the patch runs,
// and is measured, just as if nobody were listening to the cord.
import ../patch/patch { Cord }
import ./engine { Engine }
import ./meter
import ./probe { Probe, Reading }
import ./speaker { Speaker, limited }

data Earpiece { cord: Cord, speaker: Speaker, probe: Probe }

pub type Monitor { pub engine: Engine, earpiece: Earpiece? = none }

pub fn Monitor.new() -> Monitor { Monitor { engine: Engine() } }

// With none, the whole patch is heard again.
pub fn Monitor.listen_to(edit self, cord: Cord?) {
  claim identical(@engine, old @engine) and @earpiece?.cord == cord

  if @earpiece?.cord == cord { return }
  @earpiece = cord.map(it => Earpiece { cord: it, speaker: Speaker(), probe: Probe() })
}

// The browser plays this block just as it's left here.
pub fn Monitor.fill(edit self, edit block: [F32]) {
  // Neither the patch nor any cord that she listens to can exceed the volume limit.
  claim every sample in block { -0.5 <= sample <= 0.5 }

  // Listening changes nothing in the engine.
  claim identical(@engine, (old @engine).after(block.size))
  claim never panics except [meter.Follower.swing_to]

  if edit @earpiece is some(earpiece) {
    for edit sample in block {
      carried = @engine.tick_through(earpiece.cord)
      signal = earpiece.speaker.next(carried, @engine.volume())
      earpiece.probe.record(signal)
      sample = limited(signal)
    }
  } else {
    @engine.fill(edit block)
  }
}

// What's being played in place of the patch, if anything is.
pub fn Monitor.overheard(self) -> Reading? { @earpiece?.probe.reading() }
