// Short ways for tests to start an engine and play it.
import ../patch/patch { Patch }
import ./engine { Engine }
import ./monitor { Monitor }
import ./notes { Playing }

// A key that has just been struck, and is still down.
pub fn holding(note: Int) -> Playing { Playing { note, is_down: true, strikes: 1 } }

pub fn started(patch: Patch, playing: Playing = Playing {}) -> Engine {
  var engine = Engine()
  engine.playing = playing
  engine.load(patch)
  engine
}

pub trait Playable { play_into(edit self, edit block: [F32]) }

pub Engine is Playable {
  fn play_into(edit self, edit block: [F32]) { @fill(edit block) }
}

pub Monitor is Playable {
  fn play_into(edit self, edit block: [F32]) { @fill(edit block) }
}

// Gives the next samples that the browser would get.
pub fn play<P: Playable>(edit source: P, samples: Size) -> List<F32> {
  var block = List.filled(samples, F32(0.0))
  source.play_into(edit block)
  block
}

pub fn peak(block: [F32]) -> F64 { F64(block.map(it => it.abs()).max() else 0.0) }
