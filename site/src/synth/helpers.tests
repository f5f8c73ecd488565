// Short ways for tests to play an engine, or to give a probe a signal.
import math { tau }
import ../patch/patch { Patch }
import ./engine { Engine }
import ./monitor { Monitor }
import ./notes { Playing }
import ./probe { Probe, Reading }

// A key that has just been struck, and is still down.
pub fn holding(note: Int) -> Playing { Playing { note, is_down: true, strikes: 1 } }

pub fn started(patch: Patch, playing: Playing = Playing {}) -> Engine {
  var engine = Engine()
  engine.playing = playing
  engine.load(patch)
  engine
}

pub trait Playable { play_into(edit self, edit block: [F32]) }

pub Engine is Playable {
  fn play_into(edit self, edit block: [F32]) { @fill(edit block) }
}

pub Monitor is Playable {
  fn play_into(edit self, edit block: [F32]) { @fill(edit block) }
}

// Gives the next samples that the browser would get.
pub fn play<P: Playable>(edit source: P, samples: Size) -> List<F32> {
  var block = List.filled(samples, F32(0.0))
  source.play_into(edit block)
  block
}

pub fn peak(block: [F32]) -> F64 { F64(block.map(it => it.abs()).max() else 0.0) }

// Gives the probe `seconds` of a signal, which is a function of the time.
pub fn feed(edit probe: Probe, seconds: F64, signal: fn(F64) -> F64) -> Reading {
  for at in 0..(seconds * 48_000.0).to_int_clamped() { probe.record(signal(F64(at) / 48_000.0)) }
  probe.reading()
}

pub fn reading_of(seconds: F64, signal: fn(F64) -> F64) -> Reading {
  var probe = Probe()
  feed(edit probe, seconds, signal)
}

pub fn sine(frequency: F64, time: F64) -> F64 { (tau * frequency * time).sin() }
