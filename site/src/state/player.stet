// Keeps the patch running, and the page's view of its signals up to date.
//
// A browser allows no sound until it's asked for. So the engine first runs on the page's own
// thread, just to bring the cords to life, and then another takes over on the audio thread.
import ../patch/patch { Cord, Patch }
import ../synth/monitor { Monitor }
import ../synth/notes { Playing }
import ../synth/probe { Reading }
import ../synth/report { Report }
import ../synth/track { Capture }
import ../synth/unit { samples_per_second }
import ./keys
import ./looking
import ./plugging

import browser
import sound
import worker

// A page test has no audio thread, so this is a port that a test can answer.
pub port Audio {
  is_supported() -> Bool
}

pub data BrowserAudio {}

pub BrowserAudio is Audio {
  fn is_supported(self) -> Bool { window.supports("AudioWorkletNode") }
}

// A new context isn't running yet, so it's given this long before it counts as paused.
const time_to_start = 500ms

pub type Switch = untouched | on | muted | unavailable

pub var switch = Switch.untouched
pub var signals = Report {}

// What the speaker is playing while she listens to one cord.
pub var overheard: Reading? = none

// The browser is holding the sound back, as for a phone call, whatever the switch says. The engine
// stands still meanwhile, so the signals are out of date.
pub var is_paused = false

pub live is_on = @switch == :on and not @is_paused

var context: AudioContext? = none
var fader: GainNode? = none  // This is there once the audio thread has taken over.
var is_frame_due = false

pub fn toggle() {
  if @is_on { @switch = :muted } else { turn_on() }
}

// Playing a note turns the sound on, unless it was muted on purpose.
pub fn wake() {
  if @switch is :untouched | :on { turn_on() } else if @is_paused { resume() }
}

fn turn_on() {
  if @context is none and Audio.is_supported() {
    @context = AudioContext(sample_rate: F64(samples_per_second))
  }

  @switch = if @context is none { :unavailable } else { :on }
  resume()
}

// A browser may refuse for as long as a phone call lasts, and then the sound just stays paused.
action resume() {
  restart if running

  audio = @context else return
  await audio.resume() catch _ {
    if audio.state == :closed { give_up() }
  }
}

task watch_for_pauses {
  run while @context is not none

  audio = @context else return
  await sleep(time_to_start)
  loop {
    @is_paused = audio.state != :running
    _ = await audio.next_statechange()
  }
}

fn give_up() {
  @switch = :unavailable
  @context = none
  @fader = none
  @is_paused = false
}

task run_silently {
  run while @fader is none

  var monitor = Monitor(), last_frame = await Window.next_frame()
  loop {
    now = await Window.next_frame()

    // A hidden tab gets no frames, and there's no need to catch up afterward.
    seconds = min(now - replace(edit last_frame, now), 100.0) / 1000.0
    var unheard = List.filled((seconds * F64(samples_per_second)).to_int_clamped(low: 0), F32(0.0))
    obey(edit monitor, @orders)
    monitor.fill(edit unheard)
    take_in(news_of(monitor, looking.watched))
  }
}

// What the page tells the engine whenever it changes.
data Orders { patch: Patch, playing: Playing, heard: Cord? }

live orders = Orders { patch: plugging.patch, playing: keys.playing, heard: looking.heard }

fn obey(edit monitor: Monitor, given: Orders) {
  monitor.engine.playing = given.playing
  monitor.engine.load(given.patch)
  monitor.listen_to(given.heard)
}

// What the page asks of the engine at each frame.
data News { report: Report, overheard: Reading?, capture: Capture? }

fn news_of(monitor: Monitor, watched: Cord?) -> News {
  capture = if watched is some(cord) { monitor.engine.capture(cord) } else { none }
  News { report: monitor.engine.report(), overheard: monitor.overheard(), capture }
}

fn take_in(take news: News) {
  looking.see(news.capture)
  @overheard = news.overheard
  @signals = news.report
}

task run_aloud {
  run while @context is not none

  audio = @context else return
  var (node, monitor) = await sound.keep(audio, () => Monitor(), Monitor.fill) else return give_up()
  await audio.resume() catch _ { return give_up() }

  // The fader only ever turns the sound down, so the volume limit holds after it too.
  gain = GainNode(audio, gain: 0.0)
  node.connect(gain)
  gain.connect(audio.destination)
  @fader = gain
  await keep_in_step(edit monitor)
}

// Notes and changes are sent at once, and the signals are fetched once a frame.
fn keep_in_step(edit monitor: worker.Kept<Monitor>) {
  loop {
    sent = @orders
    await monitor.run((edit it) => obey(edit it, sent))
    loop {
      await until @is_frame_due or @orders != sent
      if replace(edit @is_frame_due, false) {
        watched = looking.watched
        take_in(await monitor.run((edit it) => news_of(it, watched)))
      }

      if @orders != sent { break }
    }
  }
}

task count_frames {
  run while @fader is not none

  loop {
    _ = await Window.next_frame()
    @is_frame_due = true
  }
}

task fade {
  restart on @switch, @fader is none

  (some(audio), some(gain)) = (@context, @fader) else return
  gain.gain.set_target_at_time(if @switch == :on { 1.0 } else { 0.0 }, audio.current_time, 0.015)
}
