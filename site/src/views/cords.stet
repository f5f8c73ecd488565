// The cords, each drawn as the signal that's running through it.
import ../board/curve { Curve, Rib, waveform }
import ../board/layout { Jack, Point, center_of, name_of_cord }
import ../patch/patch { Cord, Outlet }
import ../state/diagnosis
import ../state/looking
import ../state/plugging
import ../state/player
import ../synth/probe { trace_length }

pub view Cords() {
  <svg class="cords" role="group" aria-label="Cords">
    for cord in plugging.patch.cords key cord { <PluggedCord cord={cord}/> }
    if plugging.held is some(held) { <LooseCord held={held}/> }
  </svg>
}

view LooseCord(held: plugging.Held) {
  fixed = held.other_end(plugging.target?.jack)
  module = plugging.patch.modules.get(fixed.module()) else return
  anchor = center_of(plugging.patch, fixed) else return
  tip = plugging.target?.center else held.tip

  <g class="loose kind-{module.kind.name}">
    match fixed {
      :outlet(outlet) => <Cable start={anchor} end={tip} source={outlet}/>
      :inlet(_) => <Cable start={tip} end={anchor} source={none}/>
    }
  </g>
}

view PluggedCord(cord: Cord) {
  patch = plugging.patch
  (from, to) = (Jack.outlet(cord.from), Jack.inlet(cord.to))
  source = patch.modules.get(cord.from.module) else return
  start = center_of(patch, from) else return
  end = center_of(patch, to) else return
  is_delayed = plugging.timing.delayed.has(cord)
  lateness = if is_delayed { ", one sample late" } else { "" }

  <g
    class="cord kind-{source.kind.name}"
    class.dead={diagnosis.fault is some(fault) and fault.trail.has(cord)}
    class.chosen={looking.cord == cord}
    role="button"
    tabindex="0"
    aria-label="{name_of_cord(patch, cord)}{lateness}"
    aria-expanded={looking.cord == cord}
    on.click={looking.choose(cord)}
    on.keydown.enter={looking.choose(cord)}
    on.keydown.space.prevent={looking.choose(cord)}
  >
    <Cable start={start} end={end} source={cord.from}/>
    if is_delayed { <DelayTag at={Curve.hanging(start, end).at(0.5)}/> }
  </g>
}

view Cable(start: Point, end: Point, source: Outlet?) {
  live curve = Curve.hanging(start, end)
  live ribs = @curve.ribs(trace_length)

  <path class="halo" d={@curve.path()}/>
  <path class="sleeve" d={@curve.path()}/>
  <path class="core" d={@curve.path()}/>
  <Waveform ribs={@ribs} source={source}/>
  <circle class="plug" cx={start.x} cy={start.y} r="6"/>
  <circle class="plug" cx={end.x} cy={end.y} r="6"/>
}

// This is the only part of a cord that's drawn again at every frame.
view Waveform(ribs: [Rib], source: Outlet?) {
  if source is some(outlet) and player.signals.readings.get(outlet) is some(reading) {
    <polyline class="waveform" transform="scale(0.1)" points={waveform(ribs, reading.trace)}/>
  }
}

view DelayTag(at: Point) {
  <g class="delay" transform="translate({at.x} {at.y})">
    <rect x="-52" y="-12" width="104" height="24" rx="12"/>
    <text y="4">"1 sample late"</text>
  </g>
}
