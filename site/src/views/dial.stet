// A knob. It's dragged with a pointer, and a hidden slider serves the keyboard and screen readers.
import ../patch/knobs { Knob, steps }
import ../patch/patch { ModuleId }
import ../state/diagnosis
import ../state/editor
import ../state/player

const pixels_per_full_turn = 180.0

data Grip { pointer: Int, turn: F64, x: F64, y: F64 }

pub view Dial(id: ModuleId, module_name: Str, knob: Knob, setting: F64) {
  var grip: Grip? = none

  live is_playing = player.signals.steps.get(id) is some(step) and steps[step] == knob

  fn turn_to(turn: F64) { editor.slide(id, :turn(knob, knob.value_at(turn))) }

  fn reset() {
    editor.change((edit it) => it.adjust(id, :turn(knob, knob.usual)))
  }

  fn grab(event: PointerEvent) {
    if event.button != 0 or @grip is not none { return }
    @grip = Grip {
      pointer: event.id,
      turn: knob.turn_of(setting),
      x: event.client_x,
      y: event.client_y,
    }
  }

  fn follow(event: PointerEvent) {
    start = @grip else return
    pixels = (event.client_x - start.x) - (event.client_y - start.y)
    if event.id == start.pointer { turn_to(start.turn + pixels / pixels_per_full_turn) }
  }

  fn let_go(event: PointerEvent) {
    if @grip?.pointer != event.id { return }
    @grip = none
    editor.end_slide()
  }

  <div
    class="dial"
    class.playing={@is_playing}
    class.blamed={diagnosis.blames(id, :turned_down(knob))}
    on.pointerdown={grab(event)}
    on.pointermove={follow(event)}
    on.pointerup={let_go(event)}
    on.pointercancel={let_go(event)}
    on.dblclick={reset()}
  >
    <input
      class="sr-only"
      type="range"
      min="0"
      max={knob.last_notch()}
      aria-label="{module_name} {knob.label}"
      aria-valuetext={knob.describe(setting)}
      value={knob.notch_of(setting)}
      on.input={turn_to(F64(value) / F64(knob.last_notch()))}
      on.keydown={if event.key is "Delete" | "Backspace" { reset() }}
      on.blur={editor.end_slide()}
    />
    <Face turn={knob.turn_of(setting)} rest={if knob.low < 0.0 { 0.5 } else { 0.0 }}/>
    <span class="name" aria-hidden="true">{knob.label}</span>
    <span class="value" aria-hidden="true">{knob.describe(setting)}</span>
  </div>
}

// The ring is lit from `rest` to `turn`, which are both from 0 to 1.
view Face(turn: F64, rest: F64) {
  ring = "M-12.7 12.7A18 18 0 1 1 12.7 12.7"

  <svg viewBox="-20 -20 40 40" aria-hidden="true">
    <path class="ring" d={ring}/>
    <path
      class="ring lit"
      d={ring}
      pathLength="1"
      stroke-dasharray="0 {min(turn, rest)} {(turn - rest).abs()} 2"
    />
    <circle r="13"/>
    <path class="pointer" d="M0-4V-11" transform="rotate({270.0 * turn - 135.0})"/>
  </svg>
}
