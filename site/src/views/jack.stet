// A jack on the edge of a module.
import ../board/layout { Jack }
import ../state/coach
import ../state/diagnosis
import ../state/editor
import ../state/plugging

pub view JackButton(jack: Jack, x: F64, y: F64) {
  fn unplug() {
    if jack is :inlet(inlet) { editor.change((edit it) => it.unplug(inlet)) }
  }

  (label, hint) = match jack {
    :inlet(inlet) => (inlet.input.label, inlet.input.hint)
    :outlet(outlet) => (outlet.output.name, outlet.output.hint)
  }

  <button
    class="plain jack"
    class.outlet={jack is :outlet(_)}
    class.inviting={plugging.held is some(held) and held.fits(jack)}
    class.blamed={jack is :inlet(inlet) and diagnosis.blames_input(inlet)}
    class.suggested={coach.asked_for is some(step) and step.points_to(editor.current, jack)}
    style.left="{x}px"
    style.top="{y}px"
    aria-label={jack.name(editor.current)}
    data-tip={hint}
    on.pointerdown={plugging.pointer_down(jack, event)}
    on.pointermove={plugging.pointer_move(event)}
    on.pointerup={plugging.pointer_up(event)}
    on.pointercancel={plugging.pointer_cancel(event)}
    on.click={plugging.click(jack, event)}
    on.keydown={if event.key is "Delete" | "Backspace" { unplug() }}
  >
    <span>{label}</span>
  </button>
}
