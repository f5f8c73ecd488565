// A jack on the edge of a module.
import ../board/layout { Jack }
import ../state/editor

pub view JackButton(jack: Jack, x: F64, y: F64) {
  (label, hint) = match jack {
    :inlet(inlet) => (inlet.input.label, inlet.input.hint)
    :outlet(outlet) => (outlet.output.name, outlet.output.hint)
  }

  <button
    class="plain jack"
    class.outlet={jack is :outlet(_)}
    style.left="{x}px"
    style.top="{y}px"
    aria-label={jack.name(editor.current)}
    data-tip={hint}
  >
    <span>{label}</span>
  </button>
}
