// A surface with no control on it: the bench, or the bare parts of a module.
import ../state/ground

// A module's parts take a press only where a cord lies over them.
pub view Ground(is_bench: Bool, ...div) {
  var is_over_cord = false

  fn follow(event: PointerEvent) {
    ground.move(event)
    @is_over_cord = ground.cord_under(event) is not none
  }

  <div
    ...
    class="ground"
    class.over-cord={@is_over_cord}
    on.pointerdown={if is_bench or ground.cord_under(event) is not none { ground.press(event) }}
    on.pointermove={follow(event)}
    on.pointerup={ground.lift(event)}
    on.pointercancel={ground.cancel(event)}
  ></div>
}
