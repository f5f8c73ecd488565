// The drawer of modules. Each is clicked, or dragged onto the rack.
import extra/sortable/dragging
import ../patch/kinds { Family, Kind }
import ../state/arranging
import ../state/coach
import ./glyphs { Glyph, kind_outline }

pub view Drawer() {
  var carried: Kind? = none

  live drag = dragging.drag<Kind>(
    on.lift: @carried = value,
    on.follow: {},
    on.drop: put_down(),
    on.cancel: @carried = none,
  )

  fn put_down() {
    if @carried.take() is some(kind) { arranging.drop_at(kind, @drag.pointer.x, @drag.pointer.y) }
  }

  <aside
    aria-label="Drawer of modules"
    on.touchmove={if @drag.is_lifted { event.prevent_default() }}
  >
    if arranging.is_full {
      <p role="status">"The rack is full. Remove a module to add another."</p>
    }
    for family in [Family.source, Family.shaper, Family.control] {
      <h2>{family.label}</h2>
      for kind in Kind.all.filter(kind => kind.family == family) {
        <button
          class="plain item kind-{kind.name}"
          class.suggested={coach.asked_for == some(:add(kind))}
          aria-label="Add {kind.label}"
          disabled={arranging.is_full}
          on.pointerdown={@drag.begin(kind, event.handle)}
          on.click={arranging.add(kind)}
        >
          <Item kind={kind}/>
        </button>
      }
    }
    if @carried is some(kind) {
      <div
        class="item carried kind-{kind.name}"
        style.left="{@drag.pointer.x}px"
        style.top="{@drag.pointer.y}px"
      >
        <Item kind={kind}/>
      </div>
    }
  </aside>
}

view Item(kind: Kind) {
  <span class="swatch"><Glyph outline={kind_outline(kind)}/></span>
  <span><strong>{kind.label}</strong><small>{kind.summary}</small></span>
}
