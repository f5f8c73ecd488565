// The surface that the modules sit on, which can be panned and zoomed.
import icons { Icon }
import page
import extra/gestures
import ../state/arranging
import ../state/camera
import ../state/editor
import ../state/plugging
import ./cords { Cords }
import ./faceplate { Faceplate }
import ./ground { Ground }

pub view Rack() {
  task measure {
    await page.watch_rect("#rack", found => {
      (some(rack), some(buttons)) = (found, page.rect(".zoom")) else return
      has_shrunk = rack.height < camera.frame.height
      camera.resize(rack, buttons)
      if has_shrunk and page.rect(".cord.chosen") is some(cord) { camera.lift_into_view(cord) }
    })
  }

  // The rack doesn't scroll, so the browser can't do this. A pointer's focus mustn't move the view.
  fn follow_focus(event: KeyEvent) {
    if event.key != "Tab" and not event.key.starts_with("Arrow") { return }
    focused = ".module button:focus, .dial:focus-within, .cord:focus .plug"
    if page.rect(focused) is some(rect) { camera.pan_to(rect) }
  }

  place = camera.placement

  <main
    id="rack"
    aria-label="Rack"
    tabindex="-1"
    on.pointermove={plugging.pointer_move(event)}
    on.keyup={follow_focus(event)}
    on.wheel.prevent={camera.follow(gestures.wheel(event))}
  >
    <Bench/>
    <div class="surface" style.transform="translate({place.x}px, {place.y}px) scale({place.scale})">
      for id, module in editor.current.modules key (id, module.kind) {
        <Faceplate id={id} module={module}/>
      }
      <Cords/>
    </div>
    <ViewButtons/>
  </main>
}

// The background, which is dragged or pinched to move the view.
view Bench() {
  place = camera.placement
  spacing = max(28.0 * place.scale, 12.0)

  <Ground
    is_bench={true}
    class="bench"
    style.background-position="{place.x}px {place.y}px"
    style.background-size="{spacing}px {spacing}px"
  />
}

view ViewButtons() {
  <div class="zoom">
    <button
      class="ghost"
      data-tip="Line the modules up from left to right"
      on.click={arranging.tidy_up()}
    >
      "Tidy"
    </button>
    <button class="ghost icon" aria-label="Zoom out" on.click={camera.zoom(0.8)}>
      <Icon name={icons.minus}/>
    </button>
    <button class="ghost" on.click={camera.show_all()}>"Show all"</button>
    <button class="ghost icon" aria-label="Zoom in" on.click={camera.zoom(1.25)}>
      <Icon name={icons.plus}/>
    </button>
  </div>
}
