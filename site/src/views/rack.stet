// The surface that the modules sit on.
import ../state/editor
import ./faceplate { Faceplate }

pub view Rack() {
  <main id="rack" aria-label="Rack">
    <div class="surface">
      for id, module in editor.current.modules key (id, module.kind) {
        <Faceplate id={id} module={module}/>
      }
    </div>
  </main>
}
