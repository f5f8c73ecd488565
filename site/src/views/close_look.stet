// The panel that shows one cord closely.
import icons { Icon }
import ../board/layout { name_of_cord }
import ../state/editor
import ../state/looking

pub view CloseLook() {
  cord = looking.cord else return
  source = editor.current.modules.get(cord.from.module) else return

  <section class="close-look kind-{source.kind.name}" aria-label="Close look">
    <header>
      <div>
        <small>"Close look"</small>
        <h2>{name_of_cord(editor.current, cord)}</h2>
      </div>
      <button class="ghost icon" aria-label="Close this look" on.click={looking.close()}>
        <Icon name={icons.x}/>
      </button>
    </header>
  </section>
}
