// The panel that shows one cord closely.
import icons { Icon }
import ../board/layout { name_of_cord }
import ../patch/kinds { Input }
import ../scope/motion { two_decimals }
import ../scope/sight { Sight }
import ../state/editor
import ../state/looking
import ../synth/track { Extent }
import ./bars { Bars }
import ./picture { Picture }

pub view CloseLook() {
  // In a window that's too short for the whole page, the panel and the piano are shown together.
  task scroll_to_piano {
    run while looking.cord is not none

    await next_draw()
    Window.scroll_into_view("desk")
  }

  cord = looking.cord else return
  source = editor.current.modules.get(cord.from.module) else return

  <section class="close-look kind-{source.kind.name}" aria-label="Close look">
    <header>
      <small>"Close look"</small>
      <h2>{name_of_cord(editor.current, cord)}</h2>
    </header>
    <Signal input={cord.to.input} source={source.name()}/>
    <div class="buttons">
      <button aria-pressed={looking.is_frozen} on.click={looking.toggle_freeze()}>"Freeze"</button>
      <button aria-pressed={looking.is_listening} on.click={looking.toggle_listening()}>
        "Listen here"
      </button>
    </div>
    <button class="ghost icon close" aria-label="Close this look" on.click={looking.close()}>
      <Icon name={icons.x}/>
    </button>
  </section>
}

// This is the part that's drawn again at every frame.
view Signal(input: Input, source: Str) {
  sight = looking.sight else return

  <Numbers sight={sight} input={input}/>
  if sight.before is not none {
    <p class="legend">
      <span class="before">"Before {source}"</span>
      <span class="signal">"After"</span>
    </p>
  }
  <Picture sight={sight}/>
  <Bars sight={sight}/>
}

view Numbers(sight: Sight, input: Input) {
  extent = Extent.around(sight.signal.columns)

  <div class="numbers">
    <p class="motion">
      for at, words in sight.motion.words(input) key at {
        if at == 0 { <strong>{words}</strong> } else { ", {words}" }
      }
    </p>
    <p class="range">"Lowest {two_decimals(extent.low)}, highest {two_decimals(extent.high)}"</p>
  </div>
}
