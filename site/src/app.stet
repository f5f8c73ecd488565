import widgets/toasts
import widgets/tooltips
import ./state/commands
import ./state/keys
import ./state/player { Audio, BrowserAudio }
import ./views/guide { Guide }
import ./views/keyboard { Keyboard }
import ./views/drawer { Drawer }
import ./views/rack { Rack }
import ./views/status { Status }
import ./views/toolbar { Toolbar }

with Audio = BrowserAudio {}

view Page() {
  <div
    class="playground dark"
    on.keydown={commands.key_down(event)}
    on.keyup={keys.lift(:typed(event.code))}
  >
    <Toolbar/>
    <Drawer/>
    <Guide/>
    <Rack/>
    <footer class="desk">
      <Status/>
      <Keyboard/>
    </footer>
    <toasts.ToastList/>
    <tooltips.Tooltips delay={600ms}/>
  </div>
}
