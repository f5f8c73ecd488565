import widgets/dialog
import widgets/toasts
import widgets/tooltips
import ./state/coach
import ./state/commands
import ./state/entry_store
import ./state/keys
import ./state/player { Audio, BrowserAudio }
import ./state/presses
import ./state/warning  // Nothing calls this. Its task starts with the page.
import ./views/close_look { CloseLook }
import ./views/guide { Guide }
import ./views/keyboard { Keyboard }
import ./views/drawer { Drawer }
import ./views/rack { Rack }
import ./views/status { Status }
import ./views/toolbar { Toolbar }

with Audio = BrowserAudio {}

// A saved patch goes only once she has agreed to that, and no other code writes to the browser.
claim before entry_store.delete(_) { dialog.confirm returned true }

claim never uses Storage.set except [
  entry_store.save,
  entry_store.rename,
  entry_store.delete,
  entry_store.read_at_start,
  coach.show_tour,
]

view Page() {
  <div
    class="playground dark"
    on.mount={presses.watch()}
    on.keydown={commands.key_down(event)}
    on.keyup={keys.lift(:typed(event.code))}
  >
    <Toolbar/>
    <Drawer/>
    <Guide/>
    <Rack/>
    <CloseLook/>
    <footer id="desk" class="desk">
      <Status/>
      <Keyboard/>
    </footer>
    <dialog.ConfirmDialog/>
    <toasts.ToastList/>
    <tooltips.Tooltips delay={600ms}/>
  </div>
}
