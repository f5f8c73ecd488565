import widgets/tooltips
import ./state/plugging
import ./views/drawer { Drawer }
import ./views/rack { Rack }
import ./views/toolbar { Toolbar }

view Page() {
  <div class="playground dark" on.keydown.escape={plugging.cancel()}>
    <Toolbar/>
    <Drawer/>
    <Rack/>
    <tooltips.Tooltips delay={600ms}/>
  </div>
}
