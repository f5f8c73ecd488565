import widgets/tooltips
import ./views/rack { Rack }
import ./views/toolbar { Toolbar }

view Page() {
  <div class="playground dark">
    <Toolbar/>
    <Rack/>
    <tooltips.Tooltips delay={600ms}/>
  </div>
}
