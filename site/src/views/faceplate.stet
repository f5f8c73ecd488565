// The front of a module.
import ../board/layout { area_of, sockets_of }
import ../patch/kinds { Band, Shape, knobs_of }
import ../patch/patch { Adjustment, Module, ModuleId }
import ../state/diagnosis
import ../state/editor
import ../state/plugging
import ./bypass { BypassSwitch }
import ./dial { Dial }
import ./glyphs { Glyph, band_outline, shape_outline }
import ./ground { Ground }
import ./title { Title }
import ./screen { Screen }
import ./jack { JackButton }

pub view Faceplate(id: ModuleId, module: Module) {
  area = area_of(module.kind, module.place)

  <section
    class="module kind-{module.kind.name}"
    class.blamed={diagnosis.fault?.module == id}
    class.bypassed={module.is_bypassed}
    aria-label={module.name()}
    style.left="{area.x}px"
    style.top="{area.y}px"
    style.width="{area.width}px"
    style.height="{area.height}px"
  >
    <Ground is_bench={false}/>
    <div class="face">
      <Title id={id} module={module}/>
      <Choices id={id} module={module}/>
      if module.kind == :speaker { <div class="window"><Screen/></div> }
      <div class="dials">
        for knob in knobs_of(module.kind) {
          <Dial id={id} module_name={module.name()} knob={knob} setting={module.value(knob)}/>
        }
      </div>
    </div>
    if module.kind.has_bypass() { <BypassSwitch id={id} module={module}/> }
    for socket in sockets_of(id, module) {
      <JackButton jack={socket.jack} x={socket.center.x - area.x} y={socket.center.y - area.y}/>
    }
    if plugging.timing.order.find(id) is some(turn) {
      <span class="turn" data-tip="This module's turn within each sample">
        "runs {ordinal(turn + 1)}"
        <Ground is_bench={false}/>
      </span>
    }
  </section>
}

fn ordinal(number: Int) -> Text {
  match number % 20 {
    1 => "{number}st"
    2 => "{number}nd"
    3 => "{number}rd"
    else => "{number}th"
  }
}

expect [1, 2, 3, 4, 11, 12, 13, 20, 21, 22, 23, 24].map(ordinal).join(" ")
  == "1st 2nd 3rd 4th 11th 12th 13th 20th 21st 22nd 23rd 24th"

view Choices(id: ModuleId, module: Module) {
  fn choose(adjustment: Adjustment) { editor.change((edit it) => it.adjust(id, adjustment)) }

  if module.kind is :oscillator | :slow_wave {
    <div class="choices">
      for shape in Shape.all {
        <button
          class="plain"
          aria-label="{module.name()} {shape.name}"
          aria-pressed={shape == module.shape}
          data-tip="A {shape.name} wave"
          on.click={choose(:shape(shape))}
        >
          <Glyph outline={shape_outline(shape)}/>
        </button>
      }
    </div>
  } else if module.kind == :filter {
    <div class="choices">
      for band in Band.all {
        <button
          class="plain"
          aria-label="{module.name()} {band.name}"
          aria-pressed={band == module.band}
          data-tip="Keep the {band.name} part of the sound"
          on.click={choose(:band(band))}
        >
          <Glyph outline={band_outline(band)}/>
        </button>
      }
    </div>
  }
}
