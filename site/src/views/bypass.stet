// The switch that passes a module's "in" straight to its "out", and sits between the two.
import ../patch/patch { Module, ModuleId }
import ../state/editor
import ./toggle { Toggle }

pub view BypassSwitch(id: ModuleId, module: Module) {
  <Toggle
    class="plain bypass"
    label="Bypass"
    aria-label="{module.name()} Bypass"
    data-tip="Hear the patch without this module"
    is_on={module.is_bypassed}
    on.press={editor.change((edit it) => it.adjust(id, :bypass(not module.is_bypassed)))}
  />
  if module.is_bypassed { <span class="notice">"Bypassed"</span> }
}
