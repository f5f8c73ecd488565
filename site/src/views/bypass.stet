// The switch that passes a module's "in" straight to its "out", and sits between the two.
import ../patch/patch { Module, ModuleId }
import ../state/editor

pub view BypassSwitch(id: ModuleId, module: Module) {
  <button
    class="plain bypass"
    aria-label="{module.name()} Bypass"
    data-tip="Hear the patch without this module"
    aria-pressed={module.is_bypassed}
    on.click={editor.change((edit it) => it.adjust(id, :bypass(not module.is_bypassed)))}
  >
    "Bypass"
  </button>
  if module.is_bypassed { <span class="notice">"Bypassed"</span> }
}
