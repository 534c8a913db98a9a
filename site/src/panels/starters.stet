// The buttons that replace the design with a ready-made one.
import widgets/toasts
import ../rules/presets { Preset }
import ../state

pub view Starters() {
  <h2>"Start again from"</h2>
  <div class="button-row">
    for preset in Preset.all {
      <button class="small" on.click={start_from(preset)}>{preset.label}</button>
    }
  </div>
}

action start_from(preset: Preset) {
  overlap if running

  before = copy state.wanted
  state.adopt(preset.design())

  // Only a design of the person's own is worth offering back.
  if Preset.all.any(other => other.design() == before) { return }
  if await toasts.show_with_button("The {preset.name} replaced your design.", "Undo") {
    state.adopt(before)
  }
}
