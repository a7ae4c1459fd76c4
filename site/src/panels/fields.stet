import browser

// A field reports what was typed as it loses the focus. But a slider moves before it takes the
// focus, and a finger's drag never takes it, so a control that acts at a press awaits this first.
pub fn leave() {
  field = document.active_element else return
  if not field.matches(".schedule input") { return }
  field.blur()
  await next_draw()
}
