// The boxes that open over the table. Each takes every key until it's closed.
import extra/term_ui as ui
import extra/tui { Style }
import ./adjusting
import ./app { App }
import ./glyphs

pub fn show(edit app: App) {
  if app.prompt is not none { prompt_dialog(edit app) }
}

fn prompt_dialog(edit app: App) {
  mount = app.selected() else panic("the cursor stays put while a prompt is open")
  ui.dialog("prompt", mount.name, width: :fixed(58), () => {
    edit prompt = app.prompt else return
    present = adjusting.value_of(mount, prompt.field) else panic("it's only asked for what it has")
    ui.label("{prompt.field.title}, now {present}:")
    is_entered = ui.text_input("value", edit prompt.typed)
    if prompt.problem is some(problem) { ui.text(problem, style: Style { color: :red }) }
    ui.label("Enter sets it, and Esc leaves it.", style: glyphs.faint)
    if is_entered { app.answer() }
    if ui.is_pressed(:escape) { app.prompt = none }
  })
}
