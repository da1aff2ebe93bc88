// The boxes that open over the table. Each takes every key until it's closed.
import extra/term_ui as ui
import extra/tui { Style }
import ./app { App }
import ./glyphs
import ./keys
import ./report
import ./scan_text

const help: Str = embed "help.txt"

pub fn show(edit app: App) {
  prompt_dialog(edit app)
  page = app.page else return
  title = match page {
    :help => "Keys"
    :report => "Paths and beams"
    :scan => "Scan for the dip"
  }

  hint: Str = if keys.page_offers_export(app) { "E exports, Esc closes" } else { "Esc closes" }
  ui.dialog(page.name, "{title} ({hint})", width: :fill, height: :fill, () => {
    match page {
      :help => ui.scroll("help", () => ui.text(help))
      :report => report_list(app)
      :scan => scan_page(app)
    }

    keys.handle_page(edit app)
  })
}

fn report_list(app: App) {
  lines = report.lines(app.light.value, app.comparison.value)
  ui.scroll_list("report", lines.size, index => {
    line = lines[index]
    color: tui.Color = if report.is_flagged(app.light.value, line) { :red } else { :usual }
    ui.label(report.text(app.light.value, line), style: Style { color, bold: line is :heading(_) })
  })
}

fn scan_page(app: App) {
  warning = Style { color: :red, bold: true }
  scan = app.scan() catch no_scan { return ui.text(scan_text.reason(no_scan), style: warning) }
  for line in scan_text.lines(scan) { ui.text(line) }
  for line in scan_text.warnings(scan) { ui.text(line, style: warning) }
}

fn prompt_dialog(edit app: App) {
  title = app.prompt?.subject else return
  ui.dialog("prompt", title, width: :fixed(58), () => {
    edit prompt = app.prompt else return
    ui.label("{prompt.field.title}, now {prompt.present}:")
    is_entered = ui.text_input("value", edit prompt.typed)
    if prompt.problem is some(problem) { ui.text(problem, style: Style { color: :red }) }
    ui.label("Enter sets it, and Esc leaves it.", style: glyphs.faint)
    if is_entered { app.answer() }
    if ui.is_pressed(:escape) { app.prompt = none }
  })
}
