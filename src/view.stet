// The screen: the table, the panel, a line on the hole under the cursor, and the keys that apply
// there.
import extra/term_ui as ui
import extra/tui { Run, Style }
import ./app { App }
import ./dialogs
import ./drawing { Marks }
import ./glyphs
import ./grid
import ./keys
import ./mounts { Kind }
import ./panel

// This runs again after every key or timer, so change the state only inside a handler, such as
// `if ui.is_pressed(…)`.
pub fn show(edit app: App) {
  keys.handle(edit app)
  ui.row(height: :fill, gap: 1, () => {
    ui.canvas((edit frame) => drawing.draw(edit frame, app.light.value, marks(app)))
    panel.show(app.light.value, app.comparison.value)
  })

  status_line(app)
  hint_line(hints_here(app))
  if app.save_problem is some(problem) {
    ui.text("NOT SAVED: {problem}", style: glyphs.flag)
  } else {
    hint_line(if app.held is none { general_hints } else { [] })
  }

  dialogs.show(edit app)
}

fn marks(app: App) -> Marks {
  Marks {
    cursor: app.cursor,
    heavy_beams: if app.comparison.value is :paths(paths) { paths.beams() } else { Set() },
    meeting: app.plan.value.meeting_index(),
    misfit: if app.obstacle() is none { none } else { app.held?.mount },
  }
}

// It wraps, since a notice may have a long file name in it, and a mount a long name and settings.
fn status_line(app: App) {
  match app.notice {
    some(:done(text)) => ui.text(text, style: Style { color: :green, bold: true })
    some(:warned(text) | :refused(text)) => ui.text(text, style: Style { color: :red, bold: true })
    none => ui.text(describe_cursor(app), style: Style { bold: true })
  }
}

fn describe_cursor(app: App) -> Text {
  if app.held is some(held) {
    where_it_is = app.obstacle().map(refusal => refusal.reason()) else "it fits"
    return "Carrying {held.mount.name} over hole {app.cursor}: {where_it_is}"
  }

  mount = app.selected() else return "Hole {app.cursor}"
  settings = mount.part.settings()
  text = "{mount.name}: {mount.part.kind().name} on hole {mount.hole}, facing {grid.degrees(mount.angle)}°"
  if settings.is_empty() { text } else { "{text}, {settings}" }
}

// A key, and what it does.
type Hint = (Text, Text)

const general_hints: List<Hint> = [
  ("?", "help"),
  ("Tab", "next"),
  ("a b", "route"),
  ("w", "beams"),
  ("i", "scan"),
  ("o", "tol."),
  ("u", "undo"),
  ("e E", "export"),
  ("q", "quit"),
]

fn hints_here(app: App) -> List<Hint> {
  if app.held is not none {
    return [("r R", "turn"), ("Space", "put down"), ("Esc", "put back")]
  }

  mount =
    app.selected() else return Kind.all.map(kind => ("{keys.placing_key(kind)}", "{kind.name}"))
  own: List<Hint> = match mount.part {
    :source(_) => [("c C", "colors"), ("l", "bandwidth"), ("*", "use its pair")]
    :splitter(_) => [("v", "thickness"), ("*", "meet here")]
    :filter(_) => [("c", "color"), ("v", "thickness"), ("l", "bandwidth")]
    :glass(_) => [("v", "thickness")]
    :slide(_) => [("+ -", "1 mm"), ("v", "position"), ("l", "travel")]
    :detector => [("*", "meet here")]
    :mirror | :block => []
  }

  common: List<Hint> = [("Space", "move"), ("r R", "turn"), ("x", "remove"), ("n", "name")]
  common + own
}

fn hint_line(hints: [Hint]) {
  var runs = List<Run>()
  for (key, action) in hints {
    if not runs.is_empty() { runs.push(Run { text: "  " }) }
    runs.push(Run { text: key, style: Style { bold: true } })
    runs.push(Run { text: " {action}", style: glyphs.faint })
  }

  ui.styled_text(runs, wraps: false)
}
