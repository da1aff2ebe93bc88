// Runs the view with no terminal, for the tests of the screen.
import extra/term_ui as ui
import extra/tui
import ./app { App }
import ./bench
import ./mounts { Mount }
import ./plan { Plan }
import ./view

pub const up = "\x1b[A"
pub const down = "\x1b[B"
pub const right = "\x1b[C"
pub const left = "\x1b[D"

pub type Desk { pub app: App, pub session: ui.Session }

// A screen of 80 by 24. On a table of the usual size, the cursor is on hole 3,9.
pub fn Desk.showing(plan: Plan) -> Desk {
  Desk { app: App(plan), session: ui.Session.new((80, 24)) }
}

pub fn Desk.new(mounts: [Mount]) -> Desk { Desk.showing(Plan(bench.table_with(mounts))) }

pub fn with_example() -> Desk { Desk.showing(bench.read_plan(bench.example)) }

// Returns the text on the screen afterward.
pub fn Desk.press(edit self, keys: Str) -> ignorable Text {
  @session.send_keys(keys)
  @frame().text()
}

pub fn Desk.frame(edit self) -> tui.Frame {
  @session.render((edit provider) => with ui.View = edit provider { view.show(edit @app) })
}

// Takes the cursor to a hole, and with it any mount that's in hand.
fn Desk.go_to(edit self, column: Int, row: Int) {
  (across, back) = (column - @app.cursor.column, row - @app.cursor.row)
  @press((if across < 0 { left } else { right }).repeat(across.abs()))
  @press((if back < 0 { down } else { up }).repeat(back.abs()))
}

pub fn Desk.press_at(edit self, column: Int, row: Int, keys: Str) -> ignorable Text {
  @go_to(column, row)
  @press(keys)
}

pub fn Desk.carry(edit self, from: (Int, Int), to: (Int, Int)) {
  @press_at(from.0, from.1, " ")
  @press_at(to.0, to.1, " ")
}
