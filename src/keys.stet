// What each key does, except in a prompt.
import extra/term_ui as ui
import extra/tui { Key }
import ./app { App }
import ./grid { Heading }
import ./mounts { Kind }
import ./sheets { Sheet }

pub table placing_key(kind: Kind) -> Char {
  :source   => 'p'
  :mirror   => 'm'
  :splitter => 's'
  :filter   => 'f'
  :glass    => 'g'
  :slide    => 't'
  :detector => 'd'
  :block    => 'k'
}

table export_key(sheet: Sheet) -> Char {
  :holes => 'e'
  :scan  => 'E'
}

const arrows: [(Key, Heading); 4] = [
  (:left, :west),
  (:right, :east),
  (:up, :north),
  (:down, :south),
]

pub fn handle(edit app: App) {
  // A notice lasts until the next key.
  ui.intercept_keys(_ => {
    app.notice = none
    false
  })

  for (key, heading) in arrows {
    if ui.is_pressed(key) { app.move_cursor(heading, 1) }
    if ui.is_pressed(key, mods: :shift) { app.move_cursor(heading, 5) }
  }

  if ui.is_pressed(:char('r')) { app.turn(is_clockwise: false) }
  if ui.is_pressed(:char('R')) { app.turn(is_clockwise: true) }
  if ui.is_pressed(:char('?')) { app.page = :help }
  if ui.is_pressed(:char('w')) { app.page = :report }
  if ui.is_pressed(:char('i')) { app.page = :scan }
  if ui.is_pressed(:char('q')) { ui.quit() }
  if app.held is none { handle_empty_handed(edit app) } else { handle_carrying(edit app) }
}

fn handle_carrying(edit app: App) {
  if ui.is_pressed(:char(' ')) or ui.is_pressed(:enter) { app.put_down() }
  if ui.is_pressed(:escape) { app.put_back() }
}

fn handle_empty_handed(edit app: App) {
  if ui.is_pressed(:char(' ')) or ui.is_pressed(:enter) { app.pick_up() }
  if ui.is_pressed(:tab) { app.jump(is_backward: false) }
  if ui.is_pressed(:tab, mods: :shift) { app.jump(is_backward: true) }
  for kind in Kind.all {
    if ui.is_pressed(:char(placing_key(kind))) { app.place(kind) }
  }

  if ui.is_pressed(:char('x')) or ui.is_pressed(:delete) { app.remove() }
  if ui.is_pressed(:char('n')) { app.ask([:label]) }
  if ui.is_pressed(:char('v')) { app.ask([:thickness, :position]) }
  if ui.is_pressed(:char('l')) { app.ask([:travel, :bandwidth]) }
  if ui.is_pressed(:char('o')) { app.ask([:tolerance]) }
  if ui.is_pressed(:char('I')) { app.ask([:step]) }
  if ui.is_pressed(:char('c')) { app.recolor(is_photon_b: false) }
  if ui.is_pressed(:char('C')) { app.recolor(is_photon_b: true) }
  if ui.is_pressed(:char('+')) { app.nudge(1) }
  if ui.is_pressed(:char('-')) { app.nudge(-1) }
  if ui.is_pressed(:char('*')) { app.mark() }
  if ui.is_pressed(:char('=')) { app.match_paths() }
  if ui.is_pressed(:char('a')) { app.change_route(:a, is_longer: true) }
  if ui.is_pressed(:char('A')) { app.change_route(:a, is_longer: false) }
  if ui.is_pressed(:char('b')) { app.change_route(:b, is_longer: true) }
  if ui.is_pressed(:char('B')) { app.change_route(:b, is_longer: false) }
  if ui.is_pressed(:char('u')) { app.undo() }
  if ui.is_pressed(:char('U')) { app.redo() }
  for sheet in Sheet.all { handle_export(edit app, sheet) }
}

// Call this inside the page's dialog, since no other shortcuts count while that's open.
pub fn handle_page(edit app: App) {
  if page_offers_export(app) { handle_export(edit app, :scan) }
  if ui.is_pressed(:escape) or ui.is_pressed(:char('q')) { app.page = none }
}

pub fn page_offers_export(app: App) -> Bool { app.page is some(:scan) and app.held is none }

fn handle_export(edit app: App, sheet: Sheet) {
  if ui.is_pressed(:char(export_key(sheet))) { app.ask_to_export(sheet) }
}
