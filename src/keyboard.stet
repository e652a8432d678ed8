// What each key does while no dialog is open. A dialog has its own keys, and a list moves its own
// highlight. The view calls each pub function here from the part of the screen where its keys work.
import extra/term_ui as ui
import extra/tui { Key }
import ./app { App, CameraMove }
import ./bracket { Contestant }
import ./camera { Viewport }
import ./dialogs

// These work in any pane.
pub fn common_keys(edit app: App) {
  for place, digit in "1234".char_list() {
    if app.game.known.podium.get(place) is some(who) and ui.is_pressed(:char(digit)) {
      app.visit(who)
      ui.focus("record")
    }
  }

  // Some terminals send Ctrl-H for Backspace.
  if ui.is_pressed(:backspace) or ui.is_pressed(:char('h'), mods: :ctrl) { app.go_back() }
  if ui.is_pressed(:escape) { app.cancel() }
  if app.has_witnesses() and ui.is_pressed(:char('t')) { app.ask_witness() }
  if app.game.is_over() {
    if ui.is_pressed(:char('v')) { app.dialog = :verdict }
    if ui.is_pressed(:char('n')) { app.start_next() }
  } else {
    if ui.is_pressed(:char('h')) { take_hint(edit app) }
    if ui.is_pressed(:char('g')) { app.dialog = :confirm_giving_up }
  }

  if ui.is_pressed(:char('?')) { app.dialog = :help }
  if ui.is_pressed(:char('q')) { dialogs.ask_to_quit(edit app) }
}

fn take_hint(edit app: App) {
  // A witness may have a place already, and the shortlist leaves out those who do.
  if app.give_hint() is some(who) and app.game.known.podium.has(who) {
    app.visit(who)
    ui.focus("bracket")
  } else {
    ui.focus("shortlist")
  }
}

pub fn zoom_keys(edit app: App, viewport: Viewport) {
  if ui.is_pressed(:char('+')) or ui.is_pressed(:char('=')) {
    app.move_camera(viewport, :zoom_out(-1))
  }

  if ui.is_pressed(:char('-')) { app.move_camera(viewport, :zoom_out(1)) }
}

pub fn bracket_keys(edit app: App, viewport: Viewport) {
  camera_keys(edit app, viewport)
  if ui.is_pressed(:enter) { ui.focus("record") }
  contestant_keys(edit app, app.subject())
}

fn camera_keys(edit app: App, viewport: Viewport) {
  pitch = app.camera.layout(app.bracket(), viewport).pitch_of(app.camera.cursor.round)
  page = max(viewport.rows / pitch, 1)
  whole = app.bracket().size()
  moves: List<(Key, CameraMove)> = [
    (:up, :pan(-1)),
    (:down, :pan(1)),
    (:page_up, :pan(-page)),
    (:page_down, :pan(page)),
    (:home, :pan(-whole)),
    (:end, :pan(whole)),
    (:left, :step(-1)),
    (:right, :step(1)),
  ]

  for (key, move) in moves {
    if ui.is_pressed(key) { app.move_camera(viewport, move) }
  }
}

pub fn record_keys(edit app: App, selected: Contestant, rows: Size) {
  // Here a mark also moves down a line, so that a whole record can be marked with one key. This
  // comes first, and so takes Space from `contestant_keys`.
  if ui.is_pressed(:char(' ')) {
    app.toggle_mark(selected)
    app.record_row = min(app.record_row + 1, rows - 1)
  }

  list_keys(edit app, selected)
}

pub fn list_keys(edit app: App, selected: Contestant) {
  if ui.is_pressed(:enter) { app.visit(selected) }
  if ui.is_pressed(:left) { ui.focus("bracket") }
  contestant_keys(edit app, selected)
}

// The keys that act on the highlighted name, in whichever pane has the focus.
fn contestant_keys(edit app: App, who: Contestant) {
  if ui.is_pressed(:char(' ')) { app.toggle_mark(who) }
  if ui.is_pressed(:char('r')) { app.call_to_table(who) }
  if ui.is_pressed(:char('p')) {
    is_accepted = app.nominate(who)
    if is_accepted { ui.focus("record") }
  }

  if app.has_witnesses() {
    if ui.is_pressed(:char('w')) { app.find_witness(who) }
    if ui.is_pressed(:char('a')) { app.toggle_pick(who) }
  }
}
