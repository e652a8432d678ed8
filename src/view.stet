// Lays out the screen, and draws the rows above and below the panes.
import extra/term_ui as ui
import extra/tui { Run }
import ./app { App }
import ./chart
import ./dialogs
import ./game { places }
import ./keyboard
import ./lead_box
import ./looks
import ./sidebar
import ./wording { listed, ordinal }

// This runs again after every key, so the state changes only inside handlers.
pub fn show(edit app: App) {
  header(app)
  ui.row(height: :fill, () => {
    ui.column(width: :fill, () => {
      bracket_pane(edit app)
      if app.has_witnesses() { lead_box.show(app) }
    })

    ui.column(width: :fixed(sidebar.width), () => {
      sidebar.record_pane(edit app)
      sidebar.shortlist_pane(edit app)
    })
  })

  keyboard.common_keys(edit app)

  // These decide what the next r or t does, so they have rows that no message can take.
  if app.challenger is some(who) { ui.label("At the table: {app.name(who)}", style: looks.bad) }
  if not app.picks.is_empty() {
    ui.label("Picked: {listed(app.names.value, app.picks)}", style: looks.accent)
  }

  ui.column(
    height: :fixed(2),
    () => ui.text(app.notice.text, style: looks.of_tone(app.notice.tone)),
  )
  if app.game.is_over() {
    key_line(keys_afterward)
  } else if app.has_witnesses() {
    key_line(keys_with_witnesses)
  } else {
    key_line(keys_in_play)
  }

  if app.dialog is some(dialog) { dialogs.show(edit app, dialog) }
}

const keys_in_play = [
  ("+-", "zoom"),
  ("tab", "pane"),
  ("enter", "follow"),
  ("space", "mark"),
  ("r", "rematch"),
  ("p", "place"),
  ("h", "hint"),
  ("?", "help"),
]

const keys_with_witnesses = [
  ("+-", "zoom"),
  ("tab", "pane"),
  ("w", "find"),
  ("a", "pick"),
  ("t", "testify"),
  ("r", "rematch"),
  ("p", "place"),
  ("h", "hint"),
  ("?", "help"),
]

const keys_afterward = [
  ("+-", "zoom"),
  ("tab", "pane"),
  ("enter", "follow"),
  ("v", "verdict"),
  ("n", "new tournament"),
  ("q", "quit"),
]

fn key_line(keys: [(Str, Str)]) {
  var runs = List<Run>()
  for (key, meaning) in keys {
    runs.push(Run { text: key, style: looks.accent })
    runs.push(Run { text: " {meaning}  ", style: looks.faint })
  }

  ui.canvas(height: :fixed(1), (edit frame) => frame.put_row(0, 0, runs))
}

fn header(app: App) {
  ui.row(gap: 2, () => {
    // The warning goes in this row because even the help leaves it in view.
    if app.is_warned {
      ui.label("This game can't be won. Press g to give up.", style: looks.warning)
      ui.label("draw {app.draw_number}", style: looks.faint, width: :fill)
    } else {
      ui.label("WHO WAS REALLY SECOND", style: looks.gold)
      entrants = app.bracket().size().with_commas()
      ui.label("{entrants} entrants, draw {app.draw_number}", style: looks.faint, width: :fill)
    }

    ui.label("Rematches left: {app.game.rematches_left()}", style: looks.strong)
  })

  ui.row(gap: 3, () => for place in 1..=places { podium_step(app, place) })
}

fn podium_step(app: App, place: Size) {
  known = app.game.known
  if known.podium.get(place - 1) is some(who) {
    ui.label("{ordinal(place)} {app.name(who)}", style: looks.strong)
  } else if place == known.open_place() {
    contenders = known.contenders().size.with_noun("contender", "contenders")
    ui.label("{ordinal(place)}: {contenders}", style: looks.good)
  } else {
    ui.label("{ordinal(place)} ?", style: looks.faint)
  }
}

fn bracket_pane(edit app: App) {
  ui.with_size((columns, rows) => {
    viewport = chart.viewport(columns, rows)

    // These are outside the control, so that they work from the other panes too.
    keyboard.zoom_keys(edit app, viewport)

    ui.control("bracket", width: :fill, height: :fill, has_focus => {
      keyboard.bracket_keys(edit app, viewport)
      ui.canvas((edit frame) => chart.draw(edit frame, app, has_focus))
    })
  })
}
