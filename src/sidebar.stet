// The panes beside the bracket.
import extra/term_ui as ui
import extra/tui { Run }
import ./app { App }
import ./bracket { Contestant }
import ./evidence { Meeting }
import ./looks
import ./wording { ordinal }

pub const width = 28

// Lists the matches of the contestant who is under the bracket's cursor.
pub fn record_pane(edit app: App) {
  subject = app.subject()
  record = app.game.known.record_of(subject)
  ui.panel(copy app.name(subject), height: :fill, () => {
    ui.styled_text([standing(app, subject)], wraps: false)
    app.record_row =
      ui.list("record", record.size, app.record_row, row => { meeting_line(app, record[row]) })

    opponent = record[app.record_row].opponent
    if ui.is_pressed(:enter) { app.visit(opponent) }
  })
}

fn standing(app: App, who: Contestant) -> Run {
  known = app.game.known
  best = ordinal(known.best_place(who))
  if known.podium.has(who) { return Run { text: "Proved {best}", style: looks.gold } }
  if known.is_contender(who) { return Run { text: "Could be {best}", style: looks.good } }
  Run { text: "At best {best}", style: looks.faint }
}

fn meeting_line(app: App, meeting: Meeting) {
  occasion = if meeting.round is some(round) { "R{round}" } else { "re" }
  ui.styled_text(
    [
      Run { text: occasion.pad_end(4), style: looks.faint },
      if meeting.has_won {
        Run { text: "beat    " }
      } else {
        Run { text: "lost to ", style: looks.bad }
      },
      Run { text: app.name(meeting.opponent) },
    ],
    wraps: false,
  )
}
