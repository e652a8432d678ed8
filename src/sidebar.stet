// The panes beside the bracket.
import extra/term_ui as ui
import extra/tui { Run }
import ./app { App }
import ./bracket { Contestant }
import ./evidence { Meeting }
import ./keyboard
import ./looks
import ./names { max_name_size }
import ./wording { ordinal }

pub const width = 28

// Lists the matches of the contestant who is under the bracket's cursor.
pub fn record_pane(edit app: App) {
  subject = app.subject()
  record = app.game.known.record_of(subject)
  ui.panel(copy app.name(subject), height: :fill, () => {
    ui.styled_text([standing(app, subject)], wraps: false)
    app.record_row =
      ui.list("record", record.size, app.record_row, row => meeting_line(app, record[row]))
    keyboard.record_keys(edit app, record[app.record_row].opponent, record.size)
  })
}

fn standing(app: App, who: Contestant) -> Run {
  if app.game.true_place(who) is some(place) {
    return Run { text: "Really {ordinal(place)}", style: looks.gold }
  }

  known = app.game.known
  best = ordinal(known.best_place(who))
  if known.podium.has(who) { return Run { text: "Proved {best}", style: looks.gold } }
  if known.is_contender(who) { return Run { text: "Could be {best}", style: looks.good } }
  Run { text: "At best {best}", style: looks.faint }
}

fn meeting_line(app: App, meeting: Meeting) {
  occasion: Text = match meeting.occasion {
    :round(round) => "R{round}"
    :inquiry(:rematch) => "re"
    :inquiry(:testimony) => "tes"
  }

  ui.styled_text(
    [
      Run { text: occasion.pad_end(4), style: looks.faint },
      if meeting.has_won {
        Run { text: "beat    " }
      } else {
        Run { text: "lost to ", style: looks.bad }
      },
      looks.badge(app, meeting.opponent),
      Run { text: app.name(meeting.opponent) },
    ],
    wraps: false,
  )
}

pub fn shortlist_pane(edit app: App) {
  shortlist = app.shortlist()
  ui.panel("Shortlist", height: :fill, () => {
    if shortlist.is_empty() {
      return ui.text("Press Space on a name to mark it.", style: looks.faint)
    }

    app.shortlist_row = ui.list(
      "shortlist",
      shortlist.size,
      app.shortlist_row,
      row => shortlist_line(app, shortlist[row]),
    )
    keyboard.list_keys(edit app, shortlist[app.shortlist_row])
  })
}

fn shortlist_line(app: App, who: Contestant) {
  style = if app.game.known.is_contender(who) { looks.plain } else { looks.faint }
  name = Run { text: app.name(who).pad_end(max_name_size + 1), style }
  remark = Run { text: shortlist_remark(app, who), style: looks.faint }
  ui.styled_text([looks.badge(app, who), name, remark], wraps: false)
}

fn shortlist_remark(app: App, who: Contestant) -> Text {
  if app.game.true_place(who) is some(place) { return ordinal(place) }
  if not app.game.known.is_contender(who) { return "ruled out" }
  app.game.known.wins(who).with_noun("win", "wins")
}

// The name that the keys would act on. A list brings its row back into range only as it's drawn,
// which may be after this is called.
pub fn highlighted(app: App) -> Contestant {
  if ui.has_focus("record") {
    record = app.game.known.record_of(app.subject())
    return record[min(app.record_row, record.size - 1)].opponent
  }

  if ui.has_focus("shortlist")
      and app.shortlist().first_items(app.shortlist_row + 1).last() is some(who) {
    return who
  }

  app.subject()
}
