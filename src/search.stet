// What the screen adds for a game with witnesses.
import extra/term_ui as ui
import ./app { App }
import ./leads { Clue, head_of, section_of }
import ./looks
import ./sidebar

// This goes below the bracket, so that the record keeps its height. Searching means reading
// records.
pub fn lead_pane(app: App) {
  witnesses = app.game.known.witnesses
  who = sidebar.highlighted(app)
  ui.panel(
    "Witnesses: {witnesses.hidden()} hidden, {witnesses.waiting()} waiting",
    height: :fixed(5),
    () => {
      if witnesses.open_lead() is some(lead) {
        ui.label(
          "Lead: {described(app, :section(lead.section))}, {described(app, :exit_round(lead.round))},",
          style: looks.gold,
        )
        ui.label(
          "      {lead.details.map(clue => described(app, clue)).join(", ")}",
          style: looks.gold,
        )
      } else {
        ui.label("No lead is open.", style: looks.faint)
        ui.spacer()
      }

      is_warm = witnesses.open_lead()?.section == section_of(who)
      ui.label(
        "{app.name(who)} is {described(app, :section(section_of(who)))}.",
        style: if is_warm { looks.good } else { looks.plain },
      )
    },
  )
}

fn described(app: App, clue: Clue) -> Text {
  match clue {
    :section(section) => "in {app.name(head_of(app.bracket(), section))}'s section"
    :exit_round(round) => "out in round {round}"
    :first_name(name) => "first name {name}"
    :victim_surname(name) => if "AEIOU".has(name[0]) { "beat an {name}" } else { "beat a {name}" }
    :conqueror_exit_round(round) => "conqueror out in round {round}"
  }
}
