// The box that shows the open lead, in a game with witnesses.
import extra/term_ui as ui
import ./app { App }
import ./leads { Clue, section_of }
import ./looks
import ./sidebar
import ./wording { described, in_section }

// This goes below the bracket, so that the record keeps its height. Searching means reading
// records.
pub fn show(app: App) {
  witnesses = app.game.known.witnesses
  who = sidebar.highlighted(app)
  ui.panel(
    "Witnesses: {witnesses.hidden()} hidden, {witnesses.waiting()} waiting",
    height: :fixed(5),
    () => {
      if witnesses.open_lead() is some(lead) {
        whereabouts = clues_in_words(app, [:section(lead.section), :exit_round(lead.round)])
        ui.label("Lead: {whereabouts},", style: looks.gold)
        ui.label("      {clues_in_words(app, lead.details)}", style: looks.gold)
      } else {
        ui.label("No lead is open.", style: looks.faint)
        ui.spacer()
      }

      is_warm = witnesses.open_lead()?.section == section_of(who)
      ui.label(
        "{app.name(who)} is {in_section(app.names.value, app.bracket(), section_of(who))}.",
        style: if is_warm { looks.good } else { looks.plain },
      )
    },
  )
}

fn clues_in_words(app: App, clues: [Clue]) -> Text {
  clues.map(clue => described(app.names.value, app.bracket(), clue)).join(", ")
}
