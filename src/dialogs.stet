// The boxes that open over the bracket, and the keys that each of them takes.
import extra/term_ui as ui
import extra/tui { Run }
import ./app { App, Dialog }
import ./bracket { Contestant }
import ./game { Outcome }
import ./looks
import ./names { max_name_size }
import ./prizes
import ./wording { ordinal }

const wide = 78

pub fn show(edit app: App, dialog: Dialog) {
  match dialog {
    :help => help(edit app)
    :help_on_witnesses => help_on_witnesses(edit app)
    :verdict => verdict(edit app)
    :confirm_giving_up => if is_confirmed(edit app, "Give up, and see the answer?") {
      app.give_up()
    }
    :confirm_quitting => if is_confirmed(edit app, "Quit? This game won't be saved.") { ui.quit() }
  }
}

const moving_keys = [
  ("arrows", "move, as do PgUp, PgDn"),
  ("+ -", "zoom in and out"),
  ("tab", "go to the next pane"),
  ("enter", "follow a name"),
  ("backspace", "go back"),
  ("1 2 3 4", "go to a proved place"),
]

const playing_keys = [
  ("space", "mark or unmark a name"),
  ("r", "on two names: a rematch"),
  ("p", "claim the next place"),
  ("h", "take a hint"),
  ("g", "give up"),
  ("q", "quit"),
]

const witness_keys = [
  ("w", "on whoever fits the lead: find her, and open the next lead"),
  ("a", "pick or unpick a contender. Esc, a rematch or a placing clears the picks"),
  ("t", "have a waiting witness put your picks in order, strongest first"),
]

// It avoids the warning's own words, which mustn't be seen in a game that can be won.
const about_the_warning = "A warning in the top row tells you when even luck can't save you."

const about_hints = "Hints are sure to win only if you follow them from your first move."

// All that the help's first page does differently in the two kinds of game.
data FirstPage { strategy: Text, prompt: Text, next_page: Dialog? }

const without_witnesses = FirstPage {
  strategy: "There are just enough rematches. Those whom the true second beats will be your suspects "
    + "for third, so match the contenders with fewest wins first.",
  prompt: "Press Enter to play.",
  next_page: none,
}

const with_witnesses = FirstPage {
  strategy: "The rematches alone are seldom enough. Six witnesses are hidden in the bracket, and "
    + "each can put five contenders in order.",
  prompt: "Press Space to read about the witnesses, or Enter to play.",
  next_page: :help_on_witnesses,
}

// At 80 by 24, one more row on either page would cover the top row, where the warning goes.
fn help(edit app: App) {
  entrants = app.bracket().size().with_commas()
  rematches = app.game.allowance()
  page = if app.has_witnesses() { with_witnesses } else { without_witnesses }
  ui.dialog("help", "Who was really second?", width: :fixed(wide), gap: 1, () => {
    ui.text(
      "{entrants} arm wrestlers fought a knockout, and silver went to the losing finalist. You "
        + "suspect that someone better met the champion early. Prove who was really 2nd, then 3rd, "
        + "then 4th, with only {rematches} rematches."
    )
    ui.text(
      "The stronger always wins, so a loss to anyone who has no place yet rules a wrestler out of "
        + "the next place. The committee accepts a name only when everyone else is ruled out."
    )
    without_blank_rows(() => {
      ui.text("{page.strategy} {about_the_warning}")
      ui.text(about_hints)
    })

    without_blank_rows(() => {
      ui.row(() => {
        key_list(moving_keys)
        key_list(playing_keys)
      })

      ui.label(page.prompt, style: looks.gold)
    })

    if page.next_page is some(next) and ui.is_pressed(:char(' ')) { app.dialog = next }
    leaving_keys(edit app)
  })
}

// The dialog's gap puts a blank row between its parts. This makes one part of several, since the
// page has no row to spare.
fn without_blank_rows(parts: fn()) { ui.column(parts) }

fn help_on_witnesses(edit app: App) {
  ui.dialog("witnesses", "The witnesses", width: :fixed(wide), gap: 1, () => {
    ui.text(
      "One lead is open at a time, and fits just one wrestler. It gives her section: the 1,024 from "
        + "whom one of the last sixteen came, named after that one. It gives the round in which she "
        + "went out, and one or two of: her first name, the surname of someone she beat in the "
        + "tournament, and the round in which her conqueror went out."
    )
    ui.text(
      "A witness whom you've found waits. Just once, and for no rematch, she'll put two to five "
        + "contenders in order. Each has then beaten the next, as in a rematch, and their records "
        + "show it as \"tes\", for testimony."
    )
    ui.text(
      "While five or more contend, ask about the five with fewest wins. Otherwise match the two with "
        + "fewest. Hints do the same, and will name a witness. You lose only if two or more contend "
        + "with no rematch left and all six heard."
    )
    key_list(witness_keys)
    ui.label("Press Space for the other rules, or Enter to play.", style: looks.gold)
    if ui.is_pressed(:char(' ')) { app.dialog = :help }
    leaving_keys(edit app)
  })
}

fn leaving_keys(edit app: App) {
  if ui.is_pressed(:enter) or ui.is_pressed(:escape) or ui.is_pressed(:char('?')) {
    app.dialog = none
  }

  if ui.is_pressed(:char('q')) { ask_to_quit(edit app) }
}

fn key_list(keys: [(Str, Str)]) {
  widest = keys.map(((key, _)) => key.size).max() else return
  ui.column(
    width: :fill,
    () => for (key, meaning) in keys {
      ui.styled_text(
        [Run { text: key.pad_end(widest + 1), style: looks.accent }, Run { text: meaning }],
        wraps: false,
      )
    },
  )
}

pub fn ask_to_quit(edit app: App) {
  if app.has_work_to_lose() { app.dialog = :confirm_quitting } else { ui.quit() }
}

fn is_confirmed(edit app: App, question: Str) -> Bool {
  var is_yes = false
  ui.dialog("confirm", question, () => {
    is_yes = ui.is_pressed(:char('y'), help: "yes")
    if ui.is_pressed(:char('n'), help: "no") or ui.is_pressed(:escape) { app.dialog = none }
    ui.key_help()
  })

  is_yes
}

table verdict_title(outcome: Outcome) -> Str {
  :solved           => "You proved it"
  :out_of_rematches => "Out of rematches"
  :gave_up          => "You gave up"
}

fn verdict(edit app: App) {
  outcome = app.game.outcome() else panic("the verdict comes after the game")
  true_podium = app.game.true_podium() else panic("the truth is out after the game")
  ui.dialog(
    "verdict",
    verdict_title(outcome),
    width: :fixed(wide),
    () => ui.column(gap: 1, padding: (1, 0), () => {
      ui.column(() => {
        ui.label("The real order, and what they were given", style: looks.gold)
        for ahead, who in true_podium { true_place_line(app, ahead + 1, who) }
      })

      ui.column(() => {
        ui.label("The committee's prizes", style: looks.gold)
        for who in prizes.medalists(app.bracket()) { medal_line(app, who) }
      })

      ui.column(() => {
        ui.text(score(app))
        ui.text(word_on_witnesses(app))
      })

      if ui.is_pressed(:enter, help: "explore the bracket") or ui.is_pressed(:escape) {
        app.dialog = none
      }

      if ui.is_pressed(:char('n'), help: "new tournament") { app.start_next() }
      if ui.is_pressed(:char('q'), help: "quit") { ui.quit() }
      ui.key_help()
    }),
  )
}

fn true_place_line(app: App, place: Size, who: Contestant) {
  standing = prizes.official_standing(app.bracket(), who)
  exit_round = app.bracket().rounds_won(who) + 1
  given: Text = if standing.medal() is some(medal) {
    medal
  } else {
    "joint {ordinal(standing.first)}, out in round {exit_round}"
  }

  ui.row(() => {
    ui.label(entry(app, ordinal(place), who, given))
    if app.game.known.podium.has(who) {
      ui.label("proved", style: looks.good)
    } else {
      ui.label("not proved", style: looks.bad)
    }
  })
}

fn medal_line(app: App, who: Contestant) {
  standing = prizes.official_standing(app.bracket(), who)
  medal = standing.medal() else panic("every semi-finalist has a medal")
  true_place = app.game.true_place(who) else panic("the truth is out after the game")
  error = standing.places_too_high(true_place)
  ui.row(() => {
    ui.label(entry(app, medal, who, "really {ordinal(true_place)}"))
    if error == 0 { return ui.label("deserved", style: looks.good) }
    direction = if error > 0 { "high" } else { "low" }
    ui.label("{error.abs().with_noun("place", "places")} too {direction}", style: looks.bad)
  })
}

fn entry(app: App, rank: Str, who: Contestant, detail: Str) -> Text {
  "{rank.pad_end(7)}{app.name(who).pad_end(max_name_size + 2)}{detail.pad_end(31)}"
}

fn score(app: App) -> Text {
  spent = app.game.known.rematches_spent()
  hints = app.hints.size.with_noun("hint", "hints")
  "Draw {app.draw_number}: you used {spent} of {app.game.allowance()} rematches, and {hints}."
}

fn word_on_witnesses(app: App) -> Text {
  if not app.has_witnesses() {
    return "For a game in which you have to search, start with --witnesses."
  }

  "{app.game.known.witnesses.heard.with_noun("witness", "witnesses")} testified."
}
