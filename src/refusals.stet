// The proof that a refused placing, search, pick or testimony leaves a rematch waiting, and all
// else as it was. Nothing calls these functions. On App's own methods, the claims would slow down
// the proofs in `secrecy`.
import ./app { App }
import ./bracket { Contestant }

spec fn differ_only_in_notice(before: App, after: App) -> Bool {
  identical(after, App { ..before, notice: after.notice })
}

pub fn a_refused_placing_costs_nothing(edit app: App, who: Contestant) -> Bool {
  claim if identical(app.game, old app.game) { differ_only_in_notice(old app, app) }

  // It says that the placing was accepted just when a place was given.
  claim result == (app.game.known.podium.size > old app.game.known.podium.size)

  app.nominate(who)
}

pub fn a_refused_search_costs_nothing(edit app: App, who: Contestant) {
  claim if identical(app.game, old app.game) { differ_only_in_notice(old app, app) }

  app.find_witness(who)
}

// Whether or not it's refused.
pub fn picking_changes_only_the_picks(edit app: App, who: Contestant) {
  claim differ_only_in_notice(App { ..old app, picks: app.picks }, app)

  app.toggle_pick(who)
}

pub fn a_refused_testimony_costs_nothing(edit app: App) {
  claim if identical(app.game, old app.game) { differ_only_in_notice(old app, app) }

  app.ask_witness()
}
