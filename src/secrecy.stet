// The proof that strengths stay hidden. Two games that the player can't tell apart, however their
// strengths differ, open alike. They still can't be told apart after any move, unless it ends them
// or is a rematch or a testimony that their strengths decide differently. Nothing calls these
// functions.
import random { Rng }
import ./app { App }
import ./bracket { Contestant }
import ./game { Game }

spec fn have_the_same_results(one: Game, other: Game) -> Bool {
  identical(one.known, other.known) and one.has_given_up == other.has_given_up
}

// All but the strengths are the same, down to the message, the warning, the marks and the cursor.
spec fn look_alike(one: App, other: App) -> Bool {
  have_the_same_results(one.game, other.game) and identical(one, App { ..other, game: one.game })
}

// These are all the questions that the screen asks of the referee.
pub proof fn answers_give_nothing_away(one: Game, other: Game, who: Contestant) {
  require have_the_same_results(one, other)
  claim one.outcome() == other.outcome() and one.rematches_left() == other.rematches_left()
  claim one.is_over() == other.is_over() and one.allowance() == other.allowance()
  claim if not one.is_over() {
    one.true_place(who) == other.true_place(who) and one.true_podium() == other.true_podium()
  }
}

pub fn opening_gives_nothing_away(
  draw_number: u32,
  rng: Rng,
  one: Game,
  other: Game,
  has_witnesses: Bool,
) -> (App, App) {
  proved require have_the_same_results(one, other)
  claim succeeds and look_alike(result.0, result.1)

  var one_rng = copy rng, other_rng = copy rng
  (
    App.open(draw_number, edit one_rng, one, has_witnesses),
    App.open(draw_number, edit other_rng, other, has_witnesses),
  )
}

pub fn nominating_gives_nothing_away(edit one: App, edit other: App, who: Contestant) {
  proved require look_alike(one, other)
  claim succeeds and look_alike(one, other)

  _ = one.nominate(who)
  _ = other.nominate(who)
}

pub fn a_hint_gives_nothing_away(edit one: App, edit other: App) {
  proved require look_alike(one, other)
  claim succeeds and look_alike(one, other)

  _ = one.give_hint()
  _ = other.give_hint()
}

pub fn a_rematch_tells_only_who_won(edit one: App, edit other: App, who: Contestant) {
  proved require look_alike(one, other)
  claim succeeds and one.game.known.findings.size == other.game.known.findings.size
  claim if one.game.known.findings == other.game.known.findings { look_alike(one, other) }

  one.call_to_table(who)
  other.call_to_table(who)

  // Taking the fields a few at a time keeps the search short.
  spec is_same = one.game.known.findings == other.game.known.findings
  prove if is_same { have_the_same_results(one.game, other.game) }
  prove if is_same {
    one.picks == other.picks and one.challenger == other.challenger
  }

  prove if is_same { one.shortlist_row == other.shortlist_row }
  prove if is_same { one.dialog == other.dialog }
  prove if is_same { one.notice == other.notice }
}

pub fn searching_gives_nothing_away(edit one: App, edit other: App, who: Contestant) {
  proved require look_alike(one, other)
  claim succeeds and look_alike(one, other)

  one.find_witness(who)
  other.find_witness(who)
}

pub fn picking_gives_nothing_away(edit one: App, edit other: App, who: Contestant) {
  proved require look_alike(one, other)
  claim succeeds and look_alike(one, other)

  one.toggle_pick(who)
  other.toggle_pick(who)
}

pub fn a_testimony_tells_only_its_order(edit one: App, edit other: App) {
  proved require look_alike(one, other)
  claim succeeds and one.game.known.findings.size == other.game.known.findings.size
  claim if one.game.known.findings == other.game.known.findings { look_alike(one, other) }

  one.ask_witness()
  other.ask_witness()
}
