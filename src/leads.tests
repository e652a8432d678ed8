import ./app { App }
import ./draw
import ./model { Match, Model }
import ./names

// Those who went out in the lead's round and section, and fit its details. It goes by the model's
// list of matches, and not by the rules.
fn fitting(lead: Lead, model: Model, all_names: [Text]) -> List<Match> {
  losses =
    model.matches.filter(each => each.round == lead.round and each.loser / 1024 == lead.section)
  expect losses.size == 1024 >> lead.round
  losses.filter(loss => lead.details.all(clue => match clue {
    :first_name(name) => all_names[loss.loser].starts_with("{name} ")
    :victim_surname(name) => model.matches.any(
      each => each.winner == loss.loser and all_names[each.loser].ends_with(" {name}")
    )
    :conqueror_exit_round(round) =>
      model.matches.any(each => each.loser == loss.winner and each.round == round)
    :section(_) | :exit_round(_) => panic("that isn't a detail")
  }))
}

fn checked_leads(edit rng: Rng, strengths: [Int], all_names: [Text]) -> List<Lead> {
  model = Model.new(strengths)
  leads = invent(edit rng, Bracket.play(14, strengths), all_names)
  expect leads.map(lead => lead.round) == [7, 7, 6, 6, 5, 4]
  expect Set.of(leads.map(lead => lead.section)).size == 6
  for lead in leads {
    [loss] = fitting(lead, model, all_names) else panic("one wrestler should fit {lead}")
    expect loss.loser == lead.witness and loss.winner != model.podium[0]
    expect 1 <= lead.details.size <= 2
  }

  leads
}

fn kinds_in(lead: Lead) -> Text { lead.details.map(clue => copy "{clue}".cut('(').0).join(" ") }

test "each lead fits one wrestler, and no two have the same kinds of clue" {
  var rng = random.new(each(0..40))
  strengths = draw.deal(edit rng, 14)
  all_names = names.invent(edit rng, 16_384)
  leads = checked_leads(edit rng, strengths, all_names)
  expect Set.of(leads.map(lead => kinds_in(lead))).size == 6
}

test "a witness is singled out even if everyone has the same name" {
  var rng = random.new(each(0..4))
  strengths = draw.deal(edit rng, 14)
  _ = checked_leads(edit rng, strengths, List.filled(16_384, "Ada Ashby"))
}

test "a draw has the same names and results in both kinds of game, and always the same leads" {
  (plain, hunt) = (App.new(12), App.new(12, has_witnesses: true))
  expect plain.names.value == hunt.names.value and plain.bracket().defeats == hunt.bracket().defeats
  expect hunt.game.known.witnesses == App.new(12, has_witnesses: true).game.known.witnesses
}
