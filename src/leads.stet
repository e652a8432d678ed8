// Chooses the witnesses, and describes each by a lead. Only the bracket and the names are known
// here, so a lead can't give a strength away.
import random { Rng }
import ./bracket { Bracket, Contestant, full_rounds }
import ./names { first_name, surname }

// The rounds in which the witnesses went out, in the order of their leads.
const exit_rounds: List<Size> = [7, 7, 6, 6, 5, 4]

// This many rounds bring each section of 1,024 down to one of the last sixteen.
pub const section_rounds = 10
const sections = 16

// Sections count from 0, at the top of the draw.
pub fn section_of(who: Contestant) -> Size { who >> section_rounds }

// The one of the last sixteen whose name a section goes by.
pub fn head_of(bracket: Bracket, section: Size) -> Contestant {
  bracket.survivors_of(section_rounds)[section]
}

pub type Clue =
  | section(Size)
  | exit_round(Size)
  | first_name(Text)
  | victim_surname(Text)
  | conqueror_exit_round(Size)

pub fn Clue.fits(self, bracket: Bracket, names: [Text], who: Contestant) -> Bool {
  match self {
    :section(section) => section_of(who) == section
    :exit_round(round) => bracket.defeats[who]?.round == round
    :first_name(name) => first_name(names[who]) == name
    :victim_surname(name) => bracket.victims(who).any(victim => surname(names[victim]) == name)
    :conqueror_exit_round(round) =>
      bracket.defeats[who] is some(defeat) and bracket.defeats[defeat.winner]?.round == round
  }
}

// The details are the one or two clues that follow the section and the round.
pub data Lead { witness: Contestant, section: Size, round: Size, details: List<Clue> }

// Returns the first clue that `who` doesn't fit, or none if she fits the whole lead.
pub fn Lead.failed_clue(self, bracket: Bracket, names: [Text], who: Contestant) -> Clue? {
  claim if result is some(clue) {
    not clue.fits(bracket, names, who)
      and (clue == :section(@section) or clue == :exit_round(@round) or @details.has(clue))
  }

  for clue in [Clue.section(@section), :exit_round(@round)] {
    if not clue.fits(bracket, names, who) { return clue }
  }

  @details.first_where(clue => not clue.fits(bracket, names, who))
}

fn Lead.fits_only_its_witness(self, bracket: Bracket, names: [Text]) -> Bool {
  every who in 0..bracket.size() {
    (@failed_clue(bracket, names, who) is none) == (who == @witness)
  }
}

type Detail = first_name | victim_surname | conqueror_exit_round

// Every way to choose one or two kinds of detail. There's one for each witness.
const mixes: List<List<Detail>> = [
  [:first_name],
  [:victim_surname],
  [:conqueror_exit_round],
  [:first_name, :victim_surname],
  [:first_name, :conqueror_exit_round],
  [:victim_surname, :conqueror_exit_round],
]

// The lead is to someone who went out in its section and round, and not to the champion.
spec fn Lead.is_to_a_suspect(self, bracket: Bracket) -> Bool {
  @witness / 1024 == @section
    and bracket.defeats.get(@witness) is some(some(defeat))
    and defeat.round == @round
    and defeat.winner != bracket.champion
}

pub fn invent(edit rng: Rng, bracket: Bracket, names: [Text]) -> List<Lead> {
  require bracket.rounds == full_rounds and names.size == bracket.size()
  claim result.size == 6 and result.all_distinct(lead => lead.section)
  claim every at, lead in result { lead.round == [7, 7, 6, 6, 5, 4][at] }
  claim every lead in result {
    lead.is_to_a_suspect(bracket) and 1 <= lead.details.size <= 2
  }

  claim every lead in result { lead.fits_only_its_witness(bracket, names) }

  var section_order: List<Size> = List.filled_by(sections, section => section)
  var mix_order = copy mixes
  rng.shuffle(edit section_order)
  rng.shuffle(edit mix_order)

  var leads = List<Lead>()
  for at, round in exit_rounds {
    leads.push(lead_in(edit rng, bracket, names, section_order[at], round, mix_order[at]))
  }

  leads
}

// Returns a lead to someone who went out in this section and round, and not to the champion.
fn lead_in(
  edit rng: Rng,
  bracket: Bracket,
  names: [Text],
  section: Size,
  round: Size,
  mix: [Detail],
) -> Lead {
  claim result.section == section and result.round == round and result.is_to_a_suspect(bracket)
  claim result.details.size == mix.size or result.details.size == 1
  claim result.fits_only_its_witness(bracket, names)

  var suspects = bracket.survivors_of(round - 1).filter(who => {
    section_of(who) == section
      and bracket.defeats[who] is some(defeat)
      and defeat.round == round
      and defeat.winner != bracket.champion
  })

  rng.shuffle(edit suspects)

  // Names might be shared by all of them, but the conqueror's round always singles someone out.
  for kinds in [mix, [Detail.conqueror_exit_round][..]] {
    for witness in suspects {
      details = kinds.map(kind => describe(edit rng, bracket, names, witness, kind))
      lead = Lead { witness, section, round, details }
      if lead.fits_only_its_witness(bracket, names) { return lead }
    }
  }

  panic("whoever lost a section's last match beat just one of them")
}

fn describe(edit rng: Rng, bracket: Bracket, names: [Text], who: Contestant, kind: Detail) -> Clue {
  match kind {
    :first_name => :first_name(first_name(names[who]))
    :victim_surname => {
      victim = rng.choice(bracket.victims(who)) else panic("a witness won her first match")
      :victim_surname(surname(names[victim]))
    }
    :conqueror_exit_round => {
      defeat = bracket.defeats[who] else panic("a witness isn't the champion")
      :conqueror_exit_round(bracket.rounds_won(defeat.winner) + 1)
    }
  }
}
