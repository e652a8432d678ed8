// How a careful player moves, which is also what a hint says. She matches the two contenders who
// have the fewest wins. That keeps the winner's record short, and with it the list of contenders
// for the next place. If there are witnesses, she asks them about five such contenders at a time.
import ./bracket { Contestant }
import ./evidence { Evidence }
import ./witnesses { Witnesses, max_picks }

pub type Advice =
  | award(Contestant)
  | rematch(Contestant, Contestant)
  | find_witness(Contestant)
  | testimony(List<Contestant>)

pub fn Advice.named(self) -> List<Contestant> {
  match self {
    :award(who) | :find_witness(who) => [who]
    :rematch(a, b) => [a, b]
    :testimony(picks) => picks
  }
}

// They're different contenders, and no other has fewer wins than any of them.
pub spec fn have_fewest_wins(known: Evidence, group: [Contestant]) -> Bool {
  group.all_distinct(who => who) and every who in group {
    known.contends(who) and every other: Contestant {
      if known.contends(other) and not group.has(other) { known.wins(who) <= known.wins(other) }
    }
  }
}

pub spec fn calls_for_a_witness(known: Evidence, rematches_left: Int) -> Bool {
  known.contender_count() >= 2
    and known.witnesses.heard < known.witnesses.leads.size
    and (known.contender_count() >= 5 or rematches_left == 0)
}

// It's the move that a hint would make, with ties broken in any way.
pub spec fn Advice.is_careful(self, known: Evidence, rematches_left: Int) -> Bool {
  Witnesses { leads, found, heard } = known.witnesses
  match self {
    :award(who) => known.contender_count() == 1
      and every other: Contestant { known.contends(other) == (other == who) }
    :rematch(a, b) => known.contender_count() >= 2
      and not calls_for_a_witness(known, rematches_left)
      and have_fewest_wins(known, [a, b])
    :find_witness(who) => calls_for_a_witness(known, rematches_left)
      and heard == found
      and leads.get(found)?.witness == who
    :testimony(picks) => calls_for_a_witness(known, rematches_left)
      and heard < found
      and picks.size == min(known.contender_count(), 5)
      and have_fewest_wins(known, picks)
  }
}

pub fn advise(known: Evidence, rematches_left: Size) -> Advice {
  proved require any who: Contestant { known.contends(who) }
  proved require known.witnesses.heard <= known.witnesses.found <= known.witnesses.leads.size
  claim never panics
  claim result.is_careful(known, rematches_left)

  contenders = known.contenders()
  first = contenders.min_by(who => known.wins(who)) else panic("someone deserves the open place")
  others = contenders.filter(who => who != first)
  second = others.min_by(who => known.wins(who)) else return :award(first)
  if known.witnesses.have_all_testified() or (contenders.size < max_picks and rematches_left > 0) {
    return :rematch(first, second)
  }

  if known.witnesses.waiting() == 0 and known.witnesses.open_lead() is some(lead) {
    return :find_witness(lead.witness)
  }

  :testimony(least_winning(known, contenders))
}

// Returns as many as a witness can rank.
fn least_winning(known: Evidence, take contenders: List<Contestant>) -> List<Contestant> {
  proved require contenders.all_distinct(who => who)
  proved require every who: Contestant { known.contends(who) == contenders.has(who) }
  claim never panics
  claim result.size == min((old contenders).size, 5) and have_fewest_wins(known, result)

  contenders.sort_by_int(who => known.wins(who))
  prove every who: Contestant { known.contends(who) == contenders.has(who) }
  prove every later in 0..contenders.size {
    every earlier in 0..later {
      known.wins(contenders[earlier]) <= known.wins(contenders[later])
    }
  }

  contenders.truncate(max_picks)
  contenders
}
