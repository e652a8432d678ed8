// How a careful player moves, which is also what a hint says. She matches the two contenders who
// have the fewest wins. That keeps the winner's record short, and with it the list of contenders
// for the next place. If there are witnesses, she asks them about five such contenders at a time.
import ./bracket { Contestant }
import ./evidence { Evidence }
import ./witnesses { max_picks }

pub type Advice =
  | award(Contestant)
  | rematch(Contestant, Contestant)
  | find_witness(Contestant)
  | testimony(List<Contestant>)

pub fn Advice.named(self) -> List<Contestant> {
  match self {
    :award(who) | :find_witness(who) => [who]
    :rematch(a, b) => [a, b]
    :testimony(picks) => picks
  }
}

// They're two contenders, and no other has fewer wins than either.
pub spec fn have_fewest_wins(known: Evidence, a: Contestant, b: Contestant) -> Bool {
  known.contends(a) and known.contends(b) and a != b and every other: Contestant {
    if known.contends(other) and other != a and other != b {
      max(known.wins(a), known.wins(b)) <= known.wins(other)
    }
  }
}

pub fn advise(known: Evidence, rematches_left: Size) -> Advice {
  proved require any who: Contestant { known.contends(who) }
  claim never panics
  claim if result is :award(who) {
    every other: Contestant { known.contends(other) == (other == who) }
  }

  claim if result is :rematch(first, second) { have_fewest_wins(known, first, second) }

  contenders = known.contenders()
  first = contenders.min_by(who => known.wins(who)) else panic("someone deserves the open place")
  others = contenders.filter(who => who != first)
  second = others.min_by(who => known.wins(who)) else return :award(first)
  if known.witnesses.have_all_testified() or (contenders.size < max_picks and rematches_left > 0) {
    return :rematch(first, second)
  }

  if known.witnesses.waiting() == 0 and known.witnesses.open_lead() is some(lead) {
    return :find_witness(lead.witness)
  }

  var picks = contenders
  picks.sort_by_int(who => known.wins(who))
  picks.truncate(max_picks)
  :testimony(picks)
}
