// How a careful player moves, which is also what a hint says. She matches the two contenders who
// have the fewest wins. That keeps the winner's record short, and with it the list of contenders
// for the next place.
import ./bracket { Contestant }
import ./evidence { Evidence }

pub type Advice = award(Contestant) | rematch(Contestant, Contestant)

// They're two contenders, and no other has fewer wins than either.
pub spec fn have_fewest_wins(known: Evidence, a: Contestant, b: Contestant) -> Bool {
  known.contends(a) and known.contends(b) and a != b and every other: Contestant {
    if known.contends(other) and other != a and other != b {
      max(known.wins(a), known.wins(b)) <= known.wins(other)
    }
  }
}

pub fn advise(known: Evidence) -> Advice {
  proved require any who: Contestant { known.contends(who) }
  claim never panics
  claim if result is :award(who) {
    every other: Contestant { known.contends(other) == (other == who) }
  }

  claim if result is :rematch(first, second) { have_fewest_wins(known, first, second) }

  contenders = known.contenders()
  first = contenders.min_by(who => known.wins(who)) else panic("someone deserves the open place")
  others = contenders.filter(who => who != first)
  second = others.min_by(who => known.wins(who)) else return :award(first)
  :rematch(first, second)
}
