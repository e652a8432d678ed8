// How a careful player moves, which is also what a hint says. She replays the bracket without those
// who are placed: the two contenders who went out earliest meet, and the winner goes on to the
// next. That keeps the winner's record short, and with it the list of contenders for the next
// place.
import ./bracket { Contestant, Defeat }
import ./evidence { Evidence, Rematch, stay_in_field }

pub type Advice = award(Contestant) | rematch(Contestant, Contestant)

// The round in which `who` last played, where a rematch stands in for the later of the rounds that
// its two sides had reached.
pub spec fn stage(defeats: [Defeat?], rematches: [Rematch], who: Int) -> Int {
  last = rematches.last() else {
    return if defeats.get(who) is some(some(defeat)) { defeat.round } else { 0 }
  }

  earlier = rematches[..rematches.size - 1]
  if who != last.winner and who != last.loser { return stage(defeats, earlier, who) }
  max(stage(defeats, earlier, last.winner), stage(defeats, earlier, last.loser))
}

pub spec fn stage_of(known: Evidence, who: Int) -> Int {
  stage(known.bracket.defeats, known.rematches, who)
}

fn stages(defeats: [Defeat?], rematches: [Rematch]) -> List<Int> {
  proved require stay_in_field(rematches, defeats.size)
  claim result.size == defeats.size
  claim every who, round in result { round == stage(defeats, rematches, who) }

  var reached: List<Int> = defeats.map(defeat => defeat?.round else 0)
  for played, rematch in rematches {
    invariant every who, round in reached { round == stage(defeats, rematches[..played], who) }

    later = max(reached[rematch.winner], reached[rematch.loser])
    reached[rematch.winner] = later
    reached[rematch.loser] = later
  }

  reached
}

pub spec fn are_earliest_contenders(
  known: Evidence,
  first: Contestant,
  second: Contestant,
) -> Bool {
  known.contends(first)
    and known.contends(second)
    and first != second
    and stage_of(known, first) <= stage_of(known, second)
    and every other: Contestant {
      if known.contends(other) and other != first {
        stage_of(known, second) <= stage_of(known, other)
      }
    }
}

pub fn advise(known: Evidence) -> Advice {
  proved require stay_in_field(known.rematches, known.size())
  proved require any who: Contestant { known.contends(who) }
  claim never panics
  claim if result is :award(who) {
    every other: Contestant { known.contends(other) == (other == who) }
  }

  claim if result is :rematch(first, second) { are_earliest_contenders(known, first, second) }

  reached = stages(known.bracket.defeats, known.rematches)
  contenders = known.contenders()
  earliest = contenders.min_by(who => reached[who]) else panic("someone deserves the open place")
  others = contenders.filter(who => who != earliest)
  next = others.min_by(who => reached[who]) else return :award(earliest)
  :rematch(earliest, next)
}
