// The proof that the allowance is always enough: whatever the strengths, a player who matches the
// contenders with the fewest wins is never refused, and establishes every place.
//
// The contenders stand on different rungs of a ladder that has one rung for each round. Each
// rematch raises the ladder's foot, which can happen only `rounds - 1` times for each place. Nobody
// has more wins than the number of their rung, so the next place's contenders fit on a ladder too.
import ./advice { Advice, advise, have_fewest_wins }
import ./bracket { Contestant, Rounds, field_size }
import ./evidence { Evidence, Rematch }
import ./game { Game, places, someone_contends }

// Two contestants whom the player would like to see meet.
pub type Pick = (Contestant, Contestant)

// She has a pick for each rematch. She plays it if it's careful, and otherwise takes a hint. So the
// picks cover every way to break ties, and every mix of her own moves with hints.
fn next_move(known: Evidence, rematches_left: Size, picks: [Pick]) -> Advice {
  proved require any who: Contestant { known.contends(who) }
  claim if picks.get(known.findings.size) is some((a, b)) and have_fewest_wins(known, a, b) {
    result == :rematch(a, b)
  }

  claim if result is :rematch(a, b) { have_fewest_wins(known, a, b) }
  claim if result is :award(who) {
    every other: Contestant { known.contends(other) == (other == who) }
  }

  (a, b) = picks.get(known.findings.size) else return advise(known, rematches_left)
  contenders = known.contenders()
  if a == b or not contenders.has(a) or not contenders.has(b) {
    return advise(known, rematches_left)
  }

  most_wins = max(known.wins(a), known.wins(b))
  if contenders.any(who => who != a and who != b and known.wins(who) < most_wins) {
    return advise(known, rematches_left)
  }

  :rematch(a, b)
}

pub fn play_carefully(rounds: Rounds, take strengths: List<Int>, picks: [Pick] = []) -> Game {
  require strengths.size == field_size(rounds)
  proved require strengths.all_distinct(strength => strength)
  claim succeeds and result.outcome() == :solved
  claim terminates
  claim never panics

  var game = Game.new(rounds, strengths)
  spec var ladder = first_ladder(game.known)
  proof starts_on_track(game.known)
  while game.known.podium.size < places {
    invariant not game.has_given_up
    invariant if game.known.podium.size < places { is_on_track(game.known, ladder) }
    decreases (places - game.known.podium.size, game.rematches_left())

    spec before = game.known
    proof someone_contends(game)
    match next_move(game.known, game.rematches_left(), picks) {
      :award(who) => {
        // A lone contender can be placed, even if no rematch is left.
        prove game.known.contends(who) and game.known.rules_out_all_but(who)
        game.award(who)
        proof award_stays_on_track(before, game.known, ladder, who)
        spec ladder = ladder_after_award(before, ladder, who)
      }
      :rematch(first, second) => {
        // One of them is above the ladder's foot, so the budget has room for their rematch.
        prove game.rematches_left() > 0 and not game.is_over()
        played = game.rematch(first, second)
        prove have_fewest_wins(before, second, first)
        proof rematch_stays_on_track(before, game.known, ladder, played)
        spec ladder = ladder_after_rematch(before, ladder, played)
      }
      :find_witness(who) => game.find_witness(who)
      // allow(slow-guard): there are at most five picks
      :testimony(group) => _ = game.testify(group)
    }
  }

  game
}

// Both lists are indexed by contestant.
spec data Ladder {
  // Where each contender stands.
  rungs: List<Int>,
  // The lowest rung that's still in use.
  foot: Int,
  // For someone who is ruled out, which of their conqueror's wins that was, counting from 1.
  turns: List<Int>,
}

// `loser` is waiting for `winner` to be placed, and can't be a contender until then.
spec fn waits_for(known: Evidence, loser: Contestant, winner: Contestant) -> Bool {
  loser < known.bracket.defeats.size
    and winner < known.bracket.defeats.size
    and known.has_beaten(winner, loser)
    and not known.podium.has(winner)
}

spec fn contenders_stand_apart(known: Evidence, ladder: Ladder) -> Bool {
  require ladder.rungs.size == known.bracket.defeats.size

  every a: Contestant {
    if known.contends(a) {
      ladder.foot <= ladder.rungs[a] <= known.bracket.rounds and every b: Contestant {
        if known.contends(b) and a != b { ladder.rungs[a] != ladder.rungs[b] }
      }
    }
  }
}

spec fn victims_take_turns(known: Evidence, ladder: Ladder) -> Bool {
  require ladder.turns.size == known.bracket.defeats.size

  every winner: Contestant, a: Contestant {
    if waits_for(known, a, winner) {
      1 <= ladder.turns[a] <= known.wins(winner) and every b: Contestant {
        if waits_for(known, b, winner) and a != b { ladder.turns[a] != ladder.turns[b] }
      }
    }
  }
}

// This limits the number of contenders for the next place.
spec fn records_are_short(known: Evidence, ladder: Ladder) -> Bool {
  require ladder.rungs.size == known.bracket.defeats.size

  every who: Contestant {
    if known.contends(who) { known.wins(who) <= max(ladder.rungs[who] - 1, ladder.foot) }
  }
}

// This keeps their records short in turn, which limits the contenders for the place after that.
spec fn victims_records_are_short(known: Evidence, ladder: Ladder) -> Bool {
  require ladder.turns.size == known.bracket.defeats.size

  every winner: Contestant, loser: Contestant {
    if waits_for(known, loser, winner) {
      known.wins(loser) < ladder.turns[loser] + max(ladder.foot - known.wins(winner), 0)
    }
  }
}

spec fn is_on_track(known: Evidence, ladder: Ladder) -> Bool {
  for_earlier_places = (known.podium.size - 1) * (known.bracket.rounds - 1)
  ladder.rungs.size == known.bracket.defeats.size
    and ladder.turns.size == known.bracket.defeats.size
    and known.findings.size < for_earlier_places + ladder.foot
    and contenders_stand_apart(known, ladder)
    and victims_take_turns(known, ladder)
    and (if known.podium.size <= 2 { records_are_short(known, ladder) })
    and (if known.podium.size == 1 { victims_records_are_short(known, ladder) })
}

// At first, a rung and a turn are both the round in which someone went out.
spec fn first_ladder(known: Evidence) -> Ladder {
  exits = known.bracket.defeats.map(defeat => Int(defeat?.round else 0))
  Ladder { rungs: exits, foot: 1, turns: exits }
}

proof fn starts_on_track(known: Evidence) {
  require known.findings.is_empty(), known.podium == [known.bracket.champion]
  claim is_on_track(known, first_ladder(known))

  ladder = first_ladder(known)
  prove every who, defeat in known.bracket.defeats {
    if defeat is some(exit) {
      ladder.rungs[who] == exit.round
        and known.wins(who) == exit.round - 1
        and known.has_beaten(exit.winner, who)
    }
  }
}

// Those whom `who` beat take the top rungs, in their turns.
spec fn ladder_after_award(before: Evidence, ladder: Ladder, who: Contestant) -> Ladder {
  require who < before.bracket.defeats.size

  spare = before.bracket.rounds - before.wins(who)
  Ladder { rungs: ladder.turns.map(turn => turn + spare), foot: 1, turns: ladder.turns }
}

proof fn award_stays_on_track(before: Evidence, after: Evidence, ladder: Ladder, who: Contestant) {
  require is_on_track(before, ladder), before.podium.size >= 1, before.contends(who)
  require every other: Contestant { before.contends(other) == (other == who) }
  require after.bracket == before.bracket, after.findings == before.findings
  require after.podium == before.podium + [who]
  claim if after.podium.size < places {
    is_on_track(after, ladder_after_award(before, ladder, who))
  }

  if after.podium.size >= places { return }
  next = ladder_after_award(before, ladder, who)
  prove every other in 0..before.bracket.defeats.size { after.wins(other) == before.wins(other) }
  prove before.wins(who) <= before.bracket.rounds

  // The new contenders all lost to `who`, and so had different turns.
  prove every other: Contestant {
    if after.contends(other) { waits_for(before, other, who) }
  }

  prove every winner: Contestant, loser: Contestant {
    if waits_for(after, loser, winner) { waits_for(before, loser, winner) }
  }

  prove contenders_stand_apart(after, next)
  prove victims_take_turns(after, next)
  prove if after.podium.size <= 2 { records_are_short(after, next) }
}

// The two who played leave their rungs, those below them move up, and the winner goes to the foot.
spec fn ladder_after_rematch(before: Evidence, ladder: Ladder, played: Rematch) -> Ladder {
  require before.contends(played.winner), before.contends(played.loser)
  require ladder.rungs.size == before.bracket.defeats.size, ladder.turns.size == ladder.rungs.size

  most_wins = max(before.wins(played.winner), before.wins(played.loser))
  foot = 1 + if before.podium.size <= 2 { max(ladder.foot, most_wins) } else { ladder.foot }
  (one, other) = (ladder.rungs[played.winner], ladder.rungs[played.loser])
  raised = ladder.rungs.map(rung => {
    if rung < min(one, other) { rung + 2 } else if rung < max(one, other) { rung + 1 } else { rung }
  })

  Ladder {
    rungs: raised.with_item_at(played.winner, foot),
    foot,
    turns: ladder.turns.with_item_at(played.loser, before.wins(played.winner) + 1),
  }
}

proof fn rematch_stays_on_track(
  before: Evidence,
  after: Evidence,
  ladder: Ladder,
  played: Rematch,
) {
  require is_on_track(before, ladder), have_fewest_wins(before, played.winner, played.loser)
  require after.bracket == before.bracket, after.podium == before.podium
  require after.findings == before.findings + [played.finding()]
  claim is_on_track(after, ladder_after_rematch(before, ladder, played))

  next = ladder_after_rematch(before, ladder, played)
  prove every who in 0..before.bracket.defeats.size {
    after.wins(who) == before.wins(who) + if who == played.winner { 1 } else { 0 }
  }

  prove every winner: Contestant, loser: Contestant {
    waits_for(after, loser, winner)
      == (waits_for(before, loser, winner) or played == Rematch { winner, loser })
  }

  prove every who: Contestant {
    after.contends(who) == (before.contends(who) and who != played.loser)
  }

  // The others have at least as many wins as the two who played, and so end up above the winner.
  prove every who: Contestant {
    if after.contends(who) and who != played.winner {
      next.foot < next.rungs[who] <= before.bracket.rounds
    }
  }

  prove contenders_stand_apart(after, next)
  prove victims_take_turns(after, next)
  prove if after.podium.size <= 2 { records_are_short(after, next) }
  prove if after.podium.size == 1 { victims_records_are_short(after, next) }
}

test "a careful player can need every one of the 39 rematches" {
  game = play_carefully(14, List.filled_by(16_384, line => line * 7919 % 16_384))
  expect game.outcome() == :solved and game.known.rematches_spent() == 39
}
