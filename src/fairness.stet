// The proof that the allowance is always enough: whatever the strengths, a player who follows the
// advice is never refused, and establishes every place. The advice sees only the known results.
//
// No two contenders are ever at the same stage. So each rematch raises the lowest stage among them,
// which can happen only `rounds - 1` times for each place.
import ./advice { advise, are_earliest_contenders, stage_of }
import ./bracket { Contestant, Rounds, field_size }
import ./evidence { Evidence, Rematch }
import ./game { Game, places, someone_contends }

pub fn play_carefully(rounds: Rounds, take strengths: List<Int>) -> Game {
  require strengths.size == field_size(rounds)
  proved require strengths.all_distinct(strength => strength)
  claim succeeds and result.outcome() == :solved
  claim terminates
  claim never panics

  var game = Game.new(rounds, strengths)
  proof starts_on_track(game.known)
  while game.known.podium.size < places {
    invariant is_on_track(game.known) and not game.has_given_up
    decreases (places - game.known.podium.size, game.rematches_left())

    spec before = game.known
    proof someone_contends(game)
    match advise(game.known) {
      :award(who) => {
        // A lone contender can be placed, even if no rematch is left.
        prove game.known.contends(who) and game.known.rules_out_all_but(who)
        game.award(who)
        proof award_stays_on_track(before, game.known, who)
      }
      :rematch(first, second) => {
        // `first` is at an earlier stage than `second`, so the budget has room for their rematch.
        prove game.rematches_left() > 0 and not game.is_over()
        played = game.rematch(first, second)
        proof rematch_stays_on_track(before, game.known, first, second, played)
      }
    }
  }

  game
}

// `loser` is waiting for `winner` to be placed, and can't be a contender until then.
spec fn waits_for(known: Evidence, loser: Contestant, winner: Contestant) -> Bool {
  loser < known.bracket.defeats.size
    and known.has_beaten(winner, loser)
    and not known.podium.has(winner)
}

spec fn is_earliest_contender(known: Evidence, who: Contestant) -> Bool {
  known.contends(who) and every other: Contestant {
    if known.contends(other) { stage_of(known, who) <= stage_of(known, other) }
  }
}

spec fn contenders_differ(known: Evidence) -> Bool {
  every a: Contestant, b: Contestant {
    if known.contends(a) and known.contends(b) and a != b {
      stage_of(known, a) != stage_of(known, b)
    }
  }
}

// Those who will become contenders together are at different stages too.
spec fn victims_differ(known: Evidence) -> Bool {
  every winner: Contestant, a: Contestant, b: Contestant {
    if waits_for(known, a, winner) and waits_for(known, b, winner) and a != b {
      stage_of(known, a) != stage_of(known, b)
    }
  }
}

// Only the winner of the latest rematch is level with a victim, and that winner plays next.
spec fn victims_trail(known: Evidence) -> Bool {
  every winner: Contestant, loser: Contestant {
    if waits_for(known, loser, winner) {
      1 <= stage_of(known, loser) <= stage_of(known, winner)
        and (stage_of(known, loser) < stage_of(known, winner)
          or is_earliest_contender(known, winner))
    }
  }
}

spec fn is_within_budget(known: Evidence) -> Bool {
  for_earlier_places = (known.podium.size - 1) * (known.bracket.rounds - 1)
  every who: Contestant {
    if known.contends(who) {
      1 <= stage_of(known, who) <= known.bracket.rounds
        and known.rematches.size < for_earlier_places + stage_of(known, who)
    }
  }
}

spec fn is_on_track(known: Evidence) -> Bool {
  contenders_differ(known)
    and victims_differ(known)
    and victims_trail(known)
    and is_within_budget(known)
}

proof fn starts_on_track(known: Evidence) {
  require known.rematches.is_empty(), known.podium == [known.bracket.champion]
  claim is_on_track(known)

  prove every who, defeat in known.bracket.defeats {
    if defeat is some(exit) {
      stage_of(known, who) == exit.round and known.has_beaten(exit.winner, who)
    }
  }
}

proof fn award_stays_on_track(before: Evidence, after: Evidence, who: Contestant) {
  require is_on_track(before), every other: Contestant { before.contends(other) == (other == who) }
  require after.bracket == before.bracket, after.rematches == before.rematches
  require after.podium == before.podium + [who]
  claim is_on_track(after)

  prove every other: Contestant { stage_of(after, other) == stage_of(before, other) }

  // The new contenders all lost to `who`, and so are at different stages.
  prove every other: Contestant {
    if after.contends(other) { waits_for(before, other, who) }
  }

  prove every winner: Contestant, loser: Contestant {
    if waits_for(after, loser, winner) { waits_for(before, loser, winner) and winner != who }
  }

  prove contenders_differ(after)
}

proof fn rematch_stays_on_track(
  before: Evidence,
  after: Evidence,
  first: Contestant,
  second: Contestant,
  played: Rematch,
) {
  require is_on_track(before), are_earliest_contenders(before, first, second)
  require played == Rematch { winner: first, loser: second }
    or played == Rematch { winner: second, loser: first }
  require after.bracket == before.bracket, after.podium == before.podium
  require after.rematches == before.rematches + [played]
  claim is_on_track(after)

  prove after.rematches[..after.rematches.size - 1] == before.rematches
  prove every who: Contestant {
    stage_of(after, who) == stage_of(before, if who == first { second } else { who })
  }

  prove every winner: Contestant, loser: Contestant {
    waits_for(after, loser, winner)
      == (waits_for(before, loser, winner) or played == Rematch { winner, loser })
  }

  prove every who: Contestant {
    after.contends(who) == (before.contends(who) and who != played.loser)
  }

  prove is_earliest_contender(after, played.winner)

  prove every loser: Contestant {
    if waits_for(before, loser, played.winner) {
      stage_of(before, loser) < stage_of(before, second)
    }
  }

  // Only `first` has changed stage, to that of `second`, and just one of the two still contends.
  prove contenders_differ(after)
  prove victims_differ(after)
  prove victims_trail(after)
}

test "a careful player can need every one of the 39 rematches" {
  game = play_carefully(14, List.filled_by(16_384, line => line * 7919 % 16_384))
  expect game.outcome() == :solved and game.known.rematches.size == 39
}
