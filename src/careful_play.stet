// The proof that the allowance is always enough: whatever the strengths, a player who moves as the
// hints would is never refused, and establishes every place.
//
// The contenders stand on different rungs of a ladder, which at first has one for each round. Each
// finding raises the ladder's foot, which can't pass its top. Nobody has more wins than the number
// of their rung, so the next place's contenders fit on a ladder too. The three ladders have room
// for 39 findings in all. Six testimonies give 24 of them, which leaves 15 for rematches. And until
// the last witness is heard, each place takes at most three rematches, so they don't run out early.
import ./advice { Advice, advise, have_fewest_wins }
import ./bracket { Contestant, Rounds, field_size }
import ./evidence { Evidence, Finding, findings_from }
import ./game { Game, places, someone_contends, with_witnesses }
import ./leads { Lead }

// She has a choice for each number of findings. She plays it if it's careful, and otherwise takes a
// hint. So the choices cover every way to break ties, and every mix of her own moves with hints.
fn next_move(known: Evidence, rematches_left: Size, choices: [Advice]) -> Advice {
  proved require any who: Contestant { known.contends(who) }
  proved require known.witnesses.heard <= known.witnesses.found <= known.witnesses.leads.size
  claim result.is_careful(known, rematches_left)
  claim if choices.get(known.findings.size) is some(choice)
      and choice is :rematch(_, _) | :testimony(_) {
    if choice.is_careful(known, rematches_left) { result == choice }
  }

  hint = advise(known, rematches_left)
  choice = choices.get(known.findings.size) else return hint
  is_as_good = match choice {
    :rematch(a, b) => hint is :rematch(_, _) and are_least_winning(known, [a, b])
    :testimony(picks) =>
      hint is :testimony(advised) and picks.size == advised.size and are_least_winning(known, picks)
    :award(_) | :find_witness(_) => false  // These leave her no choice.
  }

  if is_as_good { choice } else { hint }
}

fn are_least_winning(known: Evidence, group: [Contestant]) -> Bool {
  claim result == have_fewest_wins(known, group)

  contenders = known.contenders()
  every at, who in group {
    contenders.has(who)
      and (every earlier in 0..at { group[earlier] != who })
      and contenders.all(other => group.has(other) or known.wins(who) <= known.wins(other))
  }
}

pub fn play_carefully(
  rounds: Rounds,
  take strengths: List<Int>,
  leads: [Lead] = [],
  choices: [Advice] = [],
) -> Game {
  require strengths.size == field_size(rounds)
  require leads.is_empty() or (rounds == 14 and leads.size == 6)
  proved require strengths.all_distinct(strength => strength)
  claim succeeds and result.outcome() == :solved
  claim if succeeds and leads.size == 6 { result.known.rematches_spent() <= 15 }
  claim terminates
  claim never panics

  var game = with_witnesses(Game.new(rounds, strengths), leads)
  spec var ladder = first_ladder(game.known)
  proof starts_on_track(game.known)
  while game.known.podium.size < places {
    invariant not game.has_given_up
    invariant game.known.bracket.rounds == rounds and game.known.witnesses.leads.size == leads.size
    invariant if game.known.podium.size < places { is_on_track(game.known, ladder) }
    invariant wastes_no_witness(game.known)
    decreases (
      places - game.known.podium.size,
      game.rematches_left(),
      leads.size - game.known.witnesses.heard,
      leads.size - game.known.witnesses.found,
    )

    spec before = game.known
    proof someone_contends(game)
    match next_move(game.known, game.rematches_left(), choices) {
      :award(who) => {
        // A lone contender can be placed, even if no rematch is left.
        prove game.known.contends(who) and game.known.rules_out_all_but(who)
        game.award(who)
        proof award_stays_on_track(before, game.known, ladder, who)
        spec ladder = ladder_after_award(before, ladder, who)
      }
      :rematch(first, second) => {
        // One of them is above the ladder's foot, so the budget has room for their rematch.
        prove before.contends(first) and before.contends(second) and first != second
        prove before.findings.size < 3 * (rounds - 1)
        prove game.rematches_left() > 0 and not game.is_over()
        played = game.rematch(first, second)
        spec order = [played.winner, played.loser]
        prove have_fewest_wins(before, order)
        prove is_ranking(before, game.known, order, [played])
        proof ranking_stays_on_track(before, game.known, ladder, order, [played])
        spec ladder = ladder_after_ranking(before, ladder, order)
      }
      :find_witness(who) => {
        game.find_witness(who)
        proof search_stays_on_track(before, game.known, ladder)
      }
      :testimony(picks) => {
        prove game.rematches_left() > 0 and picks.size == 5

        // allow(slow-guard): there are five picks
        heard = game.testify(picks)
        prove have_fewest_wins(before, heard.order)
        spec added = findings_from(heard.order)
        prove is_ranking(before, game.known, heard.order, added)
        proof ranking_stays_on_track(before, game.known, ladder, heard.order, added)
        spec ladder = ladder_after_ranking(before, ladder, heard.order)
      }
    }
  }

  game
}

// Each testimony has been about five. While more are to come, rematches are only for the last four
// contenders for a place.
spec fn wastes_no_witness(known: Evidence) -> Bool {
  known.findings.size == known.rematches_spent() + 4 * known.witnesses.heard
    and if known.witnesses.heard < known.witnesses.leads.size {
      known.rematches_spent() <= 3 * (known.podium.size - 1) + max(4 - known.contender_count(), 0)
    }
}

// Both lists are indexed by contestant.
spec data Ladder {
  // Where each contender stands.
  rungs: List<Int>,
  // The lowest rung that's still in use, and the highest.
  foot: Int,
  top: Int,
  // For someone who is ruled out, which of their conqueror's wins that was, counting from 1.
  turns: List<Int>,
}

// `loser` is waiting for `winner` to be placed, and can't be a contender until then.
spec fn waits_for(known: Evidence, loser: Contestant, winner: Contestant) -> Bool {
  loser < known.bracket.defeats.size
    and winner < known.bracket.defeats.size
    and known.has_beaten(winner, loser)
    and not known.podium.has(winner)
}

spec fn contenders_stand_apart(known: Evidence, ladder: Ladder) -> Bool {
  require ladder.rungs.size == known.bracket.defeats.size

  every a: Contestant {
    if known.contends(a) {
      ladder.foot <= ladder.rungs[a] <= ladder.top and every b: Contestant {
        if known.contends(b) and a != b { ladder.rungs[a] != ladder.rungs[b] }
      }
    }
  }
}

spec fn victims_take_turns(known: Evidence, ladder: Ladder) -> Bool {
  require ladder.turns.size == known.bracket.defeats.size

  every winner: Contestant, a: Contestant {
    if waits_for(known, a, winner) {
      1 <= ladder.turns[a] <= known.wins(winner) and every b: Contestant {
        if waits_for(known, b, winner) and a != b { ladder.turns[a] != ladder.turns[b] }
      }
    }
  }
}

// This limits the number of contenders for the next place.
spec fn records_are_short(known: Evidence, ladder: Ladder) -> Bool {
  require ladder.rungs.size == known.bracket.defeats.size

  every who: Contestant {
    if known.contends(who) { known.wins(who) <= max(ladder.rungs[who] - 1, ladder.foot) }
  }
}

// This keeps their records short in turn, which limits the contenders for the place after that. A
// testimony gives a win to most of its losers too, which is why the winner's slack counts twice.
spec fn victims_records_are_short(known: Evidence, ladder: Ladder) -> Bool {
  require ladder.turns.size == known.bracket.defeats.size

  every winner: Contestant, loser: Contestant {
    if known.contends(winner) and waits_for(known, loser, winner) {
      known.wins(loser) < ladder.turns[loser] + 2 * max(ladder.foot - known.wins(winner), 0)
    }
  }
}

// So of the first two in a testimony, either the first has some slack or the second had fewer wins.
spec fn ties_are_at_the_foot(known: Evidence, ladder: Ladder) -> Bool {
  every a: Contestant, b: Contestant {
    if known.contends(a) and known.contends(b) and a != b and known.wins(a) == known.wins(b) {
      known.wins(a) <= ladder.foot
    }
  }
}

// How many findings the places after the open one can need.
spec fn for_later_places(known: Evidence, ladder: Ladder) -> Int {
  match known.podium.size {
    1 => 2 * (ladder.top - 1)
    2 => ladder.top - 1
    else => 0
  }
}

spec fn is_on_track(known: Evidence, ladder: Ladder) -> Bool {
  ladder.rungs.size == known.bracket.defeats.size
    and ladder.turns.size == known.bracket.defeats.size
    and ladder.foot >= 1
    and known.findings.size + ladder.top - ladder.foot + for_later_places(known, ladder)
      <= 3 * (known.bracket.rounds - 1)
    and contenders_stand_apart(known, ladder)
    and victims_take_turns(known, ladder)
    and (if known.podium.size <= 2 { records_are_short(known, ladder) })
    and (if known.podium.size == 1 {
      victims_records_are_short(known, ladder) and ties_are_at_the_foot(known, ladder)
    })
}

// At first, a rung and a turn are both the round in which someone went out.
spec fn first_ladder(known: Evidence) -> Ladder {
  exits = known.bracket.defeats.map(defeat => Int(defeat?.round else 0))
  Ladder { rungs: exits, foot: 1, top: known.bracket.rounds, turns: exits }
}

proof fn starts_on_track(known: Evidence) {
  require known.findings.is_empty(), known.podium == [known.bracket.champion]
  claim is_on_track(known, first_ladder(known))

  ladder = first_ladder(known)
  prove every who, defeat in known.bracket.defeats {
    if defeat is some(exit) {
      ladder.rungs[who] == exit.round
        and known.wins(who) == exit.round - 1
        and known.has_beaten(exit.winner, who)
    }
  }
}

proof fn search_stays_on_track(before: Evidence, after: Evidence, ladder: Ladder) {
  require is_on_track(before, ladder)
  require after.bracket == before.bracket,
    after.findings == before.findings,
    after.podium == before.podium
  claim is_on_track(after, ladder) and after.contender_count() == before.contender_count()

  prove every who: Contestant { after.contends(who) == before.contends(who) }
  prove every who in 0..before.bracket.defeats.size { after.wins(who) == before.wins(who) }
  prove every winner: Contestant, loser: Contestant {
    waits_for(after, loser, winner) == waits_for(before, loser, winner)
  }
}

// Those whom `who` beat stand in their turns. For each win that she's short of the top, the next
// ladder is a rung shorter, and the one after that may be a rung longer.
spec fn ladder_after_award(before: Evidence, ladder: Ladder, who: Contestant) -> Ladder {
  require who < before.bracket.defeats.size

  spare = ladder.top - before.wins(who)
  Ladder {
    rungs: ladder.turns.map(turn => turn + 2 * spare),
    foot: 1 + 2 * spare,
    top: ladder.top + spare,
    turns: ladder.turns,
  }
}

proof fn award_stays_on_track(before: Evidence, after: Evidence, ladder: Ladder, who: Contestant) {
  require is_on_track(before, ladder), before.podium.size >= 1, before.contends(who)
  require every other: Contestant { before.contends(other) == (other == who) }
  require after.bracket == before.bracket, after.findings == before.findings
  require after.podium == before.podium + [who]
  claim if after.podium.size < places {
    is_on_track(after, ladder_after_award(before, ladder, who))
  }

  if after.podium.size >= places { return }
  next = ladder_after_award(before, ladder, who)
  prove before.wins(who) <= ladder.top

  // The new contenders all lost to `who`, and so had different turns.
  prove every other: Contestant {
    if after.contends(other) { waits_for(before, other, who) }
  }

  prove every winner: Contestant, loser: Contestant {
    if waits_for(after, loser, winner) { waits_for(before, loser, winner) }
  }

  prove victims_take_turns(after, next)
}

// A rematch or a testimony has put these contenders in order, with the strongest first.
pub spec fn is_ranking(
  before: Evidence,
  after: Evidence,
  order: [Contestant],
  added: [Finding],
) -> Bool {
  after.bracket == before.bracket
    and after.podium == before.podium
    and after.findings == before.findings + added
    and order.size >= 2
    and added.size == order.size - 1
    and every at, finding in added {
      finding.winner == order[at] and finding.loser == order[at + 1]
    }
}

spec fn most_wins(known: Evidence, group: [Contestant]) -> Int {
  require group.size >= 1, every who in group { who < known.bracket.defeats.size }
  claim every who in group { known.wins(who) <= result }
  claim any who in group { known.wins(who) == result }

  wins = known.wins(group[group.size - 1])
  if group.size == 1 { wins } else { max(wins, most_wins(known, group[..group.size - 1])) }
}

// Where a rung ends up when these are taken out, and those below them move up.
spec fn raised(rung: Int, vacated: [Int]) -> Int { rung + vacated.count(each => each > rung) }

proof fn raising_keeps_the_order(low: Int, high: Int, vacated: [Int]) {
  require low <= high, vacated.all_distinct(rung => rung)
  claim raised(low, vacated) <= raised(high, vacated)
  claim if low < high and not vacated.has(high) { raised(low, vacated) < raised(high, vacated) }
  decreases high - low

  if low == high { return }
  raising_keeps_the_order(low, high - 1, vacated)
  prove vacated.count(each => each > high - 1)
    == vacated.count(each => each > high) + vacated.count(each => each == high)
}

// Those who were ranked leave their rungs, and the strongest goes to the new foot.
spec fn ladder_after_ranking(before: Evidence, ladder: Ladder, order: [Contestant]) -> Ladder {
  require order.size >= 2, every who in order { who < before.bracket.defeats.size }
  require ladder.rungs.size == before.bracket.defeats.size, ladder.turns.size == ladder.rungs.size

  least_foot = ladder.foot + order.size - 1
  foot = if before.podium.size <= 2 {
    max(least_foot, most_wins(before, order) + 1)
  } else {
    least_foot
  }

  vacated = order.map(who => ladder.rungs[who])
  Ladder {
    rungs: ladder.rungs.map(rung => raised(rung, vacated)).with_item_at(order[0], foot),
    foot,
    top: ladder.top,
    turns: range_list(0, ladder.turns.size).map(who => {
      if order.find_where(each => each == who) is some(at) and at > 0 {
        before.wins(order[at - 1]) + 1
      } else {
        ladder.turns[who]
      }
    }),
  }
}

// What a ranking does to the wins, to who waits for whom, and to the contenders.
proof fn effects_of_ranking(
  before: Evidence,
  after: Evidence,
  order: [Contestant],
  added: [Finding],
) {
  require is_ranking(before, after, order, added), order.all_distinct(who => who)
  require every who in order { before.contends(who) }
  claim every who in 0..before.bracket.defeats.size {
    before.wins(who) <= after.wins(who) <= before.wins(who) + 1
      and (if not order.has(who) { after.wins(who) == before.wins(who) })
  }

  claim every at, who in order {
    after.wins(who) == before.wins(who) + if at < order.size - 1 { 1 } else { 0 }
  }

  claim every winner: Contestant, loser: Contestant {
    waits_for(after, loser, winner)
      == if order.find(loser) is some(at) {
        at > 0 and order[at - 1] == winner
      } else {
        waits_for(before, loser, winner)
      }
  }

  claim every who: Contestant {
    after.contends(who) == (before.contends(who) and (who == order[0] or not order.has(who)))
  }

  claim after.contender_count() < before.contender_count()

  prove every who in 0..before.bracket.defeats.size {
    after.wins(who) == before.wins(who) + added.count(finding => finding.winner == who)
  }

  prove every who: Contestant { added.count(finding => finding.winner == who) <= 1 }
  prove every at in 1..order.size { after.has_beaten(order[at - 1], order[at]) } by {
    prove added[at - 1].loser == order[at]
  }

  prove before.contends(order[1]) and not after.contends(order[1])

  everyone = range_list(0, before.bracket.defeats.size)
  count_differs_at(
    everyone,
    order[1],
    who => before.contends(who),
    who => before.contends(who) and who != order[1],
  )
  prove after.contender_count() <= everyone.count(who => before.contends(who) and who != order[1])
}

proof fn ranked_contenders_stand_apart(
  before: Evidence,
  after: Evidence,
  ladder: Ladder,
  order: [Contestant],
  added: [Finding],
) {
  require is_on_track(before, ladder),
    have_fewest_wins(before, order),
    is_ranking(before, after, order, added)

  spec next = ladder_after_ranking(before, ladder, order)
  claim contenders_stand_apart(after, next)
  claim if after.podium.size <= 2 { records_are_short(after, next) }

  effects_of_ranking(before, after, order, added)
  vacated = order.map(who => ladder.rungs[who])
  prove vacated.all_distinct(rung => rung)
  prove every rung in vacated { ladder.foot <= rung <= ladder.top }
  prove raised(ladder.foot - 1, vacated) == ladder.foot - 1 + order.size
  prove raised(ladder.top, vacated) == ladder.top
  raising_keeps_the_order(ladder.foot - 1, ladder.top, vacated)
  prove next.foot <= ladder.top

  // The others have at least as many wins as those who were ranked, and so end up above the winner.
  prove every who: Contestant {
    if before.contends(who) and not order.has(who) {
      next.foot < next.rungs[who] <= ladder.top and ladder.rungs[who] <= next.rungs[who]
    }
  } by {
    prove not vacated.has(ladder.rungs[who])
    prove next.rungs[who] == raised(ladder.rungs[who], vacated)
    raising_keeps_the_order(ladder.foot - 1, ladder.rungs[who], vacated)
    raising_keeps_the_order(ladder.rungs[who], ladder.top, vacated)
    prove most_wins(before, order) <= before.wins(who)
  }

  prove every a: Contestant, b: Contestant {
    if before.contends(a)
        and before.contends(b)
        and not order.has(a)
        and not order.has(b)
        and ladder.rungs[a] < ladder.rungs[b] {
      next.rungs[a] < next.rungs[b]
    }
  } by {
    prove not vacated.has(ladder.rungs[b])
    raising_keeps_the_order(ladder.rungs[a], ladder.rungs[b], vacated)
  }
}

proof fn ranking_stays_on_track(
  before: Evidence,
  after: Evidence,
  ladder: Ladder,
  order: [Contestant],
  added: [Finding],
) {
  require is_on_track(before, ladder),
    have_fewest_wins(before, order),
    is_ranking(before, after, order, added)
  claim is_on_track(after, ladder_after_ranking(before, ladder, order))
  claim after.contender_count() < before.contender_count()

  next = ladder_after_ranking(before, ladder, order)
  effects_of_ranking(before, after, order, added)
  ranked_contenders_stand_apart(before, after, ladder, order, added)
  prove every at in 1..order.size { next.turns[order[at]] == before.wins(order[at - 1]) + 1 }
  prove every who in 0..before.bracket.defeats.size {
    if not order.has(who) { next.turns[who] == ladder.turns[who] }
  }

  prove victims_take_turns(after, next)
  prove if after.podium.size == 1 { ties_are_at_the_foot(after, next) }
  prove if after.podium.size == 1 { victims_records_are_short(after, next) }
}
