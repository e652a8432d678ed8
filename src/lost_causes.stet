// The proof that the warning is never false: after it, no moves win, whatever the strengths are.
//
// A guess that's possible after a move was possible before it. A rematch saves at most one rematch
// of that guess's workload, a testimony saves no more than one witness in a plan would, and a
// placing saves nothing. So once every guess fails, it always will. And a game that lacks only its
// last placing has a guess with nothing left to do. Nothing calls these functions.
import ./bracket { Contestant }
import ./evidence { Evidence, Finding, findings_from }
import ./careful_play { is_ranking }
import ./game { Game, places }
import ./outlook {
  Guess, counts_differ_only_in, every_guess_fails, is_next_in_line, gets_the_warning,
}
import ./workload { Plan, Workload }

// All that the referee can be asked to do.
pub type Move =
  | rematch(Contestant, Contestant)
  | find_witness(Contestant)
  | testify(List<Contestant>)
  | award(Contestant)
  | give_up

spec fn is_lost(game: Game) -> Bool {
  game.known.podium.size < places and every_guess_fails(game.known, game.rematches_left())
}

// It's proved for every Game, and so for all the strengths that fit what the player knows.
pub fn play_on(edit game: Game, moves: [Move]) {
  proved require gets_the_warning(game)
  claim succeeds and game.known.podium.size < 4
  claim gets_the_warning(game) or game.is_over()

  for move in moves {
    invariant is_lost(game)  // This holds after the game is over too.

    match move {
      :rematch(a, b) => try_rematch(edit game, a, b)
      :find_witness(who) => try_search(edit game, who)
      :testify(picks) => try_testimony(edit game, picks)
      :award(who) => try_award(edit game, who)
      :give_up => game.give_up()
    }
  }
}

fn try_rematch(edit game: Game, a: Contestant, b: Contestant) {
  proved require is_lost(game)
  claim is_lost(game)

  spec before = game.known
  spec left = game.rematches_left()
  played = game.rematch(a, b) catch _ { return }
  spec witnesses = before.witnesses.leads.size - before.witnesses.heard
  prove every guess: Guess {
    if guess.is_possible(game.known) { guess.workload(game.known).is_too_much(left - 1, witnesses) }
  } by {
    effects_of_rematch(before, game.known, played, guess)
    a_rematch_saves_one(guess.workload(before), guess.workload(game.known), left, witnesses)
  }
}

fn try_search(edit game: Game, who: Contestant) {
  proved require is_lost(game)
  claim is_lost(game)

  spec before = game.known
  game.find_witness(who) catch _ { return }
  prove every guess: Guess {
    if guess.is_possible(game.known) {
      guess.is_possible(before) and guess.workload(game.known) == guess.workload(before)
    }
  } by {
    only_losers_change(before, game.known, [], [], guess)
  }
}

fn try_testimony(edit game: Game, picks: [Contestant]) {
  proved require is_lost(game)
  claim is_lost(game)

  spec before = game.known
  spec left = game.rematches_left()

  // allow(slow-guard): this is never run
  heard = game.testify(picks) catch _ { return }
  spec witnesses = before.witnesses.leads.size - before.witnesses.heard
  prove every guess: Guess {
    if guess.is_possible(game.known) { guess.workload(game.known).is_too_much(left, witnesses - 1) }
  } by {
    effects_of_testimony(before, game.known, heard.order, findings_from(heard.order), guess)
    a_testimony_saves_a_witness(
      guess.workload(before),
      guess.workload(game.known),
      before.podium.size + 1,
      left,
      witnesses,
    )
  }
}

fn try_award(edit game: Game, who: Contestant) {
  proved require is_lost(game)
  claim is_lost(game)

  spec before = game.known
  spec left = game.rematches_left()
  game.award(who) catch _ { return }
  proof the_last_place_is_out_of_reach(before, left, who)
  prove every guess: Guess {
    if guess.is_possible(game.known) {
      guess.is_possible(before) and guess.workload(game.known) == guess.workload(before)
    }
  } by {
    effects_of_award(before, game.known, who, guess)
  }
}

proof fn the_last_place_is_out_of_reach(known: Evidence, rematches_left: Size, who: Contestant) {
  require every_guess_fails(known, rematches_left)
  require known.witnesses.heard <= known.witnesses.leads.size
  require every other: Contestant { known.contends(other) == (other == who) }
  claim known.podium.size < 3

  [_, second, third, ..] = known.podium else return
  guess = Guess { second, third }
  witnesses = known.witnesses.leads.size - known.witnesses.heard
  prove guess.is_possible(known)
  prove guess.rivals(known, 2) == 0 and guess.rivals(known, 3) == 0
  counts_differ_only_in(
    [who],
    known.bracket.defeats.size,
    each => guess.has_rival(known, 4, each),
    _ => false,
  )
  prove guess.rivals(known, 4) <= 1
  plan = Plan { for_second: 0, for_third: 0, for_fourth: witnesses }
  prove plan.witnesses() == witnesses and guess.workload(known).rematches_needed(plan) == 0
}

proof fn effects_of_award(before: Evidence, after: Evidence, who: Contestant, guess: Guess) {
  require 1 <= before.podium.size <= 2, guess.is_possible(after)
  require every other: Contestant { before.contends(other) == (other == who) }
  require after.bracket == before.bracket, after.findings == before.findings
  require after.podium == before.podium + [who]
  claim guess.is_possible(before) and guess.workload(after) == guess.workload(before)

  prove every place in 2..=4 {
    every other: Contestant {
      guess.has_rival(after, place, other) == guess.has_rival(before, place, other)
    }
  }
}

// How far a count has fallen.
spec fn drop(before: Int, after: Int) -> Int { max(before - after, 0) }

spec fn progress(before: Workload, after: Workload) -> Int {
  drop(before.for_second, after.for_second)
    + drop(before.for_third, after.for_third)
    + drop(before.for_fourth, after.for_fourth)
    + Int(before.are_leaders_level and not after.are_leaders_level)
}

proof fn a_rematch_saves_one(before: Workload, after: Workload, rematches: Int, witnesses: Int) {
  require before.is_too_much(rematches, witnesses), progress(before, after) <= 1
  require before.are_leaders_level or not after.are_leaders_level
  claim after.is_too_much(rematches - 1, witnesses)

  // The same plan would have done before it.
  prove every plan: Plan {
    before.rematches_needed(plan) <= after.rematches_needed(plan) + 1
  }
}

proof fn effects_of_rematch(before: Evidence, after: Evidence, played: Finding, guess: Guess) {
  require after.bracket == before.bracket, after.podium == before.podium
  require after.findings == before.findings + [played], guess.is_possible(after)
  claim guess.is_possible(before) and progress(guess.workload(before), guess.workload(after)) <= 1
  claim guess.workload(before).are_leaders_level or not guess.workload(after).are_leaders_level

  only_losers_change(before, after, [played], [played.loser], guess)
}

// A rival's chances change only if she loses.
proof fn only_losers_change(
  before: Evidence,
  after: Evidence,
  added: [Finding],
  losers: [Contestant],
  guess: Guess,
) {
  require after.bracket == before.bracket, after.podium == before.podium
  require after.findings == before.findings + added, guess.is_possible(after)
  require losers.all_distinct(who => who), every finding in added { losers.has(finding.loser) }
  claim guess.is_possible(before)
  claim every who: Contestant {
    if not losers.has(who) { after.contends(who) == before.contends(who) }
  }

  claim every place in 2..=4 {
    guess.rivals(after, place) - losers.count(who => guess.has_rival(after, place, who))
      == guess.rivals(before, place) - losers.count(who => guess.has_rival(before, place, who))
  } by {
    counts_differ_only_in(
      losers,
      before.bracket.defeats.size,
      who => guess.has_rival(after, place, who),
      who => guess.has_rival(before, place, who),
    )
  }
}

// What a testimony about this place can do. It rules out four at most, all from that place. If no
// rival for that place is left, the strongest of those ruled out has a later chance.
spec fn is_testimony(before: Workload, after: Workload, place: Int) -> Bool {
  gains_third = after.for_third > before.for_third
  gains_fourth = after.for_fourth > before.for_fourth
  are_parted = before.are_leaders_level and not after.are_leaders_level
  progress(before, after) <= 4
    and (before.are_leaders_level or not after.are_leaders_level)
    and (place == 2 or (after.for_second >= before.for_second and not before.are_leaders_level))
    and (place == 3 or after.for_third >= before.for_third)
    and (place == 4 or after.for_fourth >= before.for_fourth)
    and (if are_parted and after.for_second < before.for_second { gains_fourth })
    and (if after.for_second == 0 < before.for_second {
      gains_third or (before.are_leaders_level and gains_fourth)
    })
    and (if after.for_third == 0 < before.for_third { gains_fourth })
}

spec fn with_one_more(plan: Plan, place: Int) -> Plan {
  require plan.witnesses() < 1 << 56

  match place {
    2 => Plan { ..plan, for_second: plan.for_second + 1 }
    3 => Plan { ..plan, for_third: plan.for_third + 1 }
    else => Plan { ..plan, for_fourth: plan.for_fourth + 1 }
  }
}

proof fn a_testimony_saves_a_witness(
  before: Workload,
  after: Workload,
  place: Int,
  rematches: Int,
  witnesses: Size,
) {
  require before.is_too_much(rematches, witnesses),
    2 <= place <= 4,
    is_testimony(before, after, place)
  claim after.is_too_much(rematches, witnesses - 1)

  prove every plan: Plan {
    if plan.witnesses() == witnesses - 1 {
      with_one_more(plan, place).witnesses() == witnesses
        and before.rematches_needed(with_one_more(plan, place)) <= after.rematches_needed(plan)
    }
  }
}

proof fn effects_of_testimony(
  before: Evidence,
  after: Evidence,
  order: [Contestant],
  added: [Finding],
  guess: Guess,
) {
  require is_ranking(before, after, order, added), 1 <= before.podium.size <= 3
  require order.size <= 5,
    order.all_distinct(who => who),
    every who in order { before.contends(who) }
  require guess.is_possible(after)
  claim guess.is_possible(before)
  claim is_testimony(guess.workload(before), guess.workload(after), before.podium.size + 1)

  losers = order[1..]
  only_losers_change(before, after, added, losers, guess)
  place = before.podium.size + 1
  prove every at in 1..order.size { after.has_beaten(order[at - 1], order[at]) } by {
    prove added[at - 1].loser == order[at]
  }

  prove every at in 1..order.size {
    every winner: Contestant {
      if after.has_beaten(winner, order[at]) { winner == order[at - 1] or after.podium.has(winner) }
    }
  }

  prove every who in losers { not after.contends(who) }
  prove not losers.has(guess.second)
  prove if losers.has(guess.third) { order[0] == guess.second and order[1] == guess.third }

  // Only that place loses rivals, and a later one may gain some.
  prove every other in 2..=4 {
    if other != place {
      guess.rivals(after, other)
        == guess.rivals(before, other) + losers.count(who => guess.has_rival(after, other, who))
    }
  } by {
    prove losers.count(who => guess.has_rival(before, other, who)) == 0
  }

  prove losers.count(who => guess.has_rival(before, place, who)) + Int(losers.has(guess.third)) <= 4
  prove progress(guess.workload(before), guess.workload(after)) <= 4
  if order[0] == guess.third {
    prove guess.has_rival(after, 4, losers[0])
    prove losers.count(who => guess.has_rival(after, 4, who)) > 0
    prove guess.rivals(after, 4) > guess.rivals(before, 4)
  } else if order[0] != guess.second {
    prove guess.has_rival(after, place, order[0])
    a_rival_is_counted(after, guess, place, order[0])
  } else if order[1] != guess.third {
    prove guess.has_rival(after, 3, losers[0])
    prove losers.count(who => guess.has_rival(after, 3, who)) > 0
    prove guess.rivals(after, 3) > guess.rivals(before, 3)
  } else if order.size > 2 {
    prove guess.has_rival(after, 4, losers[1])
    prove losers.count(who => guess.has_rival(after, 4, who)) > 0
    prove guess.rivals(after, 4) > guess.rivals(before, 4)
  } else {
    prove guess.rivals(after, 2) >= guess.rivals(before, 2)
  }
}

proof fn a_rival_is_counted(known: Evidence, guess: Guess, place: Int, who: Contestant) {
  require guess.has_rival(known, place, who)
  claim guess.rivals(known, place) > 0

  prove range_list(0, known.bracket.defeats.size)[who] == who
}
