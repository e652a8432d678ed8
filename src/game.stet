// The referee. It alone holds the strengths, and it decides rematches, testimony and placings.
import ./bracket { Bracket, Contestant, Rounds, field_size, play_match }
import ./evidence {
  Evidence, Finding, Foregone, findings_from, order_behind, the_best_is_a_contender,
  the_last_one_left_is_the_best,
}
import ./leads { Lead }
import ./witnesses { Witnesses, max_picks }

// The champion's place, and the three that the player has to establish.
pub const places = 4

pub type Outcome = solved | out_of_rematches | gave_up

pub type Refusal =
  | game_over
  | same_contestant
  | already_placed(Contestant)
  | already_known(Foregone)
  | no_rematches_left
  | ruled_out(who: Contestant, beaten_by: Contestant)
  | not_proved(rival: Contestant)
  | no_lead_left
  | not_the_witness(Contestant)
  | no_witness_waiting
  | too_few_picks
  | too_many_picks

// The order has the strongest first.
pub data Testimony { witness: Contestant, order: List<Contestant> }

pub type Game {
  strengths: Frozen<List<Int>>,
  pub readonly known: Evidence,
  pub readonly has_given_up: Bool = false,
}
  claim @strengths.value.all_distinct(strength => strength)
  // The stronger contestant won every match and every rematch, and all testimony is true.
  claim @known.fits(@strengths.value)
  // No placing is ever wrong.
  claim is_the_true_top(@known.podium, @strengths.value)
  claim 1 <= @known.podium.size <= places and @known.podium[0] == @known.bracket.champion
  claim @known.rematches_spent() <= allowance(@known.bracket.rounds, @known.witnesses.leads.size)
  // Only those who were found have testified, and there's no more testimony than they could give.
  claim @known.findings.size <= @known.rematches_spent() + (max_picks - 1) * @known.witnesses.heard
  claim @known.witnesses.heard <= @known.witnesses.found <= @known.witnesses.leads.size
  // No move changes a strength, or takes back a result, a place or a rematch that was spent.
  claim every method {
    @strengths == old @strengths
      and @known.bracket == old @known.bracket
      and (old @known.findings).is_prefix_of(@known.findings)
      and (old @known.podium).is_prefix_of(@known.podium)
  }

  // Nor does one change a lead, or let a witness testify again. All new testimony uses one up.
  claim every method {
    identical(@known.witnesses.leads, old @known.witnesses.leads)
      and @known.witnesses.found >= old @known.witnesses.found
      and @known.witnesses.heard >= old @known.witnesses.heard
      and if @known.witnesses.heard == old @known.witnesses.heard {
        @known.findings.size - @known.rematches_spent()
          == old @known.findings.size - (old @known).rematches_spent()
      }
  }

  // Once the truth is out, play can't go on.
  claim every method {
    if (old self).is_over() { identical(self, old self) }
  }

// The podium is in order of strength, and everyone off it is weaker than everyone on it.
spec fn is_the_true_top(podium: [Contestant], strengths: [Int]) -> Bool {
  (every who in podium { who < strengths.size })
    and (every at in 1..podium.size { strengths[podium[at - 1]] > strengths[podium[at]] })
    and every who in podium {
      every other in 0..strengths.size { podium.has(other) or strengths[other] < strengths[who] }
    }
}

// With care, each place has at most one contender for each round, and a rematch rules out one.
// A testimony can rule out all of its picks but one, and so stands in for that many rematches.
pub fn allowance(rounds: Rounds, witnesses: Size = 0) -> Int {
  (places - 1) * (rounds - 1) - witnesses * (max_picks - 1)
}

pub fn Game.new(rounds: Rounds, take strengths: List<Int>) -> Game {
  require strengths.size == field_size(rounds)
  proved require strengths.all_distinct(strength => strength)
  claim result.strengths.value == old strengths and result.known.findings.is_empty()
  claim result.known.podium.size == 1 and not result.is_over()

  known = Evidence.new(Bracket.play(rounds, strengths))
  spec unplaced = Evidence { ..known, podium: [] }
  prove every who in 0..strengths.size { strengths[who] <= strengths[known.bracket.champion] } by {
    the_best_is_a_contender(unplaced, strengths, who)
  }

  Game { strengths: Frozen.of(strengths), known }
}

// Returns the same tournament with these witnesses hidden in it, and so with fewer rematches.
pub fn with_witnesses(take game: Game, take leads: List<Lead>) -> Game {
  require game.known.findings.is_empty() and not game.is_over()
  require allowance(game.known.bracket.rounds, leads.size) >= 0
  claim result.strengths == old game.strengths and result.has_given_up == old game.has_given_up
  claim identical(result.known, Evidence {
    ..old game.known,
    witnesses: Witnesses { leads: old leads },
  })

  Game { ..game, known: Evidence { ..game.known, witnesses: Witnesses { leads } } }
}

pub fn Game.allowance(self) -> Int {
  allowance(@known.bracket.rounds, @known.witnesses.leads.size)
}

pub fn Game.rematches_left(self) -> Size { @allowance() - @known.rematches_spent() }

// Returns none while the game goes on. It does so after the last rematch if a place can be claimed,
// or a witness has yet to testify.
pub fn Game.outcome(self) -> Outcome? {
  claim (result == :solved) == (@known.podium.size == 4)

  // Nobody is stopped who still has a rematch, a witness, or a place that she could claim.
  claim if result == :out_of_rematches {
    @rematches_left() == 0
      and @known.witnesses.heard == @known.witnesses.leads.size
      and every who: Contestant { not @known.rules_out_all_but(who) }
  }

  claim if result == :gave_up { @has_given_up }

  // Nor is anyone left in a game where she has no move.
  claim if result is none
      and @rematches_left() == 0
      and @known.witnesses.heard == @known.witnesses.leads.size {
    every a: Contestant, b: Contestant {
      if @known.contends(a) and @known.contends(b) { a == b }
    }
  }

  if @known.podium.size == places { return :solved }
  if @has_given_up { return :gave_up }
  if @rematches_left() > 0 or not @known.witnesses.have_all_testified() { return none }
  if @known.contenders().size > 1 { :out_of_rematches } else { none }
}

pub fn Game.is_over(self) -> Bool { @outcome() is not none }

pub proof fn someone_contends(game: Game) {
  require game.known.podium.size < places
  claim any who: Contestant { game.known.contends(who) }

  // The podium holds three at most, so one of the first four in the draw is off it.
  podium = game.known.podium
  unplaced = if not podium.has(0) {
    0
  } else if not podium.has(1) {
    1
  } else if not podium.has(2) {
    2
  } else {
    3
  }

  the_best_is_a_contender(game.known, game.strengths.value, unplaced)
}

pub spec fn Game.is_true_of_rematch(self, reason: Refusal, a: Contestant, b: Contestant) -> Bool {
  match reason {
    :game_over => @is_over()
    :same_contestant => a == b
    :already_placed(who) => (who == a or who == b) and @known.podium.has(who)
    :already_known(foregone) =>
      foregone.is_between(a, b) and @known.shows_stronger(foregone.stronger, foregone.weaker)
    :no_rematches_left => @rematches_left() == 0
    else => false
  }
}

pub fn Game.rematch(edit self, a: Contestant, b: Contestant) -> Finding {
  require a < @known.size() and b < @known.size()

  // Two contenders can always meet while the allowance lasts.
  claim if not (old self).is_over() and (old self).rematches_left() > 0 and a != b {
    if (old @known).contends(a) and (old @known).contends(b) { succeeds }
  }

  claim if fails { identical(self, old self) }
  claim if fails Refusal(reason) { @is_true_of_rematch(reason, a, b) }
  claim @strengths == old @strengths and @has_given_up == old @has_given_up
  claim identical(@known.witnesses, old @known.witnesses)
  claim if succeeds {
    ((result.winner == a and result.loser == b) or (result.winner == b and result.loser == a))
      and result.source == :rematch
      and @known.findings == old @known.findings + [result]
      and [result.winner, result.loser] == order_behind(@known.findings[old @known.findings.size..])
      and @known.bracket == old @known.bracket
      and @known.podium == old @known.podium
  }

  if @is_over() { fail Refusal.game_over }
  if a == b { fail Refusal.same_contestant }
  if @known.podium.has(a) { fail Refusal.already_placed(a) }
  if @known.podium.has(b) { fail Refusal.already_placed(b) }
  if @known.foregone_result(a, b) is some(foregone) { fail Refusal.already_known(foregone) }
  if @rematches_left() == 0 { fail Refusal.no_rematches_left }

  (winner, loser) = play_match(@strengths.value, a, b)
  played = Finding { winner, loser, source: :rematch }
  @known.findings.push(played)
  played
}

pub spec fn Game.is_true_of_search(self, reason: Refusal, suspect: Contestant) -> Bool {
  match reason {
    :game_over => @is_over()
    :no_lead_left => @known.witnesses.found == @known.witnesses.leads.size
    :not_the_witness(who) => who == suspect
      and @known.witnesses.leads.get(@known.witnesses.found) is some(lead)
      and lead.witness != who
    else => false
  }
}

// Finds the witness of the open lead, if that's who this is.
pub fn Game.find_witness(edit self, who: Contestant) {
  spec before = old @known.witnesses
  claim succeeds == (not (old self).is_over() and before.leads.get(before.found)?.witness == who)
  claim if fails { identical(self, old self) }
  claim if fails Refusal(reason) { @is_true_of_search(reason, who) }
  claim @strengths == old @strengths and @has_given_up == old @has_given_up
  claim if succeeds {
    identical(@known, Evidence {
      ..old @known,
      witnesses: Witnesses { ..before, found: before.found + 1 },
    })
  }

  if @is_over() { fail Refusal.game_over }
  lead = @known.witnesses.open_lead() else fail Refusal.no_lead_left
  if who != lead.witness { fail Refusal.not_the_witness(who) }

  @known.witnesses.found += 1
}

pub spec fn Game.is_true_of_picks(self, reason: Refusal, picks: [Contestant]) -> Bool {
  match reason {
    :game_over => @is_over()
    :already_placed(who) => picks.has(who) and @known.podium.has(who)
    :ruled_out(who, winner) =>
      picks.has(who) and @known.has_beaten(winner, who) and not @known.podium.has(winner)
    :no_witness_waiting => @known.witnesses.heard == @known.witnesses.found
    :too_few_picks => picks.size < 2
    :too_many_picks => picks.size > 5
    else => false
  }
}

// Fails unless a witness may be asked about all of these at once.
pub fn Game.check_picks(self, picks: [Contestant]) {
  require every who in picks { who < @known.size() }
  claim succeeds
    == (not @is_over() and picks.size <= 5 and every who in picks { @known.contends(who) })
  claim if fails Refusal(reason) { @is_true_of_picks(reason, picks) }

  if @is_over() { fail Refusal.game_over }
  for who in picks {
    if @known.podium.has(who) { fail Refusal.already_placed(who) }
    if @known.ruled_out_by(who).first() is some(winner) { fail Refusal.ruled_out(who, winner) }
  }

  if picks.size > max_picks { fail Refusal.too_many_picks }
}

// Has the witness who has waited longest put these contenders in order.
pub fn Game.testify(edit self, picks: [Contestant]) -> Testimony {
  require every at, who in picks { who < @known.size() and not picks[..at].has(who) }

  spec before = old @known
  claim succeeds
    == (not (old self).is_over()
      and before.witnesses.heard < before.witnesses.found
      and 2 <= picks.size <= 5
      and every who in picks { before.contends(who) })
  claim if fails { identical(self, old self) }
  claim if fails Refusal(reason) { @is_true_of_picks(reason, picks) }
  claim @strengths == old @strengths and @has_given_up == old @has_given_up

  // The order is of just the picks, and is true. It says just what the new findings do.
  claim if succeeds {
    is_permutation(result.order, picks)
      and result.order.all_distinct(who => who)
      and (every at in 1..picks.size {
        @strengths.value[result.order[at - 1]] > @strengths.value[result.order[at]]
      })
      and @known.findings == before.findings + findings_from(result.order)
      and result.order == order_behind(@known.findings[before.findings.size..])
      and @known.bracket == before.bracket
      and @known.podium == before.podium
  }

  // It uses up the first witness who hadn't testified, and no rematch.
  claim @known.rematches_spent() == before.rematches_spent()
  claim if succeeds {
    result.witness == before.witnesses.leads[before.witnesses.heard].witness
      and identical(@known.witnesses, Witnesses {
        ..before.witnesses,
        heard: before.witnesses.heard + 1,
      })
  }

  @check_picks(picks)
  if @known.witnesses.waiting() == 0 { fail Refusal.no_witness_waiting }
  if picks.size < 2 { fail Refusal.too_few_picks }

  var order = copy picks
  order.sort_by_int(who => @strengths.value[who])
  order.reverse()
  witness = @known.witnesses.leads[@known.witnesses.heard].witness
  @known.findings.append(findings_from(order))
  @known.witnesses.heard += 1
  Testimony { witness, order }
}

pub spec fn Game.is_true_of_placing(self, reason: Refusal, nominee: Contestant) -> Bool {
  match reason {
    :game_over => @is_over()
    :already_placed(who) => who == nominee and @known.podium.has(who)
    :ruled_out(who, winner) =>
      who == nominee and @known.has_beaten(winner, who) and not @known.podium.has(winner)
    :not_proved(rival) => rival != nominee and @known.contends(rival) and @known.contends(nominee)
    else => false
  }
}

// Gives the open place to `who`, if the known results prove it.
pub fn Game.award(edit self, who: Contestant) {
  require who < @known.size()
  claim succeeds == (not (old self).is_over() and (old @known).rules_out_all_but(who))
  claim if fails { identical(self, old self) }
  claim if fails Refusal(reason) { @is_true_of_placing(reason, who) }
  claim @strengths == old @strengths and identical(@known.witnesses, old @known.witnesses)
  claim if succeeds { @known.podium == old @known.podium + [who] }
  claim @known.findings == old @known.findings and @has_given_up == old @has_given_up

  // Luck plays no part: the placing would be right for any strengths that fit the results.
  claim if succeeds {
    every strengths: List<Int> {
      if (old @known).fits(strengths) { (old @known).is_best_unplaced(strengths, who) }
    }
  }

  if @is_over() { fail Refusal.game_over }
  if @known.podium.has(who) { fail Refusal.already_placed(who) }
  if @known.contenders().first_where(other => other != who) is some(rival) {
    winner = @known.ruled_out_by(who).first() else fail Refusal.not_proved(rival)
    fail Refusal.ruled_out(who, winner)
  }

  proof the_last_one_left_is_the_best(@known, @strengths.value, who)

  @known.podium.push(who)
}

// Strengths that put `who` just below the podium, and keep everyone else in the same order.
spec fn promoted(strengths: [Int], podium: [Contestant], who: Contestant) -> [Int] {
  require podium.size >= 1, podium[podium.size - 1] < strengths.size

  range_list(0, strengths.size).map(each => {
    if podium.has(each) { return strengths[each] + 2 }
    if each == who { strengths[podium[podium.size - 1]] + 1 } else { strengths[each] }
  })
}

// No placing is refused for a rival who's really ruled out. For each contender, there are strengths
// that give all the same results and places, and give that contender the open one.
pub proof fn any_contender_could_be_next(game: Game, who: Contestant) {
  require game.known.contends(who)

  spec other = promoted(game.strengths.value, game.known.podium, who)
  claim other.all_distinct(strength => strength) and game.known.fits(other)
  claim is_the_true_top(game.known.podium + [who], other)
}

pub fn Game.give_up(edit self) {
  claim @is_over() and @strengths == old @strengths and identical(@known, old @known)

  if not @is_over() { @has_given_up = true }
}

// Where `who` really stands in the whole field. It's a secret until the game is over.
pub fn Game.true_place(self, who: Contestant) -> Size? {
  claim (result is none) == not @is_over()
  claim if result is some(place) {
    place == @strengths.value.count(each => each > @strengths.value[who]) + 1
  }

  if not @is_over() { return none }
  own = @strengths.value[who]
  1 + @strengths.value.count(strength => strength > own)
}

// Who really took the places, whether or not they were proved. That's a secret too.
pub fn Game.true_podium(self) -> List<Contestant>? {
  claim (result is none) == not @is_over()
  claim if result is some(top) { top.size == 4 and is_the_true_top(top, @strengths.value) }

  // The verdict never contradicts a placing that was accepted.
  claim if result is some(top) { @known.podium.is_prefix_of(top) }

  if not @is_over() { return none }
  var field: List<Contestant> = List.filled_by(@known.size(), who => who)
  field.sort_by_int(who => @strengths.value[who])
  field.last_items(places).reversed()
}
