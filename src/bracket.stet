// The knockout tournament, as the public saw it. A Bracket holds results and no strengths.

// The real tournament has 16,384 contestants. Tests play smaller ones too.
pub const full_rounds = 14

pub type Rounds = Int where 2 <= it <= full_rounds

// Contestants are known by their lines in the draw, counting from 0.
pub type Contestant = Size

pub fn field_size(rounds: Rounds) -> Size { 1 << rounds }

// How a contestant went out. Rounds count from 1.
pub data Defeat { winner: Contestant, round: Size }

pub type Bracket {
  pub readonly rounds: Rounds,
  pub readonly champion: Contestant,
  // Indexed by contestant.
  pub readonly defeats: List<Defeat?>,
  // Who was left after each round, from the top of the draw. Round 0 is the whole field.
  survivors: List<List<Contestant>>,
}
  claim @defeats.size == field_size(@rounds) and @champion < @defeats.size
  // The champion alone is unbeaten.
  claim every loser, defeat in @defeats { (defeat is none) == (loser == @champion) }
  claim is_knockout(@defeats, @rounds)
  claim @survivors.size == @rounds + 1
  claim every played in 0..@rounds { pairs_off(@survivors[played], played, @defeats) }

// Whoever won the next round stood beside the one whom they knocked out in it.
spec fn pairs_off(standing: [Contestant], played: Size, defeats: [Defeat?]) -> Bool {
  every who in 0..defeats.size {
    if not (defeats[who] is some(defeat) and defeat.round <= played + 1) {
      standing.get(beside(who >> played)) is some(victim)
        and victim < defeats.size
        and defeats[victim] == Defeat { winner: who, round: played + 1 }
    }
  }
}

spec fn beside(at: Int) -> Int {
  if at % 2 == 0 { at + 1 } else { at - 1 }
}

// Nobody plays on after losing, and nobody wins twice in one round.
pub spec fn is_knockout(defeats: [Defeat?], rounds: Int) -> Bool {
  every loser in 0..defeats.size {
    if defeats[loser] is some(defeat) {
      1 <= defeat.round <= rounds
        and defeat.winner < defeats.size
        and (if defeats[defeat.winner] is some(later) { later.round > defeat.round })
        and every other in 0..defeats.size {
          if defeats[other] == defeat { other == loser }
        }
    }
  }
}

pub spec fn stronger_always_won(defeats: [Defeat?], strengths: [Int]) -> Bool {
  defeats.size == strengths.size and every loser in 0..defeats.size {
    if defeats[loser] is some(defeat) {
      defeat.winner < strengths.size and strengths[defeat.winner] > strengths[loser]
    }
  }
}

// Returns the winner and then the loser.
pub fn play_match(strengths: [Int], a: Contestant, b: Contestant) -> (Contestant, Contestant) {
  if strengths[a] > strengths[b] { (a, b) } else { (b, a) }
}

spec fn lists_the_unbeaten(standing: [Contestant], defeats: [Defeat?]) -> Bool {
  standing.all_distinct(who => who)
    and (every who in standing { who < defeats.size and defeats[who] is none })
    and every who in 0..defeats.size {
      if defeats[who] is none { standing.has(who) }
    }
}

// Plays neighbors against each other, and returns the winners.
fn play_round(
  strengths: [Int],
  round: Size,
  standing: [Contestant],
  edit defeats: List<Defeat?>,
) -> List<Contestant> {
  proved require strengths.all_distinct(strength => strength)
  proved require round >= 1 and standing.size % 2 == 0
  proved require lists_the_unbeaten(standing, defeats)
  proved require is_knockout(defeats, round - 1) and stronger_always_won(defeats, strengths)
  claim result.size == standing.size / 2 and lists_the_unbeaten(result, defeats)
  claim is_knockout(defeats, round) and stronger_always_won(defeats, strengths)
  claim every who, earlier in old defeats {
    if earlier is not none { defeats[who] == earlier }
  }

  claim every pair, winner in result {
    (winner == standing[2 * pair] and defeats[standing[2 * pair + 1]] == Defeat { winner, round })
      or (winner == standing[2 * pair + 1]
        and defeats[standing[2 * pair]] == Defeat { winner, round })
  }

  claim every who, earlier in old defeats {
    if earlier is none and defeats[who] is some(defeat) { defeat.round == round }
  }

  var winners = List<Contestant>()
  for pair in 0..standing.size / 2 {
    invariant every at in 2 * pair..standing.size {
      defeats[standing[at]] is none and not defeats.has(Defeat { winner: standing[at], round })
    }

    invariant every at in 0..2 * pair {
      if defeats[standing[at]] is none { winners[at / 2] == standing[at] }
    }

    invariant every who in 0..defeats.size {
      if defeats[who] is none { standing.has(who) }
    }

    (winner, loser) = play_match(strengths, standing[2 * pair], standing[2 * pair + 1])
    defeats[loser] = Defeat { winner, round }
    winners.push(winner)
  }

  winners
}

pub fn Bracket.play(rounds: Rounds, strengths: [Int]) -> Bracket {
  require strengths.size == field_size(rounds)
  proved require strengths.all_distinct(strength => strength)
  claim result.rounds == rounds and stronger_always_won(result.defeats, strengths)

  var defeats: List<Defeat?> = List.filled(strengths.size, none)
  var standing: List<Contestant> = List.filled_by(strengths.size, who => who)
  var survivors = List<List<Contestant>>()
  for played in 0..rounds {
    invariant standing.size == 1 << (rounds - played) and lists_the_unbeaten(standing, defeats)
    invariant every at, who in standing { who >> played == at }
    invariant survivors.size == played

    winners = play_round(strengths, played + 1, standing, edit defeats)
    prove every at, who in winners { who >> played == 2 * at or who >> played == 2 * at + 1 }
    survivors.push(replace(edit standing, winners))
  }

  survivors.push(standing)
  Bracket { rounds, champion: standing[0], defeats, survivors }
}

pub fn Bracket.size(self) -> Size { @defeats.size }

pub fn Bracket.survivors_of(self, round: Size) -> [Contestant] { @survivors[round] }

pub fn Bracket.rounds_won(self, who: Contestant) -> Size {
  if @defeats[who] is some(defeat) { defeat.round - 1 } else { @rounds }
}

// Returns those whom `who` knocked out, from the first round on.
pub fn Bracket.victims(self, who: Contestant) -> List<Contestant> {
  claim result.size == @rounds_won(who)
  claim every earlier, victim in result {
    victim < @size() and @defeats[victim] == Defeat { winner: who, round: earlier + 1 }
  }

  List.filled_by(@rounds_won(who), round => @survivors[round][(who >> round) ^ 1])
}
