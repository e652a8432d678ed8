import random
import ./bracket { Rounds, full_rounds }
import ./evidence { Finding }
import ./game { Game }
import ./samples { follow, game_of }

fn dealt(seed: Int, rounds: Rounds, witnesses: Size = 0) -> Game {
  game_of(rounds, samples.dealt(seed, rounds), witnesses)
}

fn played_out(take game: Game, choose: fn(Game) -> Advice) -> Game {
  while not game.is_over() { follow(edit game, choose(game)) }
  game
}

fn hint_for(game: Game) -> Advice { advise(game.known, game.rematches_left()) }

fn first_two_by(known: Evidence, key: fn(Contestant) -> Int) -> Advice {
  queue = known.contenders().sorted_by(key)
  if queue.size == 1 { :award(queue[0]) } else { :rematch(queue[0], queue[1]) }
}

test "the advice starts with those who went out first" {
  var game = Game.new(3, samples.eight)
  expect hint_for(game) == :rematch(3, 1)
  _ = game.rematch(3, 1)
  expect hint_for(game) == :rematch(3, 6)
  _ = game.rematch(3, 6)
  expect hint_for(game) == :award(3)
}

test "following the advice solves a game of any size" {
  expect played_out(dealt(each(0..5), each(2..=full_rounds)), hint_for).outcome() == :solved
}

test "pairing those with the fewest wins, as the help page suggests, works too" {
  for seed in 0..40 {
    game = played_out(
      dealt(seed, full_rounds),
      now => first_two_by(now.known, who => now.known.wins(who)),
    )
    expect game.outcome() == :solved
  }
}

test "a player who starts with the big names usually runs out of rematches" {
  var losses = 0
  for seed in 0..40 {
    game = played_out(
      dealt(seed, full_rounds),
      now => first_two_by(now.known, who => -now.known.wins(who)),
    )
    if game.outcome() == :out_of_rematches { losses += 1 }
  }

  expect losses > 20
}

type SmallRounds = Int where 2 <= it <= 8

test "pairing by fewest wins works however ties are broken" (seed: u32, rounds: SmallRounds) {
  var rng = random.new(seed), tie_breaks = List.filled_by(256, at => at)
  game = played_out(dealt(seed, rounds), now => {
    rng.shuffle(edit tie_breaks)
    first_two_by(now.known, who => 256 * now.known.wins(who) + tie_breaks[who])
  })

  expect game.outcome() == :solved
}

// How many more rematches a game takes, if every result goes against the player.
data WorstCase { by_best_play: Int, by_advice: Int }

// Tries every rematch of two contenders with both of its results, to the end of the game, and
// checks the advice in each position on the way.
fn worst_case(known: Evidence) -> WorstCase {
  contenders = known.contenders()

  // Each rematch rules out one contender, so for the last place their order doesn't matter.
  if known.open_place() == 4 {
    return WorstCase { by_best_play: contenders.size - 1, by_advice: contenders.size - 1 }
  }

  if contenders is [who] {
    return worst_case(Evidence { ..known, podium: known.podium + [who] })
  }

  left = 3 * (known.bracket.rounds - 1) - known.rematches_spent()
  advice = advise(known, max(left, 0))
  var costs = List<Int>(), advised: Int? = none
  for at, a in contenders {
    for b in contenders[..at] {
      (one, other) = (worst_case_after(known, a, b), worst_case_after(known, b, a))
      costs.push(1 + max(one.by_best_play, other.by_best_play))
      if advice == :rematch(a, b) or advice == :rematch(b, a) {
        advised = 1 + max(one.by_advice, other.by_advice)
      }
    }
  }

  worst = WorstCase {
    by_best_play: costs.min() else panic("there are two contenders"),
    by_advice: advised else panic("the advice is to match two contenders"),
  }

  if worst.by_best_play <= left { expect worst.by_advice <= left }
  worst
}

fn worst_case_after(known: Evidence, winner: Contestant, loser: Contestant) -> WorstCase {
  played = Finding { winner, loser, source: :rematch }
  worst_case(Evidence { ..known, findings: known.findings + [played] })
}

test "whichever contenders have met so far, the advice is sure to win if any pairing is" {
  rounds = each(3, 4)
  expect worst_case(dealt(each(0..3), rounds).known).by_best_play == 3 * (rounds - 1)
}

test "the advice calls for a witness while five contend, and for a rematch after that" {
  var game = game_of(6, samples.rising(6), witnesses: 2)
  for advice in [
    Advice.find_witness(0),
    :testimony([62, 61, 59, 55, 47]),
    :rematch(62, 31),
    :award(62),
  ] {
    expect hint_for(game) == advice
    follow(edit game, advice)
  }
}

test "with no rematch left, the advice is to ask a witness about however many contend" {
  var game = game_of(4, samples.rising(4), witnesses: 2)
  expect hint_for(game) == :rematch(14, 13)
  _ = game.rematch(14, 13)
  expect hint_for(game) == :find_witness(0)
  game.find_witness(0)
  expect hint_for(game) == :testimony([14, 11, 7])
}

test "following the advice solves a game with six witnesses" {
  expect played_out(dealt(each(0..40), 14, witnesses: 6), hint_for).outcome() == :solved
}
