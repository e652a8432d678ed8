import random
import ./bracket { full_rounds }
import ./samples

fn eight() -> Game { Game.new(3, samples.eight) }

expect allowance(full_rounds) == 39 and allowance(full_rounds, 6) == 15

test "a first-round loser is proved to be second" {
  var game = eight()
  expect game.rematch(1, 3) == Finding { winner: 3, loser: 1, source: :rematch }
  expect game.rematch(3, 6) == Finding { winner: 3, loser: 6, source: :rematch }
  game.award(3)
  _ = game.rematch(1, 6)
  game.award(1)
  _ = game.rematch(0, 6)
  expect game.outcome() is none and game.true_place(6) is none
  game.award(6)
  expect game.outcome() == :solved and game.rematches_left() == 2
  expect game.true_place(2) == 1 and game.true_place(6) == 4 and game.true_place(4) == 8
}

test "a right guess is refused just as a wrong one is" {
  var game = eight()
  expect game.award(3) fails :not_proved(1)
  expect game.award(6) fails :not_proved(1)
  expect game.award(7) fails :ruled_out(7, 6)
  expect game.award(2) fails :already_placed(2)
}

test "a rematch that could teach nothing is refused, and costs nothing" {
  var game = eight()
  expect game.rematch(1, 1) fails :same_contestant
  expect game.rematch(1, 2) fails :already_placed(2)
  expect game.rematch(2, 1) fails :already_placed(2)
  expect game.rematch(4, 6) fails :already_known(Foregone { stronger: 6, weaker: 4 })
  expect game.rematch(6, 7) fails :already_known(Foregone { stronger: 6, weaker: 7 })
  expect game.rematches_left() == 6
}

test "a place that the last rematch proved can still be claimed" {
  var game = eight()
  for (a, b) in [(4, 7), (5, 7), (0, 7), (0, 6), (1, 3), (3, 6)] { _ = game.rematch(a, b) }
  expect game.outcome() is none
  expect game.rematch(1, 6) fails :no_rematches_left
  game.award(3)
  expect game.outcome() == :out_of_rematches
  game.give_up()
  expect game.outcome() == :out_of_rematches
}

test "nothing more can be played once the truth is out" {
  var game = eight()
  for (a, b) in [(1, 3), (3, 6)] { _ = game.rematch(a, b) }
  expect game.true_podium() is none
  game.give_up()
  expect game.true_podium() == [2, 3, 1, 6]
  expect game.outcome() == :gave_up and game.true_place(3) == 2
  expect game.rematch(1, 6) fails :game_over
  expect game.award(3) fails :game_over
}

// A match of the tournament, or a rematch.
data Win { winner: Contestant, loser: Contestant }

// A plain model of "ruled out". It tries every order of the eight that begins with `order` and puts
// no loser above their winner, and notes who can stand in each place.
fn try_orders(results: [Win], edit order: List<Contestant>, edit possible: List<Set<Int>>) {
  if order.size == 8 {
    for place, who in order { possible[place].add(who) }
  }

  for who in 0..8 {
    if order.has(who) or results.any(each => each.loser == who and not order.has(each.winner)) {
      continue
    }

    order.push(who)
    try_orders(results, edit order, edit possible)
    _ = order.pop()
  }
}

test "a placing is accepted just when every possible order agrees" (seed: u32) {
  var rng = random.new(seed), strengths = List.filled_by(8, strength => strength)
  rng.shuffle(edit strengths)
  var game = Game.new(3, strengths), results = List<Win>()
  for winner in 0..8 {
    for loser in game.known.bracket.victims(winner) { results.push(Win { winner, loser }) }
  }

  while not game.is_over() {
    var order = List<Contestant>(), possible = List.filled(8, Set<Int>())
    try_orders(results, edit order, edit possible)
    could_be = possible[game.known.podium.size].keys().sorted()
    expect game.known.contenders() == could_be

    nominee = rng.below(8)
    was_accepted = {
      game.award(nominee)
      true
    } catch _ {
      false
    }

    expect was_accepted == (could_be == [nominee])

    // One side is a contender, so that many games get as far as fourth place.
    if could_be.size > 1 {
      played = game.rematch(could_be[rng.below(could_be.size)], rng.below(8)) catch _ { continue }
      results.push(Win { winner: played.winner, loser: played.loser })
    }
  }
}

// With these two witnesses, there are seven rematches.
fn sixty_four() -> Game {
  with_witnesses(Game.new(6, samples.rising(6)), samples.blank_leads([1, 9]))
}

test "witnesses are found in the order of their leads" {
  var game = sixty_four()
  expect game.find_witness(9) fails :not_the_witness(9)
  game.find_witness(1)
  expect game.find_witness(1) fails :not_the_witness(1)
  game.find_witness(9)
  expect game.find_witness(9) fails :no_lead_left
  expect game.known.witnesses.waiting() == 2 and game.rematches_left() == 7
}

test "each witness who was found testifies once, about two to five contenders" {
  var game = sixty_four()
  expect game.testify([31, 47]) fails :no_witness_waiting
  game.find_witness(1)
  expect game.testify([]) fails :too_few_picks
  expect game.testify([31]) fails :too_few_picks
  expect game.testify([62, 61, 59, 55, 47, 31]) fails :too_many_picks
  expect game.testify([31, 63]) fails :already_placed(63)
  expect game.testify([31, 30]) fails :ruled_out(30, 31)

  expect game.testify([47, 61, 31, 59, 55]) == Testimony { witness: 1, order: [61, 59, 55, 47, 31] }
  expect game.known.contenders() == [61, 62] and game.rematches_left() == 7
  expect game.rematch(31, 61) fails :already_known(Foregone { stronger: 61, weaker: 31 })
  expect game.testify([61, 62]) fails :no_witness_waiting

  game.find_witness(9)
  game.give_up()
  expect game.testify([61, 62]) fails :game_over
  expect game.find_witness(9) fails :game_over
}

test "without rematches, the game is lost only when the last witness has testified" {
  var game = sixty_four()
  for pair in 0..7 { _ = game.rematch(4 * pair, 4 * pair + 2) }
  expect game.rematch(61, 62) fails :no_rematches_left
  game.find_witness(1)
  _ = game.testify([31, 47])
  game.find_witness(9)
  expect game.outcome() is none

  var thrifty = copy game
  _ = thrifty.testify([62, 61, 59, 55, 47])
  expect thrifty.outcome() is none

  _ = game.testify([62, 61, 59, 55])
  expect game.outcome() == :out_of_rematches
}
