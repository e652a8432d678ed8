import random { Rng }
import ./advice { Advice }
import ./evidence { Finding, findings_from }
import ./game { with_witnesses }
import ./leads { Lead }
import ./model { Model }

// A game of any size can have witnesses here. They're the first in the draw, and all are waiting.
fn opening(draw_number: u32, rounds: Int, witnesses: Int) -> Model {
  model = Model.of_draw(draw_number, rounds)
  Model {
    ..model,
    rematches_left: model.rematches_left - 4 * witnesses,
    has_witnesses: witnesses > 0,
    waiting: List.filled_by(witnesses, who => who),
  }
}

fn refereed(strengths: [Int], rounds: Int, witnesses: Int) -> Game {
  leads = List.filled_by(witnesses, witness => Lead { witness, section: 0, round: 1, details: [] })
  var game = with_witnesses(Game.new(rounds, strengths), leads)
  for who in 0..witnesses { game.find_witness(who) }
  game
}

fn Game.follow(edit self, move: Advice) {
  match move {
    :award(who) => @award(who)
    :rematch(a, b) => _ = @rematch(a, b)
    :find_witness(who) => @find_witness(who)
    :testimony(picks) => _ = @testify(picks)
  }
}

// Plays at random until something new is known, and returns the move that did it.
fn Model.move_on(edit self, edit rng: Rng) -> Advice {
  loop {
    match @play(@random_move(edit rng)) {
      :played(played) => return :rematch(played.winner, played.loser)
      :testified(_, order) => return :testimony(order.map(who => Size(who)))
      :placed(who) => return :award(who)
      else => {}
    }
  }
}

test "a small game is hopeless just when a search of every way to go on finds no win" {
  (draw_number, (rounds, witnesses)) = (u32(each(0..100)), each((2, 0), (3, 0), (3, 1)))
  var model = opening(draw_number, rounds, witnesses), rng = random.new(draw_number)
  var game = refereed(model.strengths, rounds, witnesses)
  while not game.is_over() {
    expect is_hopeless(game.known, game.rematches_left()) == not model.could_be_won()
    game.follow(model.move_on(edit rng))
  }
}

// What would be known after a move, if those whom it names came out in that order.
fn supposing(take known: Evidence, move: Advice) -> Evidence {
  match move {
    :award(who) => known.podium.push(who)
    :rematch(winner, loser) => known.findings.push(Finding { winner, loser, source: :rematch })
    :find_witness(_) => known.witnesses.found += 1
    :testimony(order) => {
      known.findings.append(findings_from(order))
      known.witnesses.heard += 1
    }
  }

  known
}

// The moves and results that might help if this guess is right.
fn lucky_moves(known: Evidence, guess: Guess) -> List<Advice> {
  contenders = known.contenders()
  if contenders is [who] { return [:award(who)] }

  leaders = [guess.second, guess.third].filter(who => contenders.has(who))
  rivals = contenders.filter(who => not leaders.has(who))
  var moves = List<Advice>()
  if known.witnesses.waiting() > 0 {
    for count in 0..=leaders.size {
      for size in max(count, 2)..=min(count + rivals.size, 5) {
        moves.push(:testimony(leaders[..count] + rivals[..size - count]))
      }
    }
  }

  if leaders is [second, third] { moves.push(:rematch(second, third)) }
  if rivals is [loser, ..] {
    for winner in contenders + known.beaten_by(guess.second) + known.beaten_by(guess.third) {
      if winner == loser or known.podium.has(winner) { continue }
      if known.foregone_result(winner, loser) is none { moves.push(:rematch(winner, loser)) }
    }
  }

  moves
}

// Goes on to the end by moves that keep the game from being hopeless.
fn lucky_ending(take known: Evidence, rematches_left: Int) -> List<Advice> {
  allowance = known.rematches_spent() + rematches_left
  var ending = List<Advice>()
  while known.podium.size < 4 {
    moves = guesses(known, known.contenders()).flat_map(guess => lucky_moves(known, guess))
    move = moves.first_where(each => {
      next = supposing(known, each)
      next.rematches_spent() <= allowance
        and not is_hopeless(next, allowance - next.rematches_spent())
    }) else panic("it wasn't hopeless, but every move makes it so")

    ending.push(move)
    known = supposing(known, move)
  }

  ending
}

// Takes back the move that made a random game hopeless, and wins from there. The referee is given
// strengths that fit both the game so far and the luck that it needs.
fn check_last_chance(draw_number: u32, rounds: Int, witnesses: Int) {
  var model = opening(draw_number, rounds, witnesses), rng = random.new(draw_number)
  var game = refereed(model.strengths, rounds, witnesses), moves = List<Advice>()
  while not game.is_over() {
    move = model.move_on(edit rng)
    var next = game
    next.follow(move)
    if is_hopeless(next.known, next.rematches_left()) { break }
    game = next
    moves.push(move)
  }

  moves.append(lucky_ending(game.known, game.rematches_left()))
  var results = opening(draw_number, rounds, witnesses)
  for move in moves {
    if move is :rematch(_, _) | :testimony(_) { results.hear(move.named().map(who => Int(who))) }
  }

  var lucky = refereed(results.other_strengths(edit rng), rounds, witnesses)
  expect lucky.known.bracket == game.known.bracket
  for move in moves { lucky.follow(move) }
  expect lucky.outcome() == :solved
}

test "a game can be won until the very move that makes it hopeless" {
  (rounds, witnesses) = each((4, 0), (7, 0), (4, 2), (5, 2), (6, 3), (7, 4), (8, 4), (9, 6))
  check_last_chance(u32(each(0..40)), rounds, witnesses)
}

test "a game can be won until the very move that makes it hopeless, at full size" {
  check_last_chance(u32(each(0..5)), 14, each(0, 6))
}
