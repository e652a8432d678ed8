import random { Rng }
import ./advice { Advice }
import ./evidence { Finding, findings_from }
import ./model { Model }
import ./samples { follow, game_of }

// A game of any size can have witnesses here. They're the first in the draw, and all are waiting.
fn opening(draw_number: u32, rounds: Int, witnesses: Int) -> Model {
  model = Model.of_draw(draw_number, rounds)
  Model {
    ..model,
    rematches_left: model.rematches_left - 4 * witnesses,
    has_witnesses: witnesses > 0,
    waiting: List.filled_by(witnesses, who => who),
  }
}

fn refereed(strengths: [Int], rounds: Int, witnesses: Int) -> Game {
  var game = game_of(rounds, strengths, witnesses)
  for who in 0..witnesses { game.find_witness(who) }
  game
}

// A move together with its result. A testimony's order has the strongest first.
type Turn =
  | award(Contestant)
  | rematch(winner: Contestant, loser: Contestant)
  | testimony(order: List<Contestant>)

// The referee is told only the move, and decides the result itself.
fn Turn.move(self) -> Advice {
  match self {
    :award(who) => :award(who)
    :rematch(winner, loser) => :rematch(winner, loser)
    :testimony(order) => :testimony(order)
  }
}

// Plays at random until something new is known, and returns the turn that did it.
fn Model.move_on(edit self, edit rng: Rng) -> Turn {
  loop {
    match @play(@random_move(edit rng)) {
      :played(played) => return :rematch(played.winner, played.loser)
      :testified(_, order) => return :testimony(order.map(who => Size(who)))
      :placed(who) => return :award(who)
      else => {}
    }
  }
}

test "a small game is hopeless just when a search of every way to go on finds no win" {
  (draw_number, (rounds, witnesses)) = (u32(each(0..100)), each((2, 0), (3, 0), (3, 1)))
  var model = opening(draw_number, rounds, witnesses), rng = random.new(draw_number)
  var game = refereed(model.strengths, rounds, witnesses)
  while not game.is_over() {
    expect is_hopeless(game.known, game.rematches_left()) == not model.could_be_won()
    follow(edit game, model.move_on(edit rng).move())
  }
}

// What would be known after this turn.
fn supposing(take known: Evidence, turn: Turn) -> Evidence {
  match turn {
    :award(who) => known.podium.push(who)
    :rematch(winner, loser) => known.findings.push(Finding { winner, loser, source: :rematch })
    :testimony(order) => {
      known.findings.append(findings_from(order))
      known.witnesses.heard += 1
    }
  }

  known
}

// The turns that might help if this guess is right.
fn lucky_turns(known: Evidence, guess: Guess) -> List<Turn> {
  contenders = known.contenders()
  if contenders is [who] { return [:award(who)] }

  leaders = [guess.second, guess.third].filter(who => contenders.has(who))
  rivals = contenders.filter(who => not leaders.has(who))
  var turns = List<Turn>()
  if known.witnesses.waiting() > 0 {
    for count in 0..=leaders.size {
      for size in max(count, 2)..=min(count + rivals.size, 5) {
        turns.push(:testimony(leaders[..count] + rivals[..size - count]))
      }
    }
  }

  if leaders is [second, third] { turns.push(:rematch(second, third)) }
  if rivals is [loser, ..] {
    for winner in contenders + known.beaten_by(guess.second) + known.beaten_by(guess.third) {
      if winner == loser or known.podium.has(winner) { continue }
      if known.foregone_result(winner, loser) is none { turns.push(:rematch(winner, loser)) }
    }
  }

  turns
}

// Goes on to the end by turns that keep the game from being hopeless.
fn lucky_ending(take known: Evidence, rematches_left: Int) -> List<Turn> {
  allowance = known.rematches_spent() + rematches_left
  var ending = List<Turn>()
  while known.podium.size < 4 {
    turns = guesses(known, known.contenders()).flat_map(guess => lucky_turns(known, guess))
    turn = turns.first_where(each => {
      next = supposing(known, each)
      next.rematches_spent() <= allowance
        and not is_hopeless(next, allowance - next.rematches_spent())
    }) else panic("it wasn't hopeless, but every move makes it so")

    ending.push(turn)
    known = supposing(known, turn)
  }

  ending
}

// Takes back the move that made a random game hopeless, and wins from there. The referee is given
// strengths that fit both the game so far and the luck that it needs.
fn check_last_chance(draw_number: u32, rounds: Int, witnesses: Int) {
  var model = opening(draw_number, rounds, witnesses), rng = random.new(draw_number)
  var game = refereed(model.strengths, rounds, witnesses), turns = List<Turn>()
  while not game.is_over() {
    turn = model.move_on(edit rng)
    var next = game
    follow(edit next, turn.move())
    if is_hopeless(next.known, next.rematches_left()) { break }
    game = next
    turns.push(turn)
  }

  turns.append(lucky_ending(game.known, game.rematches_left()))
  var results = opening(draw_number, rounds, witnesses)
  for turn in turns {
    match turn {
      :award(_) => {}
      :rematch(winner, loser) => results.hear([winner, loser])
      :testimony(order) => results.hear(order.map(who => Int(who)))
    }
  }

  var lucky = refereed(results.other_strengths(edit rng), rounds, witnesses)
  expect lucky.known.bracket == game.known.bracket
  for turn in turns { follow(edit lucky, turn.move()) }
  expect lucky.outcome() == :solved
}

test "a game can be won until the very move that makes it hopeless" {
  (rounds, witnesses) = each((4, 0), (7, 0), (4, 2), (5, 2), (6, 3), (7, 4), (8, 4), (9, 6))
  check_last_chance(u32(each(0..40)), rounds, witnesses)
}

test "a game can be won until the very move that makes it hopeless, at full size" {
  check_last_chance(u32(each(0..5)), 14, each(0, 6))
}
