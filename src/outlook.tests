import random { Rng }
import ./game { Game, with_witnesses }
import ./leads { Lead }
import ./model { Model }

// A game of any size can have witnesses here. They're the first in the draw, and all are waiting.
fn opening(draw_number: u32, rounds: Int, witnesses: Int) -> Model {
  model = Model.of_draw(draw_number, rounds)
  Model {
    ..model,
    rematches_left: model.rematches_left - 4 * witnesses,
    has_witnesses: witnesses > 0,
    waiting: List.filled_by(witnesses, who => who),
  }
}

fn refereed(strengths: [Int], rounds: Int, witnesses: Int) -> Game {
  leads = List.filled_by(witnesses, witness => Lead { witness, section: 0, round: 1, details: [] })
  var game = with_witnesses(Game.new(rounds, strengths), leads)
  for who in 0..witnesses { game.find_witness(who) }
  game
}

// Plays at random in both, until something new is known.
fn move_at_random(edit game: Game, edit model: Model, edit rng: Rng) {
  loop {
    match model.play(model.random_move(edit rng)) {
      :played(played) => _ = game.rematch(played.winner, played.loser)
      :testified(_, order) => _ = game.testify(order.map(who => Size(who)))
      :placed(who) => game.award(who)
      else => continue
    }

    return
  }
}

test "a small game is hopeless just when a search of every way to go on finds no win" {
  (draw_number, (rounds, witnesses)) = (u32(each(0..100)), each((2, 0), (3, 0), (3, 1)))
  var model = opening(draw_number, rounds, witnesses), rng = random.new(draw_number)
  var game = refereed(model.strengths, rounds, witnesses)
  while not game.is_over() {
    expect is_hopeless(game.known, game.rematches_left()) == not model.could_be_won()
    move_at_random(edit game, edit model, edit rng)
  }
}
