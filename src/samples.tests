// The tournaments that tests share. Most are lists of strengths, one for each line of the draw.
import random
import ./advice { Advice }
import ./bracket { Contestant, Rounds, field_size, full_rounds }
import ./draw
import ./game { Game, with_witnesses }
import ./leads { Lead }

// Three rounds. The true order is 2, 3, 1, 6, 0, 7, 5, 4, so the true second went out at once.
//
//     Round 1   1 beat 0   2 beat 3   5 beat 4   6 beat 7
//     Round 2        2 beat 1              6 beat 5
//     Final                     2 beat 6
pub const eight: List<Int> = [3, 5, 7, 6, 0, 1, 4, 2]

// The higher number wins every match. So the last in the draw is the champion, and beat those who
// are 1, 2, 4, 8 and so on before her, in that order. With six rounds, 63 beat 62, 61, 59, 55, 47
// and 31.
pub fn rising(rounds: Rounds) -> List<Int> { List.filled_by(field_size(rounds), line => line) }

// The full field, in an order that makes a careful player use her whole allowance.
pub fn scattered() -> List<Int> {
  size = field_size(full_rounds)
  List.filled_by(size, line => line * 7919 % size)
}

// What the program deals for this seed.
pub fn dealt(seed: Int, rounds: Rounds) -> List<Int> {
  var rng = random.new(seed)
  draw.deal(edit rng, rounds)
}

// Neither the referee nor the advice reads a lead's clues. So a test of those can make a witness of
// anyone, in a game of any size.
pub fn blank_leads(witnesses: [Contestant]) -> List<Lead> {
  witnesses.map(witness => Lead { witness, section: 0, round: 1, details: [] })
}

// Its witnesses are the first in the draw.
pub fn game_of(rounds: Rounds, strengths: [Int], witnesses: Size) -> Game {
  with_witnesses(Game.new(rounds, strengths), blank_leads(List.filled_by(witnesses, who => who)))
}

pub fn follow(edit game: Game, advice: Advice) {
  match advice {
    :award(who) => game.award(who)
    :rematch(a, b) => _ = game.rematch(a, b)
    :find_witness(who) => game.find_witness(who)
    :testimony(picks) => _ = game.testify(picks)
  }
}
