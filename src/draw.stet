// Deals the hidden strengths.
//
// In a fair draw the losing finalist really is second half of the time, and the true second almost
// never goes out early. That would leave little to uncover, so some favorites are given bad luck.
import random { Rng }
import ./bracket { Rounds, field_size }

const most_unlucky_favorites = 30

// Returns a strength for each line of the draw. They're the numbers from 0 up, in some order.
pub fn deal(edit rng: Rng, rounds: Rounds) -> List<Int> {
  claim result.size == field_size(rounds) and result.all_distinct(strength => strength)

  size = field_size(rounds)
  var strengths = List.filled_by(size, strength => strength)
  rng.shuffle(edit strengths)

  strongest = size - 1
  for behind in 1..=rng.between(0, min(most_unlucky_favorites, strongest)) {
    favorite = strongest - behind
    nemesis = rng.between(favorite + 1, strongest)

    // The true second may go out in any round before the final. The others lean toward the late
    // rounds, since short records leave so few contenders that a careless player would get by.
    var round = rng.between(1, rounds - 1)
    if behind > 1 { round = max(round, rng.between(1, rounds - 1)) }

    line = line_that_meets(edit rng, line_of(strengths, nemesis), round)
    if strengths[line] < favorite { strengths.swap(line, line_of(strengths, favorite)) }
  }

  strengths
}

fn line_of(strengths: [Int], strength: Int) -> Int {
  strengths.find(strength) else panic("every strength is dealt to someone")
}

// Picks a line whose path joins that of `line` in this round.
fn line_that_meets(edit rng: Rng, line: Int, round: Int) -> Int {
  half = 1 << (round - 1)
  line ^ (half + rng.below(half))
}
