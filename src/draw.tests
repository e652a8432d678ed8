import ./bracket { Bracket, full_rounds }
import ./samples { dealt }

test "each strength is dealt once" (seed: Int, rounds: Rounds) {
  expect dealt(seed, rounds).sorted() == List.filled_by(field_size(rounds), strength => strength)
}

test "the true second can go out in any round, and seldom in the final" {
  var exits = List<Int>()
  for seed in 0..200 {
    strengths = dealt(seed, full_rounds)
    exits.push(Bracket.play(full_rounds, strengths).rounds_won(line_of(strengths, 16_382)) + 1)
  }

  for round in 1..=full_rounds { expect exits.has(round) }
  expect exits.count(round => round == full_rounds) < 20
}
