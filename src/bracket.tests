import ./samples

test "neighbors meet, and the stronger one goes through" {
  bracket = Bracket.play(3, samples.eight)
  expect bracket.champion == 2
  expect bracket.survivors_of(1) == [1, 2, 5, 6]
  expect bracket.survivors_of(2) == [2, 6]
  expect bracket.survivors_of(3) == [2]
  expect bracket.defeats[3] == Defeat { winner: 2, round: 1 }
  expect bracket.defeats[6] == Defeat { winner: 2, round: 3 }
  expect bracket.victims(2) == [3, 1, 6]
  expect bracket.victims(3).is_empty()
}

test "at full size, everyone but the champion is the victim of whoever beat them" {
  size = field_size(full_rounds)
  bracket = Bracket.play(full_rounds, samples.scattered())
  var matches = 0
  for winner in 0..size {
    for earlier, loser in bracket.victims(winner) {
      expect bracket.defeats[loser] == Defeat { winner, round: earlier + 1 }
      matches += 1
    }
  }

  expect matches == 16_383
}
