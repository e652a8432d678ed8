import ./samples

test "a careful player can need every one of the 39 rematches" {
  game = play_carefully(14, samples.scattered())
  expect game.outcome() == :solved and game.known.rematches_spent() == 39
}

test "with witnesses, she can need all six of them and every one of the 15 rematches" {
  leads = samples.blank_leads([0, 1, 2, 3, 4, 5])
  game = play_carefully(14, samples.scattered(), leads)
  expect game.outcome() == :solved
    and game.known.rematches_spent() == 15
    and game.known.witnesses.heard == 6
}
