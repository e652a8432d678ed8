import ./samples

test "the losing semi-finalists share third and fourth" {
  bracket = Bracket.play(3, samples.eight)
  expect medalists(bracket) == [2, 6, 1, 5]
  expect official_standing(bracket, 2) == Standing { first: 1, last: 1 }
  expect official_standing(bracket, 6).medal() == "Silver"
  expect official_standing(bracket, 3) == Standing { first: 5, last: 8 }

  bronze = official_standing(bracket, 5)
  expect [2, 3, 4, 7].map(place => bronze.places_too_high(place)) == [-1, 0, 0, 3]
}
