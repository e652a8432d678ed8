import ./samples

fn eight() -> Evidence { Evidence.new(Bracket.play(3, samples.eight)) }

test "the contenders for second are those whom the champion beat" {
  expect eight().contenders() == [1, 3, 6]
  expect eight().open_place() == 2
}

test "losing a rematch rules a contender out, until its winner is placed" {
  var known = eight()
  known.findings.push(Finding { winner: 1, loser: 6, source: :rematch })
  known.findings.push(Finding { winner: 3, loser: 1, source: :rematch })
  expect known.contenders() == [3]
  expect known.ruled_out_by(6) == [1]

  known.podium.push(3)
  expect known.contenders() == [1]
  known.podium.push(1)
  expect known.contenders() == [0, 6]
}

test "the best possible place follows chains of wins, and counts nobody twice" {
  var known = eight()
  expect List.filled_by(8, who => known.best_place(who)) == [3, 2, 1, 2, 4, 3, 2, 3]

  known.findings.push(Finding { winner: 1, loser: 6, source: :rematch })
  known.findings.push(Finding { winner: 0, loser: 5, source: :rematch })
  expect known.known_betters(4).sorted() == [0, 1, 5, 6]
  expect known.best_place(4) == 6
}

test "a record lists the tournament's matches and then the rematches" {
  var known = eight()
  known.findings.push(Finding { winner: 1, loser: 6, source: :rematch })
  known.findings.push(Finding { winner: 3, loser: 1, source: :rematch })
  expect known.record_of(1) == [
    Meeting { opponent: 0, has_won: true, occasion: :round(1) },
    Meeting { opponent: 2, has_won: false, occasion: :round(2) },
    Meeting { opponent: 6, has_won: true, occasion: :inquiry(:rematch) },
    Meeting { opponent: 3, has_won: false, occasion: :inquiry(:rematch) },
  ]
}

test "testimony counts just as a rematch does, and a record tells them apart" {
  var known = eight()
  known.findings.push(Finding { winner: 1, loser: 6, source: :testimony })
  known.findings.push(Finding { winner: 3, loser: 1, source: :rematch })
  expect known.contenders() == [3] and known.rematches_spent() == 1
  expect known.wins(1) == 2 and known.best_place(6) == 4
  expect known.foregone_result(6, 3) == Foregone { stronger: 3, weaker: 6 }
  expect known.record_of(1)[2..] == [
    Meeting { opponent: 6, has_won: true, occasion: :inquiry(:testimony) },
    Meeting { opponent: 3, has_won: false, occasion: :inquiry(:rematch) },
  ]
}
