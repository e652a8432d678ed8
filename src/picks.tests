// Picking contenders, and having a witness put them in order, as the player sees it.
import ./player { Player, down, escape }

test "a witness puts five picks in order, and each has then beaten the next" {
  var player = Player.with_witnesses(12)
  five = "Zara Tangan, Priya Yarram, Bruno Cobdon, Kai Belham, Iris Hartrey"
  screen = player.press("1" + "a{down}".repeat(5) + "a")
  expect player.notice().starts_with("A witness can put only 5 in order.")
  expect player.picked() == five and screen.contains("●Kai Belham")
  _ = player.press("t")
  expect player.notice() == "No witness is waiting to testify." and player.picked() == five

  player.find_next_witness()
  after = player.press("t")
  expect player.notice().ends_with(
    " testifies, strongest first: Priya Yarram, Iris Hartrey, Bruno Cobdon, Kai Belham, Zara Tangan."
  )
  expect after.contains("2nd: 10 contenders") and after.contains("Rematches left: 15")
  expect after.contains("5 hidden, 0 waiting")
    and player.picked() is none
    and not after.contains("●")

  wins = five.split_text(", ").map(name => player.app.game.known.wins(player.named(name)))
  expect wins == [0, 2, 3, 4, 5]
  player.go_to(player.named("Bruno Cobdon"))
  record = player.pane("Bruno Cobdon")
  expect record[0] == "At best 4th"
    and record[4..] == ["tes lost to Iris Hartrey", "tes beat Kai Belham"]

  player.play(:rematch(player.named("Priya Yarram"), player.named("Zara Tangan")))
  expect player.notice().starts_with("The results already show that Priya Yarram is stronger")
  player.press_on(player.named("Iris Hartrey"), "a")
  expect player.notice()
    == "Iris Hartrey can't be 2nd, having lost to Priya Yarram, who has no place yet."
}

test "picks outlast a hint, the help and a refused move, but not Esc, a rematch or giving up" {
  var player = Player.with_witnesses(12)
  _ = player.press("1a{down}a{down}aa")
  expect player.picked() == "Zara Tangan, Priya Yarram"
  for keys in ["p", "rr", "w", "?", escape, "h", "1r"] {
    _ = player.press(keys)
    expect player.app.picks.size == 2
  }

  _ = player.press(each(escape, "{down}r", "gy\r"))
  expect player.picked() is none and player.app.picks.is_empty()
}

test "an accepted placing clears the picks" {
  var player = Player.with_witnesses(12)
  while player.app.game.known.contenders().size > 1 { player.obey_hint() }
  player.press_on(player.named("Priya Yarram"), "a")
  expect player.picked() == "Priya Yarram"
  expect player.press("p").contains("2nd Priya Yarram") and player.picked() is none
}

test "Esc says that it dropped the picks, and says nothing if there were none" {
  var player = Player.with_witnesses(12)
  _ = player.press("1a{escape}")
  expect player.notice() == "Nobody is picked now." and not player.shows("Picked:")
  _ = player.press("t{escape}")
  expect player.notice() == "No witness is waiting to testify."
}
