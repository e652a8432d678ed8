// Winning, losing, giving up and quitting, and what the player can do afterward.
import ./player { Player, down }

// Marks the contenders in the record that's on the screen, and moves to the shortlist.
fn Player.mark_contenders(edit self) {
  for meeting in @app.game.known.record_of(@app.subject()) {
    is_new = @app.game.known.is_contender(meeting.opponent) and not @app.marks.has(meeting.opponent)
    _ = @press(if is_new { " " } else { down })
  }

  _ = @press("\t")
}

test "a whole game is won with the keys, and the prizes are shown up" {
  var player = Player.new(14), screen = player.press("1")
  for _ in 0..3 {
    player.mark_contenders()
    loop {
      known = player.app.game.known
      [a, b, ..] = known.contenders().sorted_by(who => known.wins(who)) else break
      player.call_from_shortlist(a)
      player.call_from_shortlist(b)
    }

    expect not player.shows("Really")
    screen = player.press("p")
  }

  expect screen.contains("You proved it") and not screen.contains("not proved")
  expect screen.contains("2nd    Dev Reddon    joint 4,097th, out in round 2")
  expect screen.contains("Silver Clara Hawing  really 17th")
    and screen.contains("15 places too high")
  expect player.press("\r").contains("Really 4th")
  expect player.press("vn").contains("draw 8") and player.app.marks.is_empty()
}

test "wasting the rematches ends the game" {
  var player = Player.new(14)
  while not player.app.game.is_over() { player.waste_rematch() }
  expect player.shows("Out of rematches") and player.frame.text().count("not proved") == 3
  expect player.shows("39 of 39 rematches")
}

test "the game outlasts its rematches, and is lost with the sixth testimony" {
  var player = Player.with_witnesses(12)
  player.match_fewest_wins(13)
  player.play(:nominate(player.named("Priya Yarram")))
  player.match_fewest_wins(2)
  expect player.shows("3rd: 12 contenders") and player.shows("Rematches left: 0")

  player.match_fewest_wins(1)
  expect player.notice() == "There are no rematches left, but a witness has yet to testify."
  _ = player.press("h")
  first_witness = player.app.name(player.app.game.known.witnesses.leads[0].witness)
  expect player.notice() == "Hint: {first_witness} fits the lead. Press w on that name."

  for _ in 0..6 { player.find_next_witness() }
  for _ in 0..6 {
    expect player.app.dialog is none
    player.ask_about_two_with_fewest_wins()
  }

  expect player.pane("Out of rematches")[11] == "6 witnesses testified."
  expect player.press("\r").contains("3rd: 6 contenders")
}

test "giving up and quitting a game in progress both ask first" {
  var player = Player.new(4)
  expect not player.press("1 gnqn").contains("Really") and not player.session.has_quit()
  expect player.shows("0 wins")
  expect player.press("gy").contains("You gave up")
  expect not player.press("\r").contains("0 wins")
  _ = player.press("q")
  expect player.session.has_quit()
}

test "a game in progress is quit with y, from the bracket or the help page" {
  var player = Player.new(4)
  expect player.press("1 " + each("q", "?q")).contains("Quit?") and not player.session.has_quit()
  _ = player.press("y")
  expect player.session.has_quit()
}

test "q doesn't ask first if there's only a pick and someone at the table" {
  var player = Player.with_witnesses(12)
  _ = player.press("1a{down}r")
  expect player.picked() == "Zara Tangan" and player.at_table() == "Priya Yarram"
  expect not player.press("q").contains("Quit?") and player.session.has_quit()
}

test "no move is taken once the game is over" {
  var player = Player.new(3)
  _ = player.press("gy\r")
  for who in 0..8 {
    player.press_on(who, each("r", "p"))
    expect player.notice() == "The inquiry is closed."
  }
}

test "after the game, g and h do nothing, and the witnesses' keys are refused" {
  var player = Player.with_witnesses(12)
  screen = player.press("gy\r")
  expect player.notice()
    == "The inquiry is closed. Each record now shows that contestant's true place."
  expect player.press("g") == screen and player.press("h") == screen

  _ = player.press(each("t", "w", "a"))
  expect player.notice() == "The inquiry is closed."
}

test "n starts the next draw only after the game, and its truth is hidden again" {
  var player = Player.new(4)
  expect player.press("n").contains("draw 7")
  expect player.press("gy\r").contains("Really 1st")
  screen = player.press("n")
  expect screen.contains("draw 8")
    and screen.contains("Proved 1st")
    and not screen.contains("Really")
}

test "n stays in a game with witnesses" {
  var player = Player.with_witnesses(12)
  screen = player.press("hwgy" + each("n", "\rn"))
  expect screen.contains("draw 13") and screen.contains("Rematches left: 15")
  lead_box = "Witnesses: 6 hidden, 0 waiting"
  expect player.pane(lead_box)[..2] == Player.with_witnesses(13).pane(lead_box)[..2]
}

test "the last draw is followed by the first" {
  var player = Player.with_witnesses(4_294_967_295)
  _ = player.press("gyn")
  expect player.shows("entrants, draw 0 ") and player.shows("1st Hugo Mossner")
  expect player.shows("Rematches left: 15") and player.shows("Lead: in Elsa Salrey's section,")
}
