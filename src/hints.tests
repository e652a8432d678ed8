// Hints, as the player sees them. `advice.tests` checks the advice behind them, and `wording.tests`
// reads one after every random move.
import ./game { Game, with_witnesses }
import ./leads { Lead }
import ./model { Model, Move }
import ./player { Player }
import ./samples

test "a hint names the open place, and marks those whom it names" {
  var player = Player.new(3)
  player.redeal(samples.eight)
  name = copy player.app.names.value
  _ = player.press("h")
  expect player.notice().starts_with("Hint: rematch {name[3]} and {name[1]}. Either could be 2nd,")
  expect player.app.marks == [3, 1] and player.shows("Rematches left: 6")

  for move in [Move.rematch(3, 1), :rematch(1, 6), :nominate(3)] { player.play(move) }
  _ = player.press("h")
  expect player.notice()
    == "Hint: everyone but {name[1]} is ruled out of 3rd. Press p on that name."
}

test "the hints alone lead to a win, and are counted" {
  var player = Player.new(5)
  while not player.app.game.is_over() {
    expect player.press("hh").contains("Hint:") and player.session.focused_name() == "shortlist"
    match player.app.hints.last() else panic("a hint was given") {
      :award(_) => _ = player.press("p")
      :rematch(_, second) => {
        _ = player.press("r")
        player.call_from_shortlist(second)
      }
      :find_witness(_) | :testimony(_) => panic("this game has no witnesses")
    }
  }

  expect player.shows("You proved it")
  expect player.shows("and {player.app.game.known.rematches_spent() + 3} hints")
}

fn check_hints(draw_number: u32, rounds: Int) {
  var player = Player.new(rounds, draw_number: draw_number)
  player.expect_to_win_by_hints()
}

test "a player who does what the hints say on the screen wins" {
  check_hints(u32(each(0..4)), each(2, 3, 5, 8))
}

test "a player who does what the hints say on the screen wins at full size" {
  check_hints(u32(each(7, 12)), 14)
}

test "the hints win a game that began with a rematch of the player's own" {
  var player = Player.new(14, draw_number: 3)
  victims = player.app.bracket().victims(player.app.subject())
  player.play(:rematch(victims[5], victims[6]))
  player.expect_to_win_by_hints()
}

test "a hint leads to a witness who already has a place" {
  var player = Player.with_witnesses(12), model = Model.of_draw(12, 14)
  witness = player.named("Priya Yarram")
  lead = Lead { witness, section: witness / 1024, round: 2, details: [:first_name("Priya")] }
  player.app.game = with_witnesses(Game.new(14, model.strengths), [lead])
  for rival in model.contenders().filter(who => who != witness) {
    player.play(:rematch(witness, rival))
  }

  player.play(:nominate(witness))
  player.obey_hint()
  expect player.shows("0 hidden, 1 waiting")
}

test "the hints win draw 12 with six witnesses and two rematches" {
  var player = Player.with_witnesses(12), story = List<Text>()
  while not player.app.game.is_over() {
    player.obey_hint()
    notice = player.notice()
    if notice.contains(" is a witness") {
      story.push("find")
    } else if notice.contains(" testifies") {
      story.push("testimony")
    } else if notice.contains("concedes") {
      screen = player.frame.text()
      story.push(screen.lines()[1].trim_prefix("1st Rex Foxock").trim())
    } else if not player.app.game.is_over() {
      story.push(if notice.contains("Yusuf Darrey") { "rematch Yusuf" } else { "rematch" })
    }
  }

  expect story.join(", ")
    == "find, testimony, ".repeat(3)
      + "rematch Yusuf, 2nd Priya Yarram   3rd: 5 contenders   4th ?, "
      + "find, testimony, 2nd Priya Yarram   3rd Nico Gardon   4th: 10 contenders, "
      + "find, testimony, ".repeat(2)
      + "rematch"

  verdict = player.pane("You proved it")
  expect verdict[4].starts_with("4th Mei Kelby") and verdict[10].contains("2 of 15 rematches")
  expect verdict[11] == "6 witnesses testified."
  screen = player.press("n")
  expect screen.contains("draw 13")
    and screen.contains("Rematches left: 15")
    and screen.contains("6 hidden")
}
