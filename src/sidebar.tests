import random
import ./model { Model }
import ./player { Player, down, end, left, up }
import ./samples

fn record_in(model: Model, names: [Text], who: Int) -> List<Text> {
  model.matches.filter(each => each.winner == who or each.loser == who).map(each => {
    occasion = if each.round is some(round) {
      "R{round}"
    } else if each.is_testimony {
      "tes"
    } else {
      "re"
    }

    (result, opponent) = if each.winner == who {
      ("beat", each.loser)
    } else {
      ("lost to", each.winner)
    }

    badge = if model.podium.find(opponent) is some(ahead) {
      ["★", "²", "³", "⁴"][ahead]
    } else if model.picks.has(opponent) {
      "●"
    } else {
      ""
    }

    "{occasion} {result} {badge}{names[opponent]}"
  })
}

fn standing_in(model: Model, who: Int) -> Text {
  if model.is_over() { return "Really {ordinal(model.true_place(who))}" }
  if model.podium.find(who) is some(ahead) { return "Proved {ordinal(ahead + 1)}" }
  best = ordinal(model.betters(who).size + 1)
  if model.contenders().has(who) { "Could be {best}" } else { "At best {best}" }
}

fn check_record(edit player: Player, model: Model, who: Int) {
  player.go_to(who)
  expect player.pane(player.app.name(who))
    == [standing_in(model, who)] + record_in(model, player.app.names.value, who)
}

// Makes random moves to the end of a game, and after each reads the records of those concerned.
fn check_records(draw_number: u32, rounds: Int, has_witnesses: Bool = false) {
  // The screen is tall enough for the record of someone who plays every rematch.
  var player = Player.new(rounds, (50, 8 * rounds + 6), draw_number, has_witnesses)
  var model = player.model(), rng = random.new(draw_number)
  while not model.is_over() {
    move = model.random_move(edit rng)
    player.play(move)
    ruling = model.play(move)
    if model.is_over() { _ = player.press("\r") }

    check_record(edit player, model, rng.below(model.strengths.size))
    match move {
      :nominate(who) => check_record(edit player, model, who)
      :rematch(a, b) => for who in [a, b] { check_record(edit player, model, who) }
      :find(_) | :pick(_) | :testify => {}
    }

    if ruling is :testified(_, order) {
      for who in order { check_record(edit player, model, who) }
    }
  }
}

test "a record tells the truth about every match" { check_records(u32(each(0..12)), each(2..=5)) }

test "a record tells the truth at full size" { check_records(12, 14) }

test "a record tells the truth about testimony" {
  set_time_limit(120s)
  check_records(12, 14, has_witnesses: true)
}

test "the shortlist and the header follow the results" {
  var player = Player.new(3)
  player.redeal(samples.eight)
  name = copy player.app.names.value
  _ = player.press("1   ")
  player.play(:rematch(6, 1))
  expect player.pane("Shortlist")
    == ["◆{name[3]} 0 wins", "◆{name[1]} 2 wins", "◇{name[6]} ruled out"]
  expect player.shows("1st {name[2]}   2nd: 2 contenders   3rd ?   4th ?")

  player.play(:rematch(3, 1))
  player.play(:nominate(3))
  player.play(:nominate(1))
  expect player.pane("Shortlist") == ["◆{name[6]} 2 wins"]
  expect player.shows("2nd {name[3]}   3rd {name[1]}   4th: 2 contenders")

  player.press_on(4, " ")
  _ = player.press("gy\r")
  expect player.pane("Shortlist") == ["◆{name[6]} 4th", "◇{name[4]} 8th"]
}

test "Space marks a name in any pane, and contenders head the shortlist" {
  var player = Player.new(4)
  victims = player.app.bracket().victims(player.app.subject())
  outsider = player.app.bracket().victims(victims[3])[0]
  screen = player.press("1{end}\r\r{left} 1  ")
  expect player.app.shortlist() == [victims[0], victims[1], outsider]
  expect screen.contains("◆{player.app.name(victims[0])}")
  expect screen.contains("◇{player.app.name(outsider).pad_end(12)} ruled out")

  _ = player.press("\t{down} ")
  expect player.app.shortlist() == [victims[0], outsider]
  expect player.press("  ").contains("Press Space on a name")
}

test "second place is proved from the shortlist" {
  var player = Player.new(14)
  marked = player.press("1" + " ".repeat(14) + "\t")
  expect marked.contains("2nd: 14 contenders") and marked.contains("Rematches left: 39")
  expect player.press("p").contains("The committee isn't convinced.")

  // The winner stays selected, with the next contender just below.
  proved = player.press("r{down}r".repeat(13))
  expect proved.contains("2nd: 1 contender ") and proved.contains("Rematches left: 26")
  second = player.app.shortlist()[0]
  expect player.press("{down}p").contains("can't be 2nd")

  placed = player.press("{up}p")
  expect placed.contains("2nd {player.app.name(second)}") and placed.contains("Proved 2nd")
  expect player.session.focused_name() == "record"
}
