import random
import ./model { Match, Model, Ruling }
import ./player { Player }

const places_in_words = ["1st", "2nd", "3rd", "4th"]

// These are written out again, so that a verb which meant losing couldn't slip in.
const ways_to_win = [
  "flattens", "outlasts", "overpowers", "wears down", "topples", "sees off", "pins",
]

fn reports_of(names: [Text], model: Model, played: Match) -> List<Text> {
  is_upset = model.rounds_won(played.loser) > model.rounds_won(played.winner)
  var ending: Text = if is_upset { ", who went further in the tournament!" } else { "." }
  if model.contenders().size == 1 {
    place = places_in_words[model.podium.size]
    ending.add(" Just one contender for {place} is left: press p on that name.")
  }

  ways_to_win.map(verb => "{names[played.winner]} {verb} {names[played.loser]}{ending}")
}

// What the screen may say of a move that has left the game going on, as `model` now has it.
fn true_notices(names: [Text], model: Model, ruling: Ruling) -> List<Text> {
  place = places_in_words[model.podium.size]
  match ruling {
    :played(played) => reports_of(names, model, played)
    :placed(who) => [
      "The committee concedes that {names[who]} was really {places_in_words[model.podium.size - 1]}. "
        + "So who was {place}? Look at whom {names[who]} beat.",
    ]
    :same_contestant => ["A rematch takes two. It's called off."]
    :has_a_place(who) => ["{names[who]} already has a place."]
    :foregone(stronger, weaker) => [
      "The results already show that {names[stronger]} is stronger than {names[weaker]}. "
        + "No rematch was spent.",
    ]
    :no_rematches_left => ["There are no rematches left, but you can still claim {place}."]
    :ruled_out(who, winner) => [
      "{names[who]} can't be {place}, having lost to {names[winner]}, who has no place yet.",
    ]
    :not_proved(rivals) => rivals.map(
      rival => "The committee isn't convinced. For all that the results show, {names[rival]} could be {place}."
    )
  }
}

fn true_hints(names: [Text], model: Model) -> List<Text> {
  place = places_in_words[model.podium.size]
  contenders = model.contenders().map(who => (who, model.wins(who)))
  if contenders is [(who, _)] {
    return ["Hint: everyone but {names[who]} is ruled out of {place}. Press p on that name."]
  }

  var hints = List<Text>()
  for (a, a_wins) in contenders {
    for (b, b_wins) in contenders {
      if a == b { continue }
      if contenders.all(((who, wins)) => who == a or who == b or wins >= max(a_wins, b_wins)) {
        hints.push(
          "Hint: rematch {names[a]} and {names[b]}. "
            + "Either could be {place}, and no other contender has fewer wins."
        )
      }
    }
  }

  hints
}

// Makes random moves to the end of a game. After each, it reads the screen and takes a hint.
fn check_notices(draw_number: u32, rounds: Int) {
  var player = Player.new(rounds, draw_number: draw_number)
  var model = Model.of_draw(draw_number, rounds), rng = random.new(draw_number)
  loop {
    move = model.random_move(edit rng)
    player.play(move)
    ruling = model.play(move)
    expect player.frame.text().contains("Rematches left: {model.rematches_left}\n")
    if model.is_over() { break }
    expect true_notices(player.app.names.value, model, ruling).has(player.notice())
    _ = player.press("h")
    expect true_hints(player.app.names.value, model).has(player.notice())
  }

  title = if model.podium.size == 4 { "You proved it" } else { "Out of rematches" }
  expect player.frame.text().contains(title)
}

type SmallRounds = Int where 2 <= it <= 5

test "the screen tells the truth about every move" (draw_number: u32, rounds: SmallRounds) {
  check_notices(draw_number, rounds)
}

test "the screen tells the truth about every move at full size" { check_notices(12, 14) }

test "after the last rematch, the screen says that a proved place can still be claimed" {
  var player = Player.new(3)
  player.redeal([3, 5, 7, 6, 0, 1, 4, 2])
  for (a, b) in [(4, 7), (5, 7), (0, 7), (0, 6), (1, 3), (3, 6), (1, 6)] {
    player.play(:rematch(a, b))
  }

  expect player.notice() == "There are no rematches left, but you can still claim 2nd."
}

test "no move is taken once the game is over" {
  var player = Player.new(3)
  _ = player.press("gy\r")
  for who in 0..8 {
    player.press_on(who, each("r", "p"))
    expect player.notice() == "The inquiry is closed."
  }
}
