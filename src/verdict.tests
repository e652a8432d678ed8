// What the verdict says of the true order, the prizes and the player's game.
import random
import ./model { Model }
import ./player { Player }
import ./wording { ordinal }

// The lines of the verdict for a player who gives up at once.
fn verdict_on(edit player: Player) -> List<Text> {
  _ = player.press("gy")
  player.pane("You gave up")
}

test "a true second who got bronze was placed too low" {
  var player = Player.new(3)
  player.redeal([3, 6, 7, 5, 0, 1, 2, 4])
  name = copy player.app.names.value
  expect verdict_on(edit player)[..10] == [
    "The real order, and what they were given",
    "1st {name[2]} Gold proved",
    "2nd {name[1]} Bronze not proved",
    "3rd {name[3]} joint 5th, out in round 1 not proved",
    "4th {name[7]} Silver not proved",
    "The committee's prizes",
    "Gold {name[2]} really 1st deserved",
    "Silver {name[7]} really 4th 2 places too high",
    "Bronze {name[1]} really 2nd 1 place too low",
    "Bronze {name[5]} really 7th 3 places too high",
  ]
}

// A prize stands for the places from `best` to `worst`.
data Prize { title: Str, best: Int, worst: Int }

// By how many rounds its holder fell short of winning.
const medals = [
  Prize { title: "Gold", best: 1, worst: 1 },
  Prize { title: "Silver", best: 2, worst: 2 },
  Prize { title: "Bronze", best: 3, worst: 4 },
]

fn judgment(prize: Prize, true_place: Int) -> Text {
  if true_place > prize.worst {
    return "{(true_place - prize.worst).with_noun("place", "places")} too high"
  }

  if true_place < prize.best {
    return "{(prize.best - true_place).with_noun("place", "places")} too low"
  }

  "deserved"
}

fn check_verdict(take player: Player, model: Model, rounds: Int) {
  lines = verdict_on(edit player)
  for place in 1..=4 {
    who = model.strengths.find(model.strengths.size - place) else panic("each strength is dealt")
    won = model.rounds_won(who)
    went_further = model.matches.count(each => each.round == won + 1)
    given: Text = if medals.get(rounds - won) is some(prize) {
      prize.title
    } else {
      "joint {ordinal(went_further + 1)}, out in round {won + 1}"
    }

    proof_note = if place == 1 { "proved" } else { "not proved" }
    expect lines[place] == "{ordinal(place)} {player.app.name(who)} {given} {proof_note}"
  }

  // The gold, the silver and the two bronzes, of which the one from the top half comes first.
  [top_half, bottom_half, final] = model.matches.last_items(3) else panic("there are two rounds")
  for row, who in [final.winner, final.loser, top_half.loser, bottom_half.loser] {
    prize = medals[min(row, 2)]
    place = model.true_place(who)
    expect lines[6 + row]
      == "{prize.title} {player.app.name(who)} really {ordinal(place)} {judgment(prize, place)}"
  }
}

test "the verdict is true of a fair draw" (seed: u32) {
  var rng = random.new(seed), strengths = List.filled_by(16, strength => strength)
  rng.shuffle(edit strengths)
  var player = Player.new(4)
  player.redeal(strengths)
  check_verdict(player, Model.new(strengths), 4)
}

test "the verdict is true of the game's own draws" {
  (draw_number, rounds) = (u32(each(0..6)), each(2, 6, 14))
  check_verdict(
    Player.new(rounds, draw_number: draw_number),
    Model.of_draw(draw_number, rounds),
    rounds,
  )
}

test "the verdict counts the witnesses who testified, or else mentions them" {
  var plain = Player.new(14), hunt = Player.with_witnesses(12)
  expect verdict_on(edit plain)[11].ends_with("start with --witnesses.")

  for _ in 0..3 { hunt.obey_hint() }
  expect verdict_on(edit hunt)[10..] == [
    "Draw 12: you used 0 of 15 rematches, and 3 hints.",
    "1 witness testified.",
    "enter explore the bracket n new tournament q quit",
  ]
}
