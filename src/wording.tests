import random
import ./model { Match, Model, Ruling }
import ./player { Player }
import ./samples

const places_in_words = ["1st", "2nd", "3rd", "4th"]

// These are written out again, so that a verb which meant losing couldn't slip in.
const ways_to_win = [
  "flattens", "outlasts", "overpowers", "wears down", "topples", "sees off", "pins",
]

fn reports_of(names: [Text], model: Model, played: Match) -> List<Text> {
  is_upset = model.rounds_won(played.loser) > model.rounds_won(played.winner)
  var ending: Text = if is_upset { ", who went further in the tournament!" } else { "." }
  if model.contenders() is [last] {
    place = places_in_words[model.podium.size]
    ending.add(" Just one contender for {place} is left: press p on {names[last]}.")
  }

  ways_to_win.map(verb => "{names[played.winner]} {verb} {names[played.loser]}{ending}")
}

// What the screen may say of a move that has left the game going on, as `model` now has it.
fn true_notices(names: [Text], model: Model, ruling: Ruling) -> List<Text> {
  place = places_in_words[model.podium.size]
  match ruling {
    :played(played) => reports_of(names, model, played)
    :placed(who) => [
      "The committee concedes that {names[who]} was really {places_in_words[model.podium.size - 1]}. "
        + "So who was {place}? Look at whom {names[who]} beat.",
    ]
    :same_contestant => ["A rematch takes two. It's called off."]
    :has_a_place(who) => ["{names[who]} already has a place."]
    :foregone(stronger, weaker) => [
      "The results already show that {names[stronger]} is stronger than {names[weaker]}. "
        + "No rematch was spent.",
    ]
    :no_rematches_left if model.contenders().size > 1 => [
      "There are no rematches left, but a witness has yet to testify.",
    ]
    :no_rematches_left => ["There are no rematches left, but you can still claim {place}."]
    :ruled_out(who, winner) => [
      "{names[who]} can't be {place}, having lost to {names[winner]}, who has no place yet.",
    ]
    :not_proved(rivals) => rivals.map(
      rival => "The committee isn't convinced. For all that the results show, {names[rival]} could be {place}."
    )
    :found(who) => {
      next = if model.hidden.is_empty() { "She's the last." } else { "There's a new lead." }
      ["{names[who]} is a witness, and will wait until you want her. {next}"]
    }
    :not_the_witness(who) => ["{names[who]} doesn't fit the lead"]
    :no_lead_left => ["There's no lead left. You've found every witness."]
    :picked(who) => ["{names[who]} is picked. With two to five picks, press t to ask a witness."]
    :unpicked(who) => ["{names[who]} is no longer picked."]
    :sixth_pick => ["A witness can put only 5 in order. Press a on a pick to drop it."]
    :testified(witness, order) => {
      ending = if model.contenders().size == 1 {
        " Only the first can be {place}: press p on her."
      } else {
        ""
      }

      [
        "{names[witness]} testifies, strongest first: {order.map(who => copy names[who]).join(", ")}.{ending}",
      ]
    }
    :nobody_waiting => ["No witness is waiting to testify."]
    :too_few_picks => [
      "A witness needs at least two picks to put in order. Press a on a contender.",
    ]
  }
}

fn check_hint(player: Player, model: Model) {
  (names, hint, contenders) = (player.app.names.value, player.notice(), model.contenders())
  wants_witness = model.yet_to_testify() > 0 and (contenders.size >= 5 or model.rematches_left == 0)
  if contenders.size == 1 or not wants_witness {
    expect true_hints(names, model).has(hint)
  } else if model.waiting.is_empty() {
    expect hint == "Hint: {names[model.hidden[0]]} fits the lead. Press w on that name."
    expect player.app.marks.has(model.hidden[0])
  } else {
    list = hint.trim_prefix("Hint: ask a witness about ")
      .trim_suffix(". No other contender has fewer wins.")
    named = contenders.filter(who => list.split_text(", ").has(names[who]))
    expect named.size == min(contenders.size, 5) and list.count(", ") == named.size - 1
    expect named.map(who => model.wins(who)).sorted()
      == contenders.map(who => model.wins(who)).sorted()[..named.size]
    expect named.all(who => player.app.marks.has(who))
  }
}

fn true_hints(names: [Text], model: Model) -> List<Text> {
  place = places_in_words[model.podium.size]
  contenders = model.contenders().map(who => (who, model.wins(who)))
  if contenders is [(who, _)] {
    return ["Hint: everyone but {names[who]} is ruled out of {place}. Press p on that name."]
  }

  var hints = List<Text>()
  for (a, a_wins) in contenders {
    for (b, b_wins) in contenders {
      if a == b { continue }
      if contenders.all(((who, wins)) => who == a or who == b or wins >= max(a_wins, b_wins)) {
        hints.push(
          "Hint: rematch {names[a]} and {names[b]}. "
            + "Either could be {place}, and no other contender has fewer wins."
        )
      }
    }
  }

  hints
}

// Whom a message that says to press p means, going by its words alone.
fn nominee_in(message: Str, names: [Text]) -> Text {
  whom = message.cut_text("ress p on ").1 else panic("it doesn't say on whom: {message}")
  if whom == "that name." {
    [name] = names.filter(name => message.contains(name)) else panic("which name? {message}")
    return name
  }

  if whom == "her." and message.contains("Only the first can be") {
    order = message.cut_text("strongest first: ").1 else panic("there's no first in: {message}")
    return order.cut(',').0
  }

  whom.trim_suffix(".")
}

// If the message says to press p, a copy of the player does so, and has to be accepted. Returns
// whether it did say so.
fn check_call_to_place(player: Player) -> Bool {
  message = player.notice()
  if not message.lower_ascii().words().has("p") { return false }
  who = player.named(nominee_in(message, player.app.names.value))
  var obedient = copy player
  obedient.press_on(who, "p")
  expect obedient.app.game.known.podium == player.app.game.known.podium + [who]
  true
}

// Makes random moves to the end of a game. After each, it reads the screen and takes a hint.
fn check_notices(draw_number: u32, rounds: Int, has_witnesses: Bool = false) {
  var player = Player.new(rounds, draw_number: draw_number, has_witnesses: has_witnesses)
  var model = player.model(), rng = random.new(draw_number)
  loop {
    move = model.random_move(edit rng)
    player.play(move)
    ruling = model.play(move)
    expect player.shows("Rematches left: {model.rematches_left}\n")
    if model.is_over() { break }
    if rounds <= 3 { expect player.is_warned() == not model.could_be_won() }

    // Which clue she fails is checked in `lead_box.tests`.
    notice = player.notice()
    checked = if ruling is :not_the_witness(_) { notice.cut(':').0 } else { notice[..] }
    expect true_notices(player.app.names.value, model, ruling).has(checked)
    _ = check_call_to_place(player)
    if has_witnesses {
      expect player.shows("{model.hidden.size} hidden, {model.waiting.size} waiting")
      expect (player.picked() else "")
        == model.picks.map(who => copy player.app.name(who)).join(", ")
    }

    _ = player.press("h")
    check_hint(player, model)
    _ = check_call_to_place(player)
  }

  title = if model.podium.size == 4 { "You proved it" } else { "Out of rematches" }
  expect player.shows(title) and not player.is_warned()
}

type SmallRounds = Int where 2 <= it <= 5

test "the screen tells the truth about every move" (draw_number: u32, rounds: SmallRounds) {
  check_notices(draw_number, rounds)
}

test "the screen tells the truth about every move at full size" { check_notices(12, 14) }

test "the screen tells the truth about every move with witnesses" {
  set_time_limit(120s)
  check_notices(u32(each(0, 1)), 14, has_witnesses: true)
}

test "after a rematch or a testimony, p is accepted on whomever the message means" {
  var player = Player.with_witnesses(12), calls = List<Text>()
  while not player.app.game.is_over() {
    player.obey_hint()
    if player.app.dialog is none and check_call_to_place(player) { calls.push(player.notice()) }
  }

  expect calls.map(call => call.contains(" testifies")) == [false, true, false]
}

test "the longest testimony fits the screen" {
  var player = Player.with_witnesses(12)
  while player.app.game.known.open_place() == 2 { player.obey_hint() }
  player.obey_hint()
  five = player.app.game.known.contenders()
  player.app.names = Frozen.of(List.filled(16_384, copy each("Anya Crowden", "Priya Yarram")))
  for who in five { player.play(:pick(who)) }
  player.play(:testify)
  expect five.size == 5 and player.notice().ends_with("Only the first can be 3rd: press p on her.")
}

test "after the last rematch, the screen says that a proved place can still be claimed" {
  var player = Player.new(3)
  player.redeal(samples.eight)
  for (a, b) in [(4, 7), (5, 7), (0, 7), (0, 6), (1, 3), (3, 6), (1, 6)] {
    player.play(:rematch(a, b))
  }

  expect player.notice() == "There are no rematches left, but you can still claim 2nd."
}

// On draw 12, matches `name` with `first`, and then with each other contender for 2nd.
fn after_meeting_everyone(name: Str, first: Str) -> Player {
  var player = Player.new(14, draw_number: 12)
  _ = player.press("1" + " ".repeat(14))
  who = player.named(name)
  player.play(:rematch(who, player.named(first)))
  for rival in player.app.bracket().victims(player.named("Rex Foxock")) {
    if rival != who and rival != player.named(first) { player.play(:rematch(who, rival)) }
  }

  player
}

test "the report names the last contender, though she didn't play" {
  var player = after_meeting_everyone("Nico Gardon", "Priya Yarram")
  expect player.notice()
    == "Nico Gardon pins Yusuf Darrey, who went further in the tournament! "
      + "Just one contender for 2nd is left: press p on Priya Yarram."
  expect player.app.shortlist()[player.app.shortlist_row] == player.named("Nico Gardon")
  player.press_on(player.named("Priya Yarram"), "p")
  expect player.shows("2nd Priya Yarram")
}

test "the report names the last contender when she's its winner too" {
  var player = after_meeting_everyone("Priya Yarram", "Zara Tangan")
  expect player.notice()
    == "Priya Yarram pins Yusuf Darrey, who went further in the tournament! "
      + "Just one contender for 2nd is left: press p on Priya Yarram."
  player.press_on(player.named("Priya Yarram"), "r")
  expect player.at_table() == "Priya Yarram"
  expect player.press("p").contains("2nd Priya Yarram") and player.at_table() is none
}
