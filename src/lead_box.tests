// Reading leads from the screen, and finding their witnesses.
import random
import ./model { Match, Model }
import ./player { Player, down }

// The pane's title has both counts, so this panics if either is wrong.
fn Player.lead_lines(self, hidden: Int, waiting: Int) -> List<Text> {
  @pane("Witnesses: {hidden} hidden, {waiting} waiting")
}

// The open lead's clues, as the screen words them.
fn Player.clues(self, hidden: Int, waiting: Int) -> List<Text> {
  lead = @lead_lines(hidden, waiting)[..2].join(" ")
  lead.trim_prefix("Lead: ").split_text(", ").map(clue => copy clue)
}

// The tournament as a reader of the bracket sees it.
data Reader { names: List<Text>, model: Model, losses: Map<Int, Match> }

fn Reader.of(player: Player) -> Reader {
  model = Model.of_draw(player.app.draw_number, 14)
  Reader {
    names: player.app.names.value,
    losses: Map.of(model.matches, each => (each.loser, each)),
    model,
  }
}

// Follows her conquerors up to the one who reached the last sixteen.
fn Reader.section(self, who: Int) -> Text {
  var head = who
  while @losses.get(head) is some(loss) and loss.round is some(round) and round <= 10 {
    head = loss.winner
  }

  "in {@names[head]}'s section"
}

// How a refusal would say that `who` fails this clue, or none if she fits it.
fn Reader.failure(self, clue: Str, who: Int) -> Text? {
  if clue.starts_with("in ") {
    return if clue == @section(who) { none } else { "she isn't {clue}" }
  }

  last_word = clue.cut_last(' ').1 else panic("{clue} isn't a clue")
  loss = @losses.get(who)
  (does_fit, reason): (Bool, Text) = match clue.trim_suffix(last_word) {
    "out in round " => (loss?.round == last_word.to_int(), "she didn't go out in round {last_word}")
    "first name " => (@names[who].starts_with("{last_word} "), "her first name isn't {last_word}")
    "beat a " | "beat an " => (
      @model.matches.any(
        each => each.winner == who and @names[each.loser].ends_with(" {last_word}")
      ),
      "she beat nobody with the surname {last_word} in the tournament",
    )
    "conqueror out in round " => (
      loss is some(own) and @losses.get(own.winner)?.round == last_word.to_int(),
      "her conqueror didn't go out in round {last_word}",
    )
    else => panic("{clue} isn't a clue")
  }

  if does_fit { none } else { reason }
}

fn Reader.fitting(self, clues: [Text]) -> List<Int> {
  List.filled_by(16_384, who => who).filter(who => clues.all(clue => @failure(clue, who) is none))
}

fn check_refusal(edit player: Player, reader: Reader, clues: [Text], who: Int) {
  before = copy player.app.game.known.witnesses
  player.press_on(who, "w")
  reasons = clues.filter_map(clue => reader.failure(clue, who))
  expect reasons.any(
    reason => player.notice() == "{reader.names[who]} doesn't fit the lead: {reason}."
  )
  expect player.app.game.known.witnesses == before
}

test "the first lead fits one of eight, and w is refused on the others" {
  var player = Player.with_witnesses(12)
  reader = Reader.of(player)
  expect player.shows("Rematches left: 15") and player.shows("2nd: 14 contenders")

  clues = player.clues(6, 0)
  suspects = reader.fitting(clues[..2])
  [witness] = reader.fitting(clues) else panic("one wrestler should fit")
  expect clues[1] == "out in round 7" and suspects.size == 8
  for who in suspects.filter(other => other != witness) + [player.named("Rex Foxock")] {
    check_refusal(edit player, reader, clues, who)
    expect player.clues(6, 0) == clues and player.shows("Rematches left: 15")
  }

  player.press_on(witness, "w")
  expect player.clues(5, 1)[0] != clues[0]
}

test "all six are found from the leads on the screen, and each refusal is true" {
  set_time_limit(120s)
  var player = Player.with_witnesses(each(12, 0, 4_294_967_295)), rng = random.new(1)
  reader = Reader.of(player)
  for found, round in [7, 7, 6, 6, 5, 4] {
    clues = player.clues(6 - found, found)
    expect clues[1] == "out in round {round}" and 3 <= clues.size <= 4
    [witness] = reader.fitting(clues) else panic("one wrestler should fit {clues}")
    near_misses = rng.sample(reader.fitting(clues[..2]), 4) + [witness ^ 1, witness ^ 1024]
    for who in near_misses.filter(other => other != witness) {
      check_refusal(edit player, reader, clues, who)
    }

    player.press_on(witness, "w")
    expect player.notice().starts_with("{reader.names[witness]} is a witness")
  }

  expect player.press("w").contains("2nd: 14 contenders")
  expect player.notice() == "There's no lead left. You've found every witness."
  expect player.lead_lines(0, 6)[0] == "No lead is open."

  // In draw 12 that's Zara Tangan.
  first_victim = reader.model.matches.first_where(
    each => each.winner == reader.model.podium[0]
  )?.loser else panic("the champion won a match")
  player.press_on(first_victim, "at")
  expect player.notice().starts_with("A witness needs at least two picks")
  expect player.lead_lines(0, 6).size == 2 and player.picked() == reader.names[first_victim]
  expect player.press("q").contains("Quit?") and not player.session.has_quit()
}

test "the lead and the highlighted wrestler's section stay in view, in any pane" {
  var player = Player.with_witnesses(12), rng = random.new(12)
  (reader, clues) = (Reader.of(player), player.clues(6, 0))
  _ = player.press("1{down.repeat(9)}     ")
  for _ in 0..150 {
    player.send(player.random_event(edit rng, except: "gqw?"))
    who = player.highlighted()
    expect player.clues(6, 0) == clues
    expect player.lead_lines(6, 0)[2] == "{reader.names[who]} is {reader.section(who)}."
  }
}
