// The warning that a game can't be won, as the player sees it.
import ./player { Player, down, escape, left }

fn Player.waste_unwarned(edit self, rematches: Int) {
  for _ in 0..rematches {
    @waste_rematch()
    expect not @is_warned()
  }
}

fn Player.rivals_of(self, names: [Str]) -> List<Text> {
  all = @app.game.known.contenders().map(who => copy @app.name(who))
  all.filter(name => not names.has(name))
}

fn Player.beat(edit self, winner: Str, loser: Str) {
  @play(:rematch(@named(winner), @named(loser)))
  expect @app.game.known.findings.last()?.loser == @named(loser)
}

test "a player who follows the hints is never warned" {
  has_witnesses = each(false, true)
  var player = Player.new(14, draw_number: 12, has_witnesses: has_witnesses)
  player.expect_to_win_by_hints()
  expect player.shows(if has_witnesses { "2 of 15 rematches" } else { "39 of 39 rematches" })
}

test "the warning stays, whatever the player does, until she gives up" {
  var player = Player.new(14, draw_number: 12)

  // Thirteen would do, if Zara Tangan beat Priya Yarram and Mae Verham beat the other twelve.
  player.waste_unwarned(26)
  player.waste_rematch()
  expect player.shows("This game can't be won. Press g to give up.")
  expect player.shows("Rematches left: 12") and player.shows("2nd: 14 contenders")
  last = player.app.game.known.findings[26]
  expect player.notice().starts_with(player.app.name(last.winner))
    and player.notice().ends_with(" {player.app.name(last.loser)}.")

  for keys in [" ", "p", "h", "?", "\r", "\t", "\t", "+", "1", "q", "n", "g", escape] {
    _ = player.press(keys)
    expect player.is_warned()
  }

  player.beat("Priya Yarram", "Zara Tangan")
  expect player.is_warned() and player.shows("Rematches left: 11")
  _ = player.press("gy")
  expect player.pane("You gave up").has("Draw 12: you used 28 of 39 rematches, and 1 hint.")
  expect not player.is_warned()
  _ = player.press("\r")
  expect not player.is_warned()
  expect player.press("n").contains("16,384 entrants, draw 13") and not player.is_warned()
}

fn Player.beat_unwarned(edit self, winner: Str, losers: [Text]) {
  for loser in losers {
    @beat(winner, loser)
    expect not @is_warned()
  }
}

fn Player.place_unwarned(edit self, name: Str) {
  @play(:nominate(@named(name)))
  expect @app.game.known.podium.has(@named(name)) and not @is_warned()
}

test "there's no warning in a game that takes luck to win" {
  var player = Player.new(14, draw_number: 12)
  player.waste_unwarned(16)
  player.beat_unwarned("Iris Hartrey", player.rivals_of([
    "Iris Hartrey", "Nico Gardon", "Priya Yarram",
  ]))
  player.beat_unwarned("Nico Gardon", ["Iris Hartrey"])
  player.beat_unwarned("Priya Yarram", ["Nico Gardon"])
  player.place_unwarned("Priya Yarram")
  player.beat_unwarned("Nico Gardon", ["Mae Verham"])
  player.place_unwarned("Nico Gardon")
  player.beat_unwarned("Mei Kelby", player.rivals_of(["Mei Kelby"]))
  player.place_unwarned("Mei Kelby")
  expect player.shows("You proved it") and player.shows("Rematches left: 0")
}

test "a place can still be claimed after the warning, and the game ends as it would have" {
  var player = Player.new(14, draw_number: 12)
  player.waste_unwarned(20)
  for rival in player.rivals_of(["Priya Yarram"]) { player.beat("Priya Yarram", rival) }
  expect player.is_warned()
    and player.shows("Rematches left: 6")
    and player.shows("2nd: 1 contender ")

  player.play(:nominate(player.named("Priya Yarram")))
  expect player.shows("2nd Priya Yarram   3rd: 14 contenders")
  for _ in 0..6 {
    expect player.is_warned() and player.app.dialog is none
    player.match_fewest_wins(1)
  }

  expect player.shows("Out of rematches") and not player.is_warned()
}

fn with_only_witnesses_left() -> Player {
  var player = Player.with_witnesses(12)
  for spent in 0..15 {
    if spent == 13 { player.place_unwarned("Priya Yarram") }
    player.match_fewest_wins(1)
    expect not player.is_warned()
  }

  expect player.shows("Rematches left: 0") and player.shows("3rd: 12 contenders")
  expect player.shows("6 hidden")
  player
}

test "there's no warning while the witnesses can make up for the rematches" {
  var player = with_only_witnesses_left()
  player.expect_to_win_by_hints()
}

test "the warning comes when witnesses are wasted, and hides neither the lead nor the picks" {
  var player = with_only_witnesses_left(), warnings = List<Bool>()
  for _ in 0..5 {
    player.find_next_witness()
    player.ask_about_two_with_fewest_wins()
    warnings.push(player.is_warned())
  }

  // After two, it would take three witnesses to settle third and two more for fourth.
  expect warnings == [false, true, true, true, true]
  expect player.shows("3rd: 7 contenders") and player.notice().contains(" testifies, ")
  expect player.pane("Witnesses: 1 hidden, 0 waiting")[0].ends_with("out in round 4,")

  player.find_next_witness()
  five = player.app.game.known.contenders()[..5]
  for who in five { player.play(:pick(who)) }
  expect player.picked() == five.map(who => copy player.app.name(who)).join(", ")
  for keys in ["", "?", " ", "\r"] {
    _ = player.press(keys)
    expect player.is_warned()
  }

  _ = player.press("t")
  expect player.shows("Out of rematches") and not player.is_warned()
  expect player.press("\r").contains("3rd: 3 contenders")
}

test "the warning leaves room for the longest draw number" {
  var player = Player.new(14, draw_number: 4_294_967_295)
  while not player.is_warned() { player.waste_rematch() }
  expect player.frame.text().lines()[0]
    == "This game can't be won. Press g to give up.  draw 4294967295  Rematches left: 12"
}
