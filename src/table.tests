// A rematch that's waiting for an opponent, as the player sees it.
import random
import extra/tui { Event }
import ./game { Game }
import ./player { Player, down, end, escape, home, key, left, letter_keys }

test "whoever is at the table stays in view under other messages, until her rematch" {
  var player = Player.with_witnesses(12)
  _ = player.press("{left.repeat(4)}{home}r{end}w")
  expect player.notice() == "Faye Oakman doesn't fit the lead: she isn't in Vera Darsey's section."
  expect player.at_table() == "Tariq Belrey"
  _ = player.press("1")
  expect player.at_table() == "Tariq Belrey"

  _ = player.press("r")
  expect player.notice() == "Tariq Belrey outlasts Zara Tangan."
  expect player.shows("Rematches left: 14") and player.at_table() is none
}

test "the table, five picks, a refusal and the lead are all in view at once" {
  var player = Player.with_witnesses(12)
  _ = player.press("1" + "a{down}".repeat(5) + "rt?\r")
  expect player.picked() == "Zara Tangan, Priya Yarram, Bruno Cobdon, Kai Belham, Iris Hartrey"
  expect player.at_table() == "Malik Dunman" and player.shows("Rematches left: 15")
  expect player.notice() == "No witness is waiting to testify."
  expect player.pane("Witnesses: 6 hidden, 0 waiting")[..2]
    == ["Lead: in Vera Darsey's section, out in round 7,", "first name Gil, beat a Foxcot"]
}

test "Esc, a hint, a refused rematch and giving up each clear the table, and cost nothing" {
  var player = Player.new(14, draw_number: 12)
  _ = player.press("1r")
  expect player.at_table() == "Zara Tangan"
  _ = player.press("gn")
  expect player.at_table() == "Zara Tangan"

  _ = player.press(each(escape, "h", "r", "{left}r", "gy\r"))
  expect player.at_table() is none and player.shows("Rematches left: 39")
}

test "a rematch that's canceled or refused isn't spent" {
  var player = Player.new(14)
  expect player.press("r").contains("already has a place")
  expect player.press("1{down}r").contains("is at the table")
  expect player.press(escape).contains("called off")
  expect player.press("rr").contains("takes two")
  screen = player.press("r\rr")
  expect screen.contains("The results already show") and screen.contains("Rematches left: 39")
  expect player.app.challenger is none
}

test "a refused p leaves her at the table" {
  var player = Player.new(14, draw_number: 12)
  _ = player.press("1r{down}p")
  expect player.notice().starts_with("The committee isn't convinced.")
  expect player.at_table() == "Zara Tangan" and player.shows("Rematches left: 39")

  _ = player.press("r")
  expect player.notice() == "Priya Yarram outlasts Zara Tangan."
  expect player.shows("Rematches left: 38")
}

test "a pick can be called to the table, and one Esc undoes both" {
  var player = Player.with_witnesses(12)
  _ = player.press("1ar")
  expect player.at_table() == "Zara Tangan" and player.picked() == "Zara Tangan"
  expect player.pane("Rex Foxock")[1] == "R1 beat »Zara Tangan"

  _ = player.press(escape)
  expect player.at_table() is none and not player.shows("Picked:")
  expect player.notice() == "The rematch is called off."
}

test "a testimony clears the table and the picks, and costs no rematch" {
  var player = Player.with_witnesses(12)
  _ = player.press("hw1a{down}a{down}r")
  expect player.at_table() == "Bruno Cobdon"

  _ = player.press("t")
  expect player.notice() == "Gil Marner testifies, strongest first: Priya Yarram, Zara Tangan."
  expect player.at_table() is none and not player.shows("Picked:")
  expect player.shows("Rematches left: 15")
}

fn Player.expect_table(self, waiting: Int?) {
  name = waiting.map(who => copy @app.name(who))
  expect @at_table() == name
  if @notice().cut_text(" is at the table") is (called, some(_)) { expect name == called }
}

fn Player.expect_nothing_hidden(self) {
  known = @app.game.known
  expect @notice() == @app.notice.text and @is_warned() == @app.is_warned
  expect @shows("Rematches left: {@app.game.rematches_left()}\n")
  expect (@picked() else "") == @app.picks.map(who => copy @app.name(who)).join(", ")
  for ahead, who in known.podium {
    expect @shows("{["1st", "2nd", "3rd", "4th"][ahead]} {@app.name(who)}")
  }

  if known.witnesses.open_lead() is not none {
    lines =
      @pane("Witnesses: {known.witnesses.hidden()} hidden, {known.witnesses.waiting()} waiting")
    expect lines.size == 3 and lines[0].starts_with("Lead: ")
  }
}

// Whether this event, which took the game from `before` to `after`, ends a wait. Nothing else may.
fn ends_the_wait(event: Event, had_dialog: Bool, before: Game, after: Game) -> Bool {
  (not had_dialog and event is :key(:escape | :char('r' | 'h'), :plain))
    or after.known.witnesses.heard > before.known.witnesses.heard
    or after.known.podium.size > before.known.podium.size
    or after.has_given_up
}

// Presses keys at random, keeps its own note of who is waiting, and reads each screen that has no
// dialog.
fn check_table(take player: Player, favored: Str, steps: Int) {
  var rng = random.new(player.app.draw_number), waiting: Int? = none
  keys = letter_keys(favored) + [:key(:down, :plain)]
  _ = player.press("1")
  for _ in 0..steps {
    (had_dialog, before) = (player.app.dialog is not none, copy player.app.game)

    // Favoring keys in a dialog would only keep it open for longer.
    event = player.random_event(edit rng, except: "q", favored: if had_dialog { [] } else { keys })
    called: Int? = if event == key('r') and not had_dialog { player.highlighted() } else { none }
    player.send(event)

    if waiting is not none {
      if ends_the_wait(event, had_dialog, before, player.app.game) { waiting = none }
    } else if called is some(who) and not before.is_over() and not before.known.podium.has(who) {
      waiting = who
    }

    if player.app.dialog is not none { continue }
    player.expect_table(waiting)
    player.expect_nothing_hidden()
  }
}

test "the screen says who is at the table whenever someone is, and never otherwise" {
  size = each((80, 24), (81, 25), (140, 38))
  check_table(Player.new(each(2, 3, 5), size, u32(each(0..3))), "rrpn", 150)
}

test "the screen says who is at the table in a game with witnesses too" {
  var player = Player.with_witnesses(u32(each(0..3)))
  for _ in 0..4 { player.find_next_witness() }
  check_table(player, "1raaptw", 200)
}

test "the table and the warning are in view together" {
  var player = Player.new(14, draw_number: 12)
  while not player.is_warned() { player.waste_rematch() }
  _ = player.press("1r")
  expect player.at_table() == "Zara Tangan" and player.is_warned()
  player.expect_nothing_hidden()
}
