// That each key does what it should to the highlighted name, and nothing else.
import random
import ./player {
  Player, backspace, ctrl_h, down, home, key, left, letter_keys, page_down, page_up,
}

// Sends any keys and clicks that the screen listens for, and more often the `favored` keys, to
// the end of a game or its first testimony. The model is told only of the keys that make a move,
// and of the name that was highlighted.
fn check_keys(take player: Player, favored: Str) {
  var model = player.model(), rng = random.new(player.app.draw_number)
  var marks = Set<Int>()
  while not model.is_over() and not model.matches.any(each => each.is_testimony) {
    event = player.random_event(edit rng, except: "gq", favored: letter_keys(favored))
    target: Int? = if player.app.dialog is none { player.highlighted() } else { none }
    challenger = copy player.app.challenger
    player.send(event)

    if target is some(who) {
      if event == key('p') { _ = model.play(:nominate(who)) }
      if event == key('r') and challenger is some(first) { _ = model.play(:rematch(first, who)) }
      if event == key('r') and challenger is none and not model.podium.has(who) {
        expect player.app.challenger == who and player.shows("»{player.app.name(who)}")
      }

      if model.has_witnesses {
        if event == key('w') { _ = model.play(:find(who)) }
        if event == key('a') { _ = model.play(:pick(who)) }
        if event == key('t') { _ = model.play(:testify) }
        if event is :key(:escape, _) { model.picks = [] }
      }

      if event == key(' ') and not marks.swap_remove(who) { marks.add(who) }
      if event == key('h') { marks.extend(player.app.marks) }
    }

    known = player.app.game.known
    rematches = model.matches.filter(each => each.round is none)
    expect known.findings.map(each => (Int(each.winner), Int(each.loser)))
      == rematches.map(each => (each.winner, each.loser))
    expect known.podium == model.podium and player.app.game.is_over() == model.is_over()
    expect player.app.picks == model.picks and known.witnesses.waiting() == model.waiting.size
    expect player.app.marks.sorted() == marks.keys().sorted()
  }
}

test "keys act on the highlighted name, and no other key changes the game" {
  draw_number = u32(each(0..10))
  check_keys(Player.new(each(2..=4), draw_number: draw_number), "r")
}

test "the witnesses' keys act on the highlighted name too" {
  set_time_limit(120s)
  check_keys(Player.with_witnesses(u32(each(0..3))), "hwaat")
}

test "without witnesses there's no lead, and their keys do nothing" {
  var player = Player.new(14, draw_number: 12)
  screen = player.press("1")
  expect screen.contains("Rematches left: 39") and not screen.contains("Lead")
  for key in ["w", "a", "t"] { expect player.press(key) == screen }
}

// The headings of the bracket's columns.
fn Player.headings(self) -> Text {
  screen = @frame.text()
  screen.lines()[2].cut_text("╭").0.words().list().join(" ")
}

test "= zooms in as + does" {
  var player = Player.new(14, draw_number: 12)
  zoom_in = each("=", "+")
  _ = player.press(zoom_in)
  expect player.headings() == "Quarter-final Semi-final Final"
  _ = player.press(zoom_in.repeat(2))
  expect player.headings() == "Round 10 Round 11 Quarter-final"
}

test "PgDn and PgUp move through a round by a screenful" {
  var player = Player.new(14, draw_number: 12)
  expect player.press(left.repeat(4) + home).contains("╭ Tariq Belrey ")
  expect player.press(page_down).contains("╭ Rex Inklow ")
  expect player.press(page_down).contains("╭ Faye Oakman ")
  expect player.press(page_up).contains("╭ Enzo Reding ")
}

test "Enter follows a match to the opponent, and Backspace retraces it" {
  var player = Player.new(14)
  champion = player.app.subject()
  victim = player.app.bracket().victims(champion)[1]
  expect player.shows("Proved 1st")

  followed = player.press("\r{down}\r")
  expect player.app.subject() == victim and followed.contains("Could be 2nd")
  expect followed.contains("R2  lost to")
  expect player.press("\r").contains("At best 3rd")

  _ = player.press(backspace.repeat(3))
  expect player.app.subject() == champion and player.app.record_row == 1
  _ = player.press("\r21")
  expect player.app.subject() == champion
}

test "Ctrl-H goes back, and isn't a hint" {
  var player = Player.new(14, draw_number: 12)
  expect player.press("1\r").contains("╭ Zara Tangan ")
  expect player.press(ctrl_h).contains("╭ Rex Foxock ")
  expect player.press("gy").contains("and 0 hints.")
}

fn expect_ctrl_h_as_backspace(player: Player) {
  var one = copy player, other = copy player
  expect other.press(ctrl_h) == one.press(backspace)
  expect other.frame.runs() == one.frame.runs() and other.app.trail == one.app.trail
  expect other.app.hints == one.app.hints and other.app.challenger == one.app.challenger
}

test "Ctrl-H does just what Backspace does, in any pane or dialog" {
  var player = Player.new(14, draw_number: u32(each(0..2)), has_witnesses: each(false, true))
  var rng = random.new(player.app.draw_number)
  for keys in ["1 \r\r\r", "\t", "\t", "?", " ", "\rq", "ng", "y", "\r"] {
    _ = player.press(keys)
    expect_ctrl_h_as_backspace(player)
  }

  _ = player.press("n")
  for _ in 0..40 {
    player.send(player.random_event(edit rng, except: "q"))
    expect_ctrl_h_as_backspace(player)
  }
}
