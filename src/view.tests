import random
import ./player { Player, backspace, ctrl_h, down, end, escape, home, key, left, letter_keys, up }

test "the game opens on the last rounds, and can be zoomed and panned to the last entrant" {
  var player = Player.new(14)
  expect player.shows("16,384 entrants") and player.shows("Champion")
  expect player.shows("├★{player.app.name(player.app.bracket().champion)}")

  bottom = player.press("+".repeat(14) + left + left + end + down)
  expect bottom.contains("Round 1 ") and bottom.contains("16,384 {player.app.name(16_383)}")
  expect player.app.subject() == 16_383
}

test "any keys can be pressed on a screen of any size" (columns: u8, rows: u8, seed: u32) {
  var player = Player.new(4, (Int(columns), Int(rows))), rng = random.new(seed)
  for _ in 0..100 { player.send(player.random_event(edit rng)) }
}

// Sends any keys and clicks that the screen listens for, and more often the `favored` keys, to
// the end of a game or its first testimony. The model is told only of the keys that make a move,
// and of the name that was highlighted.
fn check_keys(take player: Player, favored: Str) {
  var model = player.model(), rng = random.new(player.app.draw_number)
  var marks = Set<Int>()
  while not model.is_over() and not model.matches.any(each => each.is_testimony) {
    event = player.random_event(edit rng, except: "gq", favored: letter_keys(favored))
    target: Int? = if player.app.dialog is none { player.highlighted() } else { none }
    challenger = copy player.app.challenger
    player.send(event)

    if target is some(who) {
      if event == key('p') { _ = model.play(:nominate(who)) }
      if event == key('r') and challenger is some(first) { _ = model.play(:rematch(first, who)) }
      if event == key('r') and challenger is none and not model.podium.has(who) {
        expect player.app.challenger == who and player.shows("»{player.app.name(who)}")
      }

      if model.has_witnesses {
        if event == key('w') { _ = model.play(:find(who)) }
        if event == key('a') { _ = model.play(:pick(who)) }
        if event == key('t') { _ = model.play(:testify) }
        if event is :key(:escape, _) { model.picks = [] }
      }

      if event == key(' ') and not marks.swap_remove(who) { marks.add(who) }
      if event == key('h') { marks.extend(player.app.marks) }
    }

    known = player.app.game.known
    rematches = model.matches.filter(each => each.round is none)
    expect known.findings.map(each => (Int(each.winner), Int(each.loser)))
      == rematches.map(each => (each.winner, each.loser))
    expect known.podium == model.podium and player.app.game.is_over() == model.is_over()
    expect player.app.picks == model.picks and known.witnesses.waiting() == model.waiting.size
    expect player.app.marks.sorted() == marks.keys().sorted()
  }
}

test "keys act on the highlighted name, and no other key changes the game" {
  draw_number = u32(each(0..10))
  check_keys(Player.new(each(2..=4), draw_number: draw_number), "r")
}

test "the witnesses' keys act on the highlighted name too" {
  set_time_limit(120s)
  check_keys(Player.with_witnesses(u32(each(0..3))), "hwaat")
}

test "Enter follows a match to the opponent, and Backspace retraces it" {
  var player = Player.new(14)
  champion = player.app.subject()
  victim = player.app.bracket().victims(champion)[1]
  expect player.shows("Proved 1st")

  followed = player.press("\r{down}\r")
  expect player.app.subject() == victim and followed.contains("Could be 2nd")
  expect followed.contains("R2  lost to")
  expect player.press("\r").contains("At best 3rd")

  _ = player.press(backspace.repeat(3))
  expect player.app.subject() == champion and player.app.record_row == 1
  _ = player.press("\r21")
  expect player.app.subject() == champion
}

test "Ctrl-H goes back, and isn't a hint" {
  var player = Player.new(14, draw_number: 12)
  expect player.press("1\r").contains("╭ Zara Tangan ")
  expect player.press(ctrl_h).contains("╭ Rex Foxock ")
  expect player.press("gy").contains("and 0 hints.")
}

fn expect_ctrl_h_as_backspace(player: Player) {
  var one = copy player, other = copy player
  expect other.press(ctrl_h) == one.press(backspace)
  expect other.frame.runs() == one.frame.runs() and other.app.trail == one.app.trail
  expect other.app.hints == one.app.hints and other.app.challenger == one.app.challenger
}

test "Ctrl-H does just what Backspace does, in any pane or dialog" {
  var player = Player.new(14, draw_number: u32(each(0..2)), has_witnesses: each(false, true))
  var rng = random.new(player.app.draw_number)
  for keys in ["1 \r\r\r", "\t", "\t", "?", " ", "\rq", "ng", "y", "\r"] {
    _ = player.press(keys)
    expect_ctrl_h_as_backspace(player)
  }

  _ = player.press("n")
  for _ in 0..40 {
    player.send(player.random_event(edit rng, except: "q"))
    expect_ctrl_h_as_backspace(player)
  }
}

test "Space marks a name in any pane, and contenders head the shortlist" {
  var player = Player.new(4)
  victims = player.app.bracket().victims(player.app.subject())
  outsider = player.app.bracket().victims(victims[3])[0]
  screen = player.press("1{end}\r\r{left} 1  ")
  expect player.app.shortlist() == [victims[0], victims[1], outsider]
  expect screen.contains("◆{player.app.name(victims[0])}")
  expect screen.contains("◇{player.app.name(outsider).pad_end(12)} ruled out")

  _ = player.press("\t{down} ")
  expect player.app.shortlist() == [victims[0], outsider]
  expect player.press("  ").contains("Press Space on a name")
}

test "second place is proved from the shortlist" {
  var player = Player.new(14)
  marked = player.press("1" + " ".repeat(14) + "\t")
  expect marked.contains("2nd: 14 contenders") and marked.contains("Rematches left: 39")
  expect player.press("p").contains("The committee isn't convinced.")

  // The winner stays selected, with the next contender just below.
  proved = player.press("r{down}r".repeat(13))
  expect proved.contains("2nd: 1 contender ") and proved.contains("Rematches left: 26")
  second = player.app.shortlist()[0]
  expect player.press("{down}p").contains("can't be 2nd")

  placed = player.press("{up}p")
  expect placed.contains("2nd {player.app.name(second)}") and placed.contains("Proved 2nd")
  expect player.session.focused_name() == "record"
}

test "a rematch that's canceled or refused isn't spent" {
  var player = Player.new(14)
  expect player.press("r").contains("already has a place")
  expect player.press("1{down}r").contains("is at the table")
  expect player.press(escape).contains("called off")
  expect player.press("rr").contains("takes two")
  screen = player.press("r\rr")
  expect screen.contains("The results already show") and screen.contains("Rematches left: 39")
  expect player.app.challenger is none
}

test "a large screen opens on the whole field, with marks among the rounds that have no names" {
  var player = Player.new(14, (140, 38))
  expect not player.shows("·")

  // The mark is in the record, the shortlist, the margin and the locator. In the locator, the star
  // would cover anyone whom the champion beat before round 10.
  expect player.press("1{down.repeat(9)} ").count("◆") == 4
}
