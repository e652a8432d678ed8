import random
import ./model { Model, Move }
import ./player { Player, backspace, ctrl_h, down, end, escape, home, key, left, letter_keys, up }
import ./samples

test "the game opens on the last rounds, and can be zoomed and panned to the last entrant" {
  var player = Player.new(14)
  expect player.shows("16,384 entrants") and player.shows("Champion")
  expect player.shows("├★{player.app.name(player.app.bracket().champion)}")

  bottom = player.press("+".repeat(14) + left + left + end + down)
  expect bottom.contains("Round 1 ") and bottom.contains("16,384 {player.app.name(16_383)}")
  expect player.app.subject() == 16_383
}

test "any keys can be pressed on a screen of any size" (columns: u8, rows: u8, seed: u32) {
  var player = Player.new(4, (Int(columns), Int(rows))), rng = random.new(seed)
  for _ in 0..100 { player.send(player.random_event(edit rng)) }
}

// Sends any keys and clicks that the screen listens for, and more often the `favored` keys, to
// the end of a game or its first testimony. The model is told only of the keys that make a move,
// and of the name that was highlighted.
fn check_keys(take player: Player, favored: Str) {
  var model = player.model(), rng = random.new(player.app.draw_number)
  var marks = Set<Int>()
  while not model.is_over() and not model.matches.any(each => each.is_testimony) {
    event = player.random_event(edit rng, except: "gq", favored: letter_keys(favored))
    target: Int? = if player.app.dialog is none { player.highlighted() } else { none }
    challenger = copy player.app.challenger
    player.send(event)

    if target is some(who) {
      if event == key('p') { _ = model.play(:nominate(who)) }
      if event == key('r') and challenger is some(first) { _ = model.play(:rematch(first, who)) }
      if event == key('r') and challenger is none and not model.podium.has(who) {
        expect player.app.challenger == who and player.shows("»{player.app.name(who)}")
      }

      if model.has_witnesses {
        if event == key('w') { _ = model.play(:find(who)) }
        if event == key('a') { _ = model.play(:pick(who)) }
        if event == key('t') { _ = model.play(:testify) }
        if event is :key(:escape, _) { model.picks = [] }
      }

      if event == key(' ') and not marks.swap_remove(who) { marks.add(who) }
      if event == key('h') { marks.extend(player.app.marks) }
    }

    known = player.app.game.known
    rematches = model.matches.filter(each => each.round is none)
    expect known.findings.map(each => (Int(each.winner), Int(each.loser)))
      == rematches.map(each => (each.winner, each.loser))
    expect known.podium == model.podium and player.app.game.is_over() == model.is_over()
    expect player.app.picks == model.picks and known.witnesses.waiting() == model.waiting.size
    expect player.app.marks.sorted() == marks.keys().sorted()
  }
}

test "keys act on the highlighted name, and no other key changes the game" {
  draw_number = u32(each(0..10))
  check_keys(Player.new(each(2..=4), draw_number: draw_number), "r")
}

test "the witnesses' keys act on the highlighted name too" {
  set_time_limit(120s)
  check_keys(Player.with_witnesses(u32(each(0..3))), "hwaat")
}

test "Enter follows a match to the opponent, and Backspace retraces it" {
  var player = Player.new(14)
  champion = player.app.subject()
  victim = player.app.bracket().victims(champion)[1]
  expect player.shows("Proved 1st")

  followed = player.press("\r{down}\r")
  expect player.app.subject() == victim and followed.contains("Could be 2nd")
  expect followed.contains("R2  lost to")
  expect player.press("\r").contains("At best 3rd")

  _ = player.press(backspace.repeat(3))
  expect player.app.subject() == champion and player.app.record_row == 1
  _ = player.press("\r21")
  expect player.app.subject() == champion
}

test "Ctrl-H goes back, and isn't a hint" {
  var player = Player.new(14, draw_number: 12)
  expect player.press("1\r").contains("╭ Zara Tangan ")
  expect player.press(ctrl_h).contains("╭ Rex Foxock ")
  expect player.press("gy").contains("and 0 hints.")
}

fn expect_ctrl_h_as_backspace(player: Player) {
  var one = copy player, other = copy player
  expect other.press(ctrl_h) == one.press(backspace)
  expect other.frame.runs() == one.frame.runs() and other.app.trail == one.app.trail
  expect other.app.hints == one.app.hints and other.app.challenger == one.app.challenger
}

test "Ctrl-H does just what Backspace does, in any pane or dialog" {
  var player = Player.new(14, draw_number: u32(each(0..2)), has_witnesses: each(false, true))
  var rng = random.new(player.app.draw_number)
  for keys in ["1 \r\r\r", "\t", "\t", "?", " ", "\rq", "ng", "y", "\r"] {
    _ = player.press(keys)
    expect_ctrl_h_as_backspace(player)
  }

  _ = player.press("n")
  for _ in 0..40 {
    player.send(player.random_event(edit rng, except: "q"))
    expect_ctrl_h_as_backspace(player)
  }
}

test "Space marks a name in any pane, and contenders head the shortlist" {
  var player = Player.new(4)
  victims = player.app.bracket().victims(player.app.subject())
  outsider = player.app.bracket().victims(victims[3])[0]
  screen = player.press("1{end}\r\r{left} 1  ")
  expect player.app.shortlist() == [victims[0], victims[1], outsider]
  expect screen.contains("◆{player.app.name(victims[0])}")
  expect screen.contains("◇{player.app.name(outsider).pad_end(12)} ruled out")

  _ = player.press("\t{down} ")
  expect player.app.shortlist() == [victims[0], outsider]
  expect player.press("  ").contains("Press Space on a name")
}

test "second place is proved from the shortlist" {
  var player = Player.new(14)
  marked = player.press("1" + " ".repeat(14) + "\t")
  expect marked.contains("2nd: 14 contenders") and marked.contains("Rematches left: 39")
  expect player.press("p").contains("The committee isn't convinced.")

  // The winner stays selected, with the next contender just below.
  proved = player.press("r{down}r".repeat(13))
  expect proved.contains("2nd: 1 contender ") and proved.contains("Rematches left: 26")
  second = player.app.shortlist()[0]
  expect player.press("{down}p").contains("can't be 2nd")

  placed = player.press("{up}p")
  expect placed.contains("2nd {player.app.name(second)}") and placed.contains("Proved 2nd")
  expect player.session.focused_name() == "record"
}

test "a rematch that's canceled or refused isn't spent" {
  var player = Player.new(14)
  expect player.press("r").contains("already has a place")
  expect player.press("1{down}r").contains("is at the table")
  expect player.press(escape).contains("called off")
  expect player.press("rr").contains("takes two")
  screen = player.press("r\rr")
  expect screen.contains("The results already show") and screen.contains("Rematches left: 39")
  expect player.app.challenger is none
}

// Marks the contenders in the record that's on the screen, and moves to the shortlist.
fn Player.mark_contenders(edit self) {
  for meeting in @app.game.known.record_of(@app.subject()) {
    is_new = @app.game.known.is_contender(meeting.opponent) and not @app.marks.has(meeting.opponent)
    _ = @press(if is_new { " " } else { down })
  }

  _ = @press("\t")
}

fn Player.call_from_shortlist(edit self, who: Int) {
  row = @app.shortlist().find(who) else panic("they were marked")
  _ = @press("{home}{down.repeat(row)}r")
}

test "a whole game is won with the keys, and the prizes are shown up" {
  var player = Player.new(14), screen = player.press("1")
  for _ in 0..3 {
    player.mark_contenders()
    loop {
      known = player.app.game.known
      [a, b, ..] = known.contenders().sorted_by(who => known.wins(who)) else break
      player.call_from_shortlist(a)
      player.call_from_shortlist(b)
    }

    expect not player.shows("Really")
    screen = player.press("p")
  }

  expect screen.contains("You proved it") and not screen.contains("not proved")
  expect screen.contains("2nd    Dev Reddon    joint 4,097th, out in round 2")
  expect screen.contains("Silver Clara Hawing  really 17th")
    and screen.contains("15 places too high")
  expect player.press("\r").contains("Really 4th")
  expect player.press("vn").contains("draw 8") and player.app.marks.is_empty()
}

test "wasting the rematches ends the game" {
  var player = Player.new(14)
  while not player.app.game.is_over() { player.waste_rematch() }
  expect player.shows("Out of rematches") and player.frame.text().count("not proved") == 3
  expect player.shows("39 of 39 rematches")
}

test "giving up and quitting a game in progress both ask first" {
  var player = Player.new(4)
  expect not player.press("1 gnqn").contains("Really") and not player.session.has_quit()
  expect player.shows("0 wins")
  expect player.press("gy").contains("You gave up")
  expect not player.press("\r").contains("0 wins")
  _ = player.press("q")
  expect player.session.has_quit()
}

test "a game in progress is quit with y, from the bracket or the help page" {
  var player = Player.new(4)
  expect player.press("1 " + each("q", "?q")).contains("Quit?") and not player.session.has_quit()
  _ = player.press("y")
  expect player.session.has_quit()
}

test "n starts the next draw only after the game, and its truth is hidden again" {
  var player = Player.new(4)
  expect player.press("n").contains("draw 7")
  expect player.press("gy\r").contains("Really 1st")
  screen = player.press("n")
  expect screen.contains("draw 8")
    and screen.contains("Proved 1st")
    and not screen.contains("Really")
}

test "the hints alone lead to a win, and are counted" {
  var player = Player.new(5)
  while not player.app.game.is_over() {
    expect player.press("hh").contains("Hint:") and player.session.focused_name() == "shortlist"
    match player.app.hints.last() else panic("a hint was given") {
      :award(_) => _ = player.press("p")
      :rematch(_, second) => {
        _ = player.press("r")
        player.call_from_shortlist(second)
      }
      :find_witness(_) | :testimony(_) => panic("this game has no witnesses")
    }
  }

  expect player.shows("You proved it")
  expect player.shows("and {player.app.game.known.rematches_spent() + 3} hints")
}

fn check_hints(draw_number: u32, rounds: Int) {
  var player = Player.new(rounds, draw_number: draw_number)
  player.expect_to_win_by_hints()
}

test "a player who does what the hints say on the screen wins" {
  check_hints(u32(each(0..4)), each(2, 3, 5, 8))
}

test "a player who does what the hints say on the screen wins at full size" {
  check_hints(u32(each(7, 12)), 14)
}

test "the hints win a game that began with a rematch of the player's own" {
  var player = Player.new(14, draw_number: 3)
  victims = player.app.bracket().victims(player.app.subject())
  player.play(:rematch(victims[5], victims[6]))
  player.expect_to_win_by_hints()
}

test "a hint names the open place, and marks those whom it names" {
  var player = Player.new(3)
  player.redeal(samples.eight)
  name = copy player.app.names.value
  _ = player.press("h")
  expect player.notice().starts_with("Hint: rematch {name[3]} and {name[1]}. Either could be 2nd,")
  expect player.app.marks == [3, 1] and player.shows("Rematches left: 6")

  for move in [Move.rematch(3, 1), :rematch(1, 6), :nominate(3)] { player.play(move) }
  _ = player.press("h")
  expect player.notice()
    == "Hint: everyone but {name[1]} is ruled out of 3rd. Press p on that name."
}

test "a large screen opens on the whole field, with marks among the rounds that have no names" {
  var player = Player.new(14, (140, 38))
  expect not player.shows("·")

  // The mark is in the record, the shortlist, the margin and the locator. In the locator, the star
  // would cover anyone whom the champion beat before round 10.
  expect player.press("1{down.repeat(9)} ").count("◆") == 4
}
