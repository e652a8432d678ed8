// A rematch that's waiting for an opponent, as the player sees it.
import ./player { Player, down, end, escape, home, left }

test "whoever is at the table stays in view under other messages, until her rematch" {
  var player = Player.with_witnesses(12)
  _ = player.press("{left.repeat(4)}{home}r{end}w")
  expect player.notice() == "Faye Oakman doesn't fit the lead: she isn't in Vera Darsey's section."
  expect player.at_table() == "Tariq Belrey"
  _ = player.press("1")
  expect player.at_table() == "Tariq Belrey"

  _ = player.press("r")
  expect player.notice() == "Tariq Belrey outlasts Zara Tangan."
  expect player.shows("Rematches left: 14") and player.at_table() is none
}

test "the table, five picks, a refusal and the lead are all in view at once" {
  var player = Player.with_witnesses(12)
  _ = player.press("1" + "a{down}".repeat(5) + "rt?\r")
  expect player.picked() == "Zara Tangan, Priya Yarram, Bruno Cobdon, Kai Belham, Iris Hartrey"
  expect player.at_table() == "Malik Dunman" and player.shows("Rematches left: 15")
  expect player.notice() == "No witness is waiting to testify."
  expect player.pane("Witnesses: 6 hidden, 0 waiting")[..2]
    == ["Lead: in Vera Darsey's section, out in round 7,", "first name Gil, beat a Foxcot"]
}

test "Esc, a hint, a refused rematch and giving up each clear the table, and cost nothing" {
  var player = Player.new(14, draw_number: 12)
  _ = player.press("1r")
  expect player.at_table() == "Zara Tangan"
  _ = player.press("gn")
  expect player.at_table() == "Zara Tangan"

  _ = player.press(each(escape, "h", "r", "{left}r", "gy\r"))
  expect player.at_table() is none and player.shows("Rematches left: 39")
}
