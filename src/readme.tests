// That the examples in README.md run as shown.
import ./player { Player, cells, down, home }

const readme: [u8] = embed "../README.md"

test "the keys of the first rematch give the screen that's pictured" {
  var player = Player.new(14, draw_number: 12)

  // The program opens on the help.
  _ = player.press("?")
  screen = player.press("\r1" + " ".repeat(14) + "{home}\tr{down}r")
  expect readme.contains("```text\n{screen.trim_end()}\n```")
}

test "draw 12 opens with the lead that's pictured" {
  screen = Player.with_witnesses(12).frame.text()
  lead_box = screen.lines()[16..21].map(row => cells(row, 0, 52)).join("\n")
  expect readme.contains("```text\n{lead_box}\n```")
}
