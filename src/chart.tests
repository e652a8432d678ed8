import ./model { Model }
import ./player { Player, cells }

// The rows on which `name` starts in this column of the screen.
fn rows_naming(screen: Str, column: Int, name: Str) -> List<Int> {
  var rows = List<Int>()
  for row, line in screen.lines() {
    if cells(line, column, column + name.size) == name { rows.push(row) }
  }

  rows
}

test "each match is drawn with its winner between the two who played it" {
  draw_number = u32(each(0..4))
  var player = Player.new(4, (120, 40), draw_number)
  screen = player.press("")
  headings = screen.lines()[2]
  columns = ["Round 1", "Quarter-final", "Semi-final", "Final", "Champion"].map(
    heading => headings.find_bytes(heading) else panic("every round fits")
  )

  for played in Model.of_draw(draw_number, 4).matches {
    round = played.round else panic("there has been no rematch")
    (winner, loser) = (player.app.name(played.winner), player.app.name(played.loser))
    [winner_row] =
      rows_naming(screen, columns[round - 1], winner) else panic("{winner} played once")
    [loser_row] = rows_naming(screen, columns[round - 1], loser) else panic("{loser} played once")
    expect rows_naming(screen, columns[round], winner) == [(winner_row + loser_row) / 2]
    expect rows_naming(screen, columns[round], loser).is_empty()
  }
}
