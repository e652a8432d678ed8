import random
import ./model { Match, Model }
import ./player { Player, cells, down, end, left, page_down, page_up, right, up }

// The rows on which `name` starts in this column of the screen.
fn rows_naming(screen: Str, column: Int, name: Str) -> List<Int> {
  var rows = List<Int>()
  for row, line in screen.lines() {
    if cells(line, column, column + name.size) == name { rows.push(row) }
  }

  rows
}

test "each match is drawn with its winner between the two who played it" {
  draw_number = u32(each(0..4))
  var player = Player.new(4, (120, 40), draw_number)
  screen = player.frame.text()
  headings = screen.lines()[2]
  columns = ["Round 1", "Quarter-final", "Semi-final", "Final", "Champion"].map(
    heading => headings.find_bytes(heading) else panic("every round fits")
  )

  for played in Model.of_draw(draw_number, 4).matches {
    round = played.round else panic("there has been no rematch")
    (winner, loser) = (player.app.name(played.winner), player.app.name(played.loser))
    [winner_row] =
      rows_naming(screen, columns[round - 1], winner) else panic("{winner} played once")
    [loser_row] = rows_naming(screen, columns[round - 1], loser) else panic("{loser} played once")
    expect rows_naming(screen, columns[round], winner) == [(winner_row + loser_row) / 2]
    expect rows_naming(screen, columns[round], loser).is_empty()
  }
}

const late_rounds: List<Text> = ["Quarter-final", "Semi-final", "Final", "Champion"]

// The round of the full tournament that a heading names. The champion's comes after the last.
fn round_headed(heading: Str) -> Int {
  if late_rounds.find(heading) is some(late) { return 12 + late }
  heading.trim_prefix("Round ").to_int() else panic("{heading} isn't a heading")
}

// The bracket's rows of a screen, with each name's line in the draw and each contestant's one loss.
data Picture { rows: List<Text>, lines: read Map<Text, Int>, losses: read Map<Int, Match> }

fn Picture.named_at(self, column: Int, row: Int) -> Int? {
  @lines.get(cells(@rows[row], column, column + 12).replace("─", "").trim())
}

// Follows the line from a name to where it joins the next round, unless that's off the screen.
fn Picture.follow(self, column: Int, from: Int) -> Int? {
  corner = cells(@rows[from], column, column + 1)
  expect corner == "┐" or corner == "┘"
  var row = from
  loop {
    row += if corner == "┐" { 1 } else { -1 }
    cell = cells(try @rows.get(row), column, column + 1)
    if cell == "├" { return row }
    expect cell == "│"
  }
}

// Checks the names under the heading that starts in this column, and returns how many there are.
fn Picture.check_round(self, column: Int, round: Int, is_last_in_view: Bool) -> Int {
  var count = 0
  for row in 0..@rows.size {
    who = @named_at(column, row) else continue
    count += 1
    loss = @losses.get(who)
    last_round = loss?.round else 15
    expect round <= last_round
    if round == 1 {
      expect cells(@rows[row], 0, column - 1).trim() == (who + 1).with_commas()
    }

    if round == 15 { continue }

    joint = @follow(column + 13, row) else continue
    winner = if round == last_round { loss?.winner } else { who }
    if not is_last_in_view { expect @named_at(column + 15, joint) == winner }
  }

  count
}

const moving_keys = ["+", "+", "-", up, down, right, left, page_up, page_down]

test "at full size, each line leads to the match's winner, wherever the view is moved" {
  (width, height) = each((80, 24), (81, 61), (140, 38))
  var player = Player.new(14, (width, height)), rng = random.new(width)
  model = Model.of_draw(7, 14)
  losses = Map.of(model.matches, each => (each.loser, each))
  lines = Map.of_pairs(List.filled_by(16_384, who => (copy player.app.name(who), who)))
  var rounds_seen = Set<Int>()
  for step in 0..150 {
    // Every so often it jumps to someone who won a random number of rounds.
    if step % 5 == 0 {
      round = rng.between(1, 14)
      played = model.matches.filter(each => each.round == round)
      player.go_to(played[rng.below(played.size)].loser)
    }

    screen = player.press(moving_keys[rng.below(moving_keys.size)])
    headings = screen.lines()[2].cut_text("╭").0
    picture = Picture { rows: screen.lines()[3..height - 3].map(row => copy row), lines, losses }
    var column = headings.size - headings.trim_start().size, names = 0
    while column < headings.trim_end().size {
      round = round_headed(cells(headings, column, column + 15).trim())
      rounds_seen.add(round)
      names += picture.check_round(column, round, column + 15 >= headings.trim_end().size)
      column += 15
    }

    expect names >= 7
  }

  expect rounds_seen.size == 15
}

test "the game opens on the last rounds, and can be zoomed and panned to the last entrant" {
  var player = Player.new(14)
  expect player.shows("16,384 entrants") and player.shows("Champion")
  expect player.shows("├★{player.app.name(player.app.bracket().champion)}")

  bottom = player.press("+".repeat(14) + left + left + end + down)
  expect bottom.contains("Round 1 ") and bottom.contains("16,384 {player.app.name(16_383)}")
  expect player.app.subject() == 16_383
}

test "a large screen opens on the whole field, with marks among the rounds that have no names" {
  var player = Player.new(14, (140, 38))
  expect not player.shows("·")

  // The mark is in the record, the shortlist, the margin and the locator. In the locator, the star
  // would cover anyone whom the champion beat before round 10.
  expect player.press("1{down.repeat(9)} ").count("◆") == 4
}
