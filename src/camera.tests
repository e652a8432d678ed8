import ./samples

const small = Viewport { columns: 3, rows: 18 }

// 255 is the champion.
fn rising() -> Bracket { Bracket.play(8, samples.rising(8)) }

test "zooming in follows a contestant down to the first round, and zooming out comes back" {
  bracket = rising()
  var camera = Camera.on(bracket, 255)
  for first_round in reverse 0..=6 {
    expect camera.layout(bracket, small).first_round == first_round
    camera.zoom_out(bracket, small, -1)
    expect camera.cursor.holder(bracket) == 255
  }

  for first_round in [1, 2, 3, 4, 5, 6, 6] {
    camera.zoom_out(bracket, small, 1)
    expect camera.layout(bracket, small).first_round == first_round
  }
}

test "a step forward from where someone lost leads to who beat them" {
  bracket = rising()
  var camera = Camera.on(bracket, 11)
  expect camera.cursor == Slot { round: 2, index: 2 }
  camera.step(bracket, small, 1)
  expect camera.cursor.holder(bracket) == 15
  camera.step(bracket, small, -1)
  expect camera.cursor == Slot { round: 2, index: 3 }
}

type Move = pan(i8) | step(i8) | zoom(i8) | visit(u8)
type Room = Int where 1 <= it <= 100

test "the cursor is always in view" (moves: List<(Move, Room, Room)>) {
  bracket = rising()
  var camera = Camera.on(bracket, 255)
  for (move, columns, rows) in moves {
    match move {
      :pan(slots) => camera.pan(bracket, slots)
      :step(rounds) => camera.step(bracket, small, rounds)
      :zoom(levels) => camera.zoom_out(bracket, small, levels)
      :visit(who) => camera = Camera.on(bracket, who)
    }

    layout = camera.layout(bracket, Viewport { columns, rows })
    expect layout.first_round <= camera.cursor.round <= layout.last_round
    expect 0 <= layout.row_of(camera.cursor) < rows
    expect layout.slots_in_view(camera.cursor.round, rows).has(camera.cursor)
  }
}
