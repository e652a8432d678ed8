// The proof stops at the interface's state. These tests go on to what's drawn, colors included.
import random { Rng }
import ./model { Model, Move }
import ./player { Player }

// Two players at games that have the same names and results, and different strengths.
type Twins { one: Player, other: Player }

fn Twins.can_be_told_apart(self) -> Bool {
  @one.app.game.is_over() or @one.app.game.known.findings != @other.app.game.known.findings
}

fn Twins.expect_one_screen(self) {
  expect @one.frame.text() == @other.frame.text()
  expect @one.frame.runs() == @other.frame.runs()
}

// Plays up to `most_moves` in one game, and then the same moves in another that they also fit.
fn Twins.after(most_moves: Int, rounds: Int, has_witnesses: Bool, edit rng: Rng) -> Twins {
  draw_number = u32(rng.below(1_000_000))
  var twins = Twins {
    one: Player.new(rounds, draw_number: draw_number, has_witnesses: has_witnesses),
    other: Player.new(rounds, draw_number: draw_number, has_witnesses: has_witnesses),
  }

  var model = twins.one.model(), moves = List<Move>()
  for _ in 0..most_moves {
    move = model.random_move(edit rng)
    var next = model
    _ = next.play(move)
    if next.is_over() { break }
    model = next
    moves.push(move)
  }

  twins.one.redeal(model.strengths)
  twins.other.redeal(model.other_strengths(edit rng))
  twins.expect_one_screen()
  for move in moves {
    twins.one.play(move)
    twins.other.play(move)
    twins.expect_one_screen()
  }

  twins
}

fn Twins.press_on(edit self, who: Int, keys: Str) {
  @one.press_on(who, keys)
  @other.press_on(who, keys)
  @expect_one_screen()
}

// Tries all that's free: a hint, and then a mark and a claim for each contender and someone else.
fn Twins.probe(edit self, edit rng: Rng) {
  known = copy @one.app.game.known
  contenders = known.contenders()
  @press_on(known.bracket.champion, "h")
  for who in contenders + [rng.below(known.size())] {
    @press_on(who, " ")
    if contenders != [who] { @press_on(who, "p") }
  }
}

// Presses any keys that the screen listens for, until the games may rightly be told apart.
fn Twins.wander(edit self, steps: Int, edit rng: Rng) {
  for _ in 0..steps {
    expect @one.session.active_events() == @other.session.active_events()
    event = @one.random_event(edit rng)
    @one.send(event)
    @other.send(event)
    if @can_be_told_apart() { return }
    @expect_one_screen()
  }
}

fn check_twins(seed: Int, rounds: Int, most_moves: Int, has_witnesses: Bool = false) {
  var rng = random.new(seed)
  var twins = Twins.after(most_moves, rounds, has_witnesses, edit rng)
  twins.probe(edit rng)
  twins.wander(60, edit rng)
}

test "two games with the same results have the same screens" {
  check_twins(each(0..4), each(3, 4, 6), each(0, 5, 12, 25))
}

test "two games with the same results have the same screens at full size" {
  check_twins(each(0..2), 14, each(0, 30, 55))
}

test "two games with the same results and witnesses have the same screens" {
  set_time_limit(120s)
  check_twins(1, 14, each(0, 70), has_witnesses: true)
}

// Without this, the tests above could pass by comparing a game with itself.
test "the other game seldom has the same true second" {
  var rng = random.new(1), differences = 0
  model = Model.of_draw(12, 8)
  for _ in 0..20 {
    if model.other_strengths(edit rng).find(254) != model.strengths.find(254) { differences += 1 }
  }

  expect differences > 10
}
