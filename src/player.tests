// A player for the tests of the screen. A Session runs the view with no terminal.
import random { Rng }
import extra/term_ui as ui
import extra/tui { Event, Frame }
import ./app { App }
import ./game { Game, with_witnesses }
import ./model { Model, Move }
import ./view

pub const up = "\x1b[A"
pub const down = "\x1b[B"
pub const right = "\x1b[C"
pub const left = "\x1b[D"
pub const page_up = "\x1b[5~"
pub const page_down = "\x1b[6~"
pub const home = "\x1b[H"
pub const end = "\x1b[F"
pub const escape = "\x1b"
pub const backspace = "\x7f"
pub const ctrl_h = "\x08"

pub fn key(letter: Char) -> Event { :key(:char(letter), :plain) }

pub fn letter_keys(letters: Str) -> List<Event> { letters.char_list().map(letter => key(letter)) }

pub data Player { app: App, session: ui.Session, frame: Frame }

// She starts at the first screen, with the help closed.
pub fn Player.new(
  rounds: Int,
  size: (Int, Int) = (80, 24),
  draw_number: u32 = 7,
  has_witnesses: Bool = false,
) -> Player {
  var player = Player {
    app: App.new(draw_number, rounds, has_witnesses),
    session: ui.Session.new(size),
    frame: Frame.new(size),
  }

  _ = player.press("")
  player
}

// Only the full tournament has room for leads.
pub fn Player.with_witnesses(draw_number: u32) -> Player {
  Player.new(14, draw_number: draw_number, has_witnesses: true)
}

// Starts the game again, with the same names and leads, and these strengths.
pub fn Player.redeal(edit self, strengths: [Int]) {
  @app.game =
    with_witnesses(Game.new(@app.bracket().rounds, strengths), @app.game.known.witnesses.leads)
  @go_to(@app.bracket().champion)
}

// A model of this game as it began. Who its witnesses should be is checked in `lead_box.tests`.
pub fn Player.model(self) -> Model {
  witnesses = @app.game.known.witnesses.leads.map(lead => Int(lead.witness))
  Model.of_draw(@app.draw_number, @app.bracket().rounds, witnesses)
}

pub fn Player.named(self, name: Str) -> Int {
  @app.names.value.find_where(each => each == name) else panic("nobody is called {name}")
}

// --- Typing ---

// Returns the text on the screen after these keys are typed.
pub fn Player.press(edit self, keys: Str) -> Text {
  @session.send_keys(keys, uses_alt: false)
  edit app = @app
  @frame = @session.render((edit provider) => with ui.View = edit provider { view.show(edit app) })
  @frame.text()
}

pub fn Player.send(edit self, event: Event) {
  @session.send_event(event)
  _ = @press("")
}

// Any key or click that the screen listens for, but none of the letters in `except`. Each of the
// `favored` comes up a third as often as all of those together, whether or not it's listened for.
pub fn Player.random_event(self, edit rng: Rng, except: Str = "", favored: [Event] = []) -> Event {
  if favored.get(rng.below(favored.size + 3)) is some(event) { return event }
  left_out = letter_keys(except)
  events = @session.active_events().filter(event => not left_out.has(event))
  events[rng.below(events.size)]
}

// Puts the bracket's cursor on `who`, and gives it the focus.
pub fn Player.go_to(edit self, who: Int) {
  @app.visit(who)
  _ = @press(left)
}

pub fn Player.press_on(edit self, who: Int, key: Str) {
  @go_to(who)
  _ = @press(key)
}

// Moves down the focused list until this name is highlighted.
fn Player.select_name(edit self, name: Str) {
  _ = @press(home)
  for _ in 0..50 {
    if ui.highlighted_text(@frame).contains("{name} ") { return }
    _ = @press(down)
  }

  panic("{name} isn't in the list")
}

// --- Reading the screen ---

pub fn Player.shows(self, text: Str) -> Bool { @frame.text().contains(text) }

pub fn Player.is_warned(self) -> Bool { @shows("This game can't be won") }

// The message at the foot of the screen, with its two rows joined.
pub fn Player.notice(self) -> Text {
  screen = @frame.text()
  screen.lines()[@frame.rows - 3..@frame.rows - 1].join(" ").trim()
}

// The row above the message, if it lists picks.
pub fn Player.picked(self) -> Text? {
  screen = @frame.text()
  copy try screen.lines()[@frame.rows - 4].strip_prefix("Picked: ")
}

// Who the screen says is waiting for an opponent.
pub fn Player.at_table(self) -> Text? {
  screen = @frame.text()
  rest = try screen.cut_text("At the table:").1
  copy rest.cut('\n').0.trim()
}

// The one contestant whose name is highlighted.
pub fn Player.highlighted(self) -> Int {
  text = "{ui.highlighted_text(@frame).trim()} "
  [name] = @app.names.value.filter(name => text.contains("{name} ")) else {
    panic("one name should be highlighted, and not {text}")
  }

  @app.names.value.find(name) else panic("it's one of the names")
}

// The lines of the box that has this title, with single spaces and no blank lines.
pub fn Player.pane(self, title: Str) -> List<Text> {
  screen = @frame.text()
  (above, some(rest)) = screen.cut_text("╭ {title} ─") else panic("there's no {title} in {screen}")
  from = above.cut_last('\n').1?.char_count() else panic("the header comes first")
  width = title.size + 3 + rest.cut_text("╮").0.char_count()
  var lines = List<Text>()
  for row in rest.lines()[1..] {
    if cells(row, from, from + 1) == "╰" { break }
    line = cells(row, from + 1, from + 1 + width).replace("┃", "").words().list().join(" ")
    if not line.is_empty() { lines.push(line) }
  }

  lines
}

// What a row of the screen has in these columns. No character there is wider than one.
pub fn cells(row: Str, from: Int, to: Int) -> Text {
  var text = ""
  for column, cell in row.char_list() {
    if from <= column < to { text.push_char(cell) }
  }

  text
}

// --- Playing ---

pub fn Player.play(edit self, move: Move) {
  match move {
    :nominate(who) => @press_on(who, "p")
    :find(who) => @press_on(who, "w")
    :pick(who) => @press_on(who, "a")
    :testify => _ = @press("t")
    :rematch(a, b) => {
      @press_on(a, "r")
      if @app.challenger is not none { @press_on(b, "r") }
    }
  }
}

pub fn Player.call_from_shortlist(edit self, who: Int) {
  row = @app.shortlist().find(who) else panic("they were marked")
  _ = @press("{home}{down.repeat(row)}r")
}

pub fn Player.find_next_witness(edit self) {
  lead = @app.game.known.witnesses.open_lead() else panic("a lead is open")
  @press_on(copy lead.witness, "w")
}

fn Player.two_with_fewest_wins(self) -> (Int, Int) {
  known = @app.game.known
  [a, b, ..] = known.contenders().sorted_by(who => known.wins(who)) else panic("two contend")
  (a, b)
}

pub fn Player.match_fewest_wins(edit self, times: Int) {
  for _ in 0..times {
    (a, b) = @two_with_fewest_wins()
    @play(:rematch(a, b))
  }
}

pub fn Player.ask_about_two_with_fewest_wins(edit self) {
  (a, b) = @two_with_fewest_wins()
  for move in [Move.pick(a), :pick(b), :testify] { @play(move) }
}

// Matches two first-round losers from the top of the draw, and two others each time.
pub fn Player.waste_rematch(edit self) {
  spent = @app.game.known.rematches_spent()
  winners = copy @app.bracket().survivors_of(1)[2 * spent..2 * spent + 2]
  @play(:rematch(winners[0] ^ 1, winners[1] ^ 1))
  expect @app.game.known.rematches_spent() == spent + 1
}

// Asks for a hint and does what it says, going only by the names on the screen.
pub fn Player.obey_hint(edit self) {
  _ = @press("h")
  hint = @notice()
  if hint.strip_prefix("Hint: everyone but ") is some(rest) {
    @select_name(rest.cut_text(" is ruled out of ").0)
    _ = @press("p")
  } else if hint.strip_suffix(" fits the lead. Press w on that name.") is some(rest) {
    expect @highlighted() == @named(rest.trim_prefix("Hint: "))
    _ = @press("w")
  } else if hint.strip_prefix("Hint: ask a witness about ") is some(rest) {
    for name in rest.cut('.').0.split_text(", ") {
      @select_name(name)
      _ = @press("a")
    }

    _ = @press("t")
  } else {
    pair = hint.strip_prefix("Hint: rematch ") else panic("{hint} isn't a hint")
    for name in pair.cut('.').0.split_text(" and ") {
      @select_name(name)
      _ = @press("r")
    }
  }
}

pub fn Player.expect_to_win_by_hints(edit self) {
  // That's one move for each rematch in the allowance, and one for each place.
  for _ in 0..3 * @app.bracket().rounds {
    if not @app.game.is_over() { @obey_hint() }
    expect not @is_warned()
  }

  expect @shows("You proved it")
}
