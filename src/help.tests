// The help's pages, as the player sees them.
import ./player { Player }

// Every page of the help, with its rows joined. Each has to show whole, below the top row, and must
// not look like the warning.
fn read_help(edit player: Player) -> Text {
  screen = player.frame.text()
  var titles: List<Text> = ["Who was really second?"], help = ""
  if player.app.has_witnesses() { titles.push("The witnesses") }
  prompt = if player.app.has_witnesses() { "or Enter to play." } else { "Press Enter to play." }
  for page, title in titles {
    expect player.press(if page == 0 { "?" } else { " " }).lines()[0] == screen.lines()[0]
    expect player.shows("WHO WAS REALLY SECOND") and not player.is_warned()
    text = player.pane(title).join(" ")
    expect text.ends_with(prompt) and not player.shows("…")
    help.add("{text} ")
  }

  _ = player.press("\r")
  help
}

const common_topics = [
  "silver went to the losing finalist",
  "Prove who was really 2nd, then 3rd, then 4th, with only",
  "a loss to anyone who has no place yet rules a wrestler out of the next place",
  "accepts a name only when everyone else is ruled out",
  "A warning in the top row tells you when even luck can't save you",
  "Hints are sure to win only if you follow them from your first move",
  "arrows move, as do PgUp, PgDn space mark or unmark a name",
  "+ - zoom in and out r on two names: a rematch",
  "tab go to the next pane p claim the next place",
  "enter follow a name h take a hint",
  "backspace go back g give up",
  "1 2 3 4 go to a proved place q quit",
]

const topics_without_witnesses = [
  "with only 39 rematches",
  "There are just enough rematches",
  "will be your suspects for third, so match the contenders with fewest wins first",
]

const topics_with_witnesses = [
  "with only 15 rematches",
  "The rematches alone are seldom enough",
  "Six witnesses are hidden in the bracket, and each can put five contenders in order",
  "One lead is open at a time",
  "A witness whom you've found waits",
  "Hints do the same, and will name a witness",
  "t have a waiting witness put your picks in order",
]

test "the help shows whole, and leaves nothing out, at 80 by 24 or more" {
  has_witnesses = each(false, true)
  var player = Player.new(14, each((80, 24), (80, 25), (81, 24), (140, 38)), 12, has_witnesses)
  help = read_help(edit player)
  own_topics = if has_witnesses { topics_with_witnesses[..] } else { topics_without_witnesses[..] }
  for topic in common_topics { expect help.contains(topic) }
  for topic in own_topics { expect help.contains(topic) }
}

test "the help takes the game's keys while it's open, and Enter closes it" {
  var player = Player.new(14)
  expect player.press("?h ").contains("Press Enter to play.") and player.app.marks.is_empty()
  expect not player.press("\r").contains("Press Enter to play.")
}

test "with witnesses, Space turns the page and turns it back, and Enter closes the second" {
  var player = Player.with_witnesses(12)
  first = player.press("?")
  expect player.press(" ").contains("One lead is open") and player.press(" ") == first
  expect not player.press(" \r").contains("Enter to play")
}

test "what the help says of hints has a row of its own" {
  var player = Player.new(14, draw_number: 12, has_witnesses: each(false, true))
  _ = player.press("?")
  expect player.pane("Who was really second?")
    .has("Hints are sure to win only if you follow them from your first move.")
}

test "hints can lose after one wasted rematch, and the help has said so" {
  var player = Player.new(14, draw_number: u32(each(12..=17)))
  help = read_help(edit player)
  player.waste_rematch()
  expect player.shows("Rematches left: 38")
  while not player.app.game.is_over() { player.obey_hint() }
  expect player.shows("Out of rematches")
  expect help.contains("only if you follow them from your first move")
}
