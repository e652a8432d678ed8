// The colors and signs that all parts of the screen share.
import extra/tui { Run, Style }
import ./app { App, Tone }
import ./bracket { Contestant }

pub const plain = Style {}
pub const strong = Style { bold: true }
pub const faint = Style { color: :numbered(244) }
pub const accent = Style { color: :cyan, bold: true }
pub const gold = Style { color: :yellow, bold: true }
pub const good = Style { color: :green, bold: true }
pub const bad = Style { color: :red, bold: true }
pub const warning = Style { ..bad, reverse: true }

pub table of_tone(tone: Tone) -> Style {
  :plain => plain
  :good  => good
  :bad   => bad
}

const medals = ["★", "²", "³", "⁴"]

// The one character before a name: a place that's proved, a call to the table, a pick, or a mark,
// which is hollow if the contestant is ruled out of the open place.
pub fn badge(app: App, who: Contestant) -> Run {
  known = app.game.known
  if known.place_of(who) is some(place) { return Run { text: medals[place - 1], style: gold } }
  if app.challenger == who { return Run { text: "»", style: bad } }
  if app.picks.has(who) { return Run { text: "●", style: accent } }
  if not app.marks.has(who) { return Run { text: " " } }
  if known.is_contender(who) {
    Run { text: "◆", style: good }
  } else {
    Run { text: "◇", style: faint }
  }
}
