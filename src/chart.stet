// Draws the bracket. A few rounds have names, and the earlier ones shrink away to their left.
import extra/tui { Frame, Run, Style }
import ./app { App }
import ./bracket { Bracket, Contestant }
import ./camera { Layout, Slot, Viewport }
import ./looks
import ./names { max_name_size }

// A badge, a name, a space and the line that joins two opponents.
const column_width = max_name_size + 3
const least_margin = 6
const heading_rows = 1
const locator_width = 1

// Another round is named only if the whole field would still fit the height when zoomed out.
pub fn viewport(width: Size, height: Size) -> Viewport {
  rows = max(height - heading_rows, 0)
  most_across = (width - least_margin - locator_width) / column_width
  var columns = 1
  while columns < most_across and (2 << columns) <= rows { columns += 1 }
  Viewport { columns, rows }
}

pub fn draw(edit frame: Frame, app: App, has_focus: Bool) {
  room = viewport(frame.columns, frame.rows)
  layout = app.camera.layout(app.bracket(), room)
  margin = max(frame.columns - locator_width - room.columns * column_width, 0)
  var body = Frame.new((frame.columns, room.rows))
  draw_margin(edit body, layout, margin)
  draw_badges_in_margin(edit body, app, layout, margin)

  for round in layout.first_round..=layout.last_round {
    left = margin + (round - layout.first_round) * column_width
    style = if round == app.camera.cursor.round { looks.strong } else { looks.faint }
    frame.put(left + 1, 0, heading(app.bracket(), round), style)
    for slot in layout.slots_in_view(round, room.rows) {
      draw_name(edit body, app, slot, left, layout.row_of(slot), has_focus)
      if round < app.bracket().rounds {
        draw_branch(edit body, app, layout, slot, left + column_width - 1)
      }
    }
  }

  draw_locator(edit body, app, layout)
  frame.put_frame(0, heading_rows, body)
}

// A column is headed by the round that its names are about to play.
fn heading(bracket: Bracket, played: Size) -> Text {
  match bracket.rounds - played {
    0 => "Champion"
    1 => "Final"
    2 => "Semi-final"
    3 => "Quarter-final"
    else => "Round {played + 1}"
  }
}

// The subject's run is picked out in color.
fn line_style(app: App, slot: Slot) -> Style {
  if slot.holder(app.bracket()) == app.subject() { looks.accent } else { looks.faint }
}

fn draw_name(edit frame: Frame, app: App, slot: Slot, left: Int, row: Int, has_focus: Bool) {
  who = slot.holder(app.bracket())
  style = if who == app.subject() { looks.accent } else { looks.plain }
  is_cursor = slot == app.camera.cursor
  name = Run {
    text: app.name(who),
    style: Style {
      ..style,
      reverse: is_cursor and has_focus,
      underline: is_cursor and not has_focus,
    },
  }

  frame.put_row(left, row, [looks.badge(app, who), name])
  if slot.round < app.bracket().rounds {
    used = app.name(who).size + 2
    frame.put(left + used, row, "─".repeat(column_width - 1 - used), line_style(app, slot))
  }
}

// Draws the line from a name up or down to the winner of its next match.
fn draw_branch(edit frame: Frame, app: App, layout: Layout, slot: Slot, column: Int) {
  next = Slot { round: slot.round + 1, index: slot.index / 2 }
  (from, to) = (layout.row_of(slot), layout.row_of(next))
  style = line_style(app, slot)
  for row in max(min(from, to) + 1, 0)..min(max(from, to), frame.rows) {
    frame.put(column, row, "│", style)
  }

  frame.put(column, from, if from < to { "┐" } else { "┘" }, style)
  frame.put(column, to, "├", line_style(app, next))
}

// The bit for each dot of a Braille character, by its column and then its row.
const braille_bits: [[u32; 4]; 2] = [[0x01, 0x02, 0x04, 0x40], [0x08, 0x10, 0x20, 0x80]]
const blank_braille: u32 = 0x2800

// A wide margin spreads its rounds out.
fn cells_per_round(margin: Size) -> Int { max(margin / 10, 1) }

// Returns one row of a picture, in dots, of the rounds that are too small to have names.
fn earlier_rounds(layout: Layout, row: Int, width: Size) -> Text {
  // The picture starts half a row down, so that each tree's root is level with its name.
  top_dot = 4 * (layout.top + row) - 2
  dots_per_round = 2 * cells_per_round(width)
  var line = ""
  for column in reverse 0..width {
    var code = blank_braille
    for across, bits in braille_bits {
      for down, bit in bits {
        if has_dot(layout, 2 * column + 1 - across, top_dot + down, dots_per_round) { code |= bit }
      }
    }

    line.push_char(Char.of(code) else panic("every set of dots is a character"))
  }

  line
}

// `back` counts dots leftward from the names, and `down` from the top of the whole bracket.
fn has_dot(layout: Layout, back: Int, down: Int, dots_per_round: Int) -> Bool {
  depth = back / dots_per_round
  if depth >= layout.first_round or not 0 <= down < 4 * layout.height { return false }

  tree_height = 4 * layout.pitch
  match_height = tree_height >> depth
  if match_height < 2 { return down % tree_height > 0 }
  if match_height == 2 { return down % 2 == 1 }

  at = down % match_height
  (upper, lower) = (match_height / 4, 3 * match_height / 4)
  if back % dots_per_round == 0 { upper <= at <= lower } else { at == upper or at == lower }
}

// Left of the names are the earlier rounds or, if there are none, the numbers of the draw's lines.
fn draw_margin(edit frame: Frame, layout: Layout, width: Size) {
  if layout.first_round > 0 {
    for row in 0..frame.rows {
      frame.put(0, row, earlier_rounds(layout, row, width), looks.faint)
    }

    return
  }

  for slot in layout.slots_in_view(0, frame.rows) {
    number = (slot.index + 1).with_commas()
    frame.put(width - number.size, layout.row_of(slot), number, looks.faint)
  }
}

// The marked and the placed can be seen where they went out, even if that round has no names.
fn draw_badges_in_margin(edit frame: Frame, app: App, layout: Layout, width: Size) {
  for who in notables(app) {
    rounds_back = layout.first_round - app.bracket().rounds_won(who)
    if rounds_back <= 0 { continue }

    row = who * layout.height / app.bracket().size() - layout.top
    frame.put_row(width - rounds_back * cells_per_round(width), row, [looks.badge(app, who)])
  }
}

// Those who have a badge. The most important are last, so that they're drawn on top.
fn notables(app: App) -> List<Contestant> { (app.game.known.podium + app.shortlist()).reversed() }

// A strip at the right stands for the whole field, and is thick beside the part that's in view.
// It shows where the marked and the placed are.
fn draw_locator(edit frame: Frame, app: App, layout: Layout) {
  first = layout.top * frame.rows / layout.height
  last = (layout.top + frame.rows - 1) * frame.rows / layout.height
  for row in 0..frame.rows {
    frame.put(frame.columns - 1, row, if first <= row <= last { "▒" } else { "·" }, looks.faint)
  }

  for who in notables(app) {
    frame.put_row(frame.columns - 1, who * frame.rows / app.bracket().size(), [
      looks.badge(app, who),
    ])
  }
}
