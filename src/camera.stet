// Which part of the bracket is on the screen. The view follows a cursor, and zooming chooses which
// rounds are large enough to have names.
import ./bracket { Bracket, Contestant }

// How much the screen has room for. Each column of names is one round.
pub data Viewport { columns: Size, rows: Size } where columns >= 1

// A name's place in the bracket: the survivor of this round who is `index` from the top.
pub data Slot { round: Size, index: Size }

pub fn Slot.holder(self, bracket: Bracket) -> Contestant { bracket.survivors_of(@round)[@index] }

pub type Camera {
  pub readonly cursor: Slot,
  // The round that should be leftmost. It gives way to keep the cursor in view and the screen full.
  zoom: Size,
}

// Looks at the last slot that `who` reached, with the match that they lost beside it.
pub fn Camera.on(bracket: Bracket, who: Contestant) -> Camera {
  round = bracket.rounds_won(who)
  Camera { cursor: Slot { round, index: who >> round }, zoom: max(round - 1, 0) }
}

// Moves up or down the cursor's round, and stops at its ends.
pub fn Camera.pan(edit self, bracket: Bracket, slots: Int) {
  @cursor.index = (@cursor.index + slots).clamp(0, bracket.survivors_of(@cursor.round).size - 1)
}

// Moves back along a contestant's run, or on to the winners of later rounds.
pub fn Camera.step(edit self, bracket: Bracket, viewport: Viewport, rounds: Int) {
  @zoom = @first_round(bracket, viewport)
  round = (@cursor.round + rounds).clamp(0, bracket.rounds)
  @cursor = Slot { round, index: @cursor.holder(bracket) >> round }
}

// Each level doubles the part of the field that's in view, and a negative one halves it. The cursor
// moves only if its round would be left out.
pub fn Camera.zoom_out(edit self, bracket: Bracket, viewport: Viewport, levels: Int) {
  first = (@first_round(bracket, viewport) + levels).clamp(0, widest_zoom(bracket, viewport))
  round = @cursor.round.clamp(first, first + viewport.columns - 1)
  @step(bracket, viewport, round - @cursor.round)
  @zoom = first
}

fn widest_zoom(bracket: Bracket, viewport: Viewport) -> Size {
  max(bracket.rounds + 1 - viewport.columns, 0)
}

fn Camera.first_round(self, bracket: Bracket, viewport: Viewport) -> Size {
  min(@zoom, widest_zoom(bracket, viewport))
    .clamp(@cursor.round + 1 - viewport.columns, @cursor.round)
}

// Where the slots fall on the screen.
pub data Layout {
  first_round: Size,
  last_round: Size,
  // The rows from one name of the first round to the next.
  pitch: Size,
  // The height of the whole bracket, and the row of it that's at the top of the screen.
  height: Size,
  top: Int,
}

pub fn Camera.layout(self, bracket: Bracket, viewport: Viewport) -> Layout {
  first_round = @first_round(bracket, viewport)
  last_round = min(first_round + viewport.columns - 1, bracket.rounds)
  names = bracket.survivors_of(first_round).size
  var pitch = 2
  while 2 * pitch * names <= viewport.rows { pitch *= 2 }

  whole = Layout { first_round, last_round, pitch, height: pitch * names, top: 0 }
  overflow = whole.height - viewport.rows
  centered = whole.row_of(@cursor) - viewport.rows / 2
  Layout { ..whole, top: if overflow < 0 { overflow / 2 } else { centered.clamp(0, overflow) } }
}

// The rows from one name of this round to the next.
pub fn Layout.pitch_of(self, round: Size) -> Int { @pitch << (round - @first_round) }

pub fn Layout.row_of(self, slot: Slot) -> Int {
  pitch = @pitch_of(slot.round)
  slot.index * pitch + pitch / 2 - @top
}

// Returns the slots of this round whose branches reach into the first `rows` of the screen.
pub fn Layout.slots_in_view(self, round: Size, rows: Size) -> List<Slot> {
  pitch = @pitch_of(round)
  end = min(@top + rows, @height).ceil_div(pitch)
  var slots = List<Slot>()
  for index in max(@top, 0) / pitch..end { slots.push(Slot { round, index }) }
  slots
}
