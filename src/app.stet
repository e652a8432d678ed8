// The state of the interface, and what the player can do to it.
import random
import ./bracket { Bracket, Contestant, Rounds, full_rounds }
import ./camera { Camera, Viewport }
import ./draw
import ./game { Game }
import ./names

// A random draw has a number below this, which is short enough to pass to a friend.
pub const random_draws = 1_000_000

pub data App {
  draw_number: u32,
  names: Frozen<List<Text>>,
  game: Game,
  camera: Camera,
  // The selected line of the subject's record.
  record_row: Size = 0,
  // Where each jump started, so that it can be retraced.
  trail: List<(Camera, Size)> = [],
  // In the order that they were made.
  marks: List<Contestant> = [],
  shortlist_row: Size = 0,
}

pub fn App.new(draw_number: u32, rounds: Rounds = full_rounds) -> App {
  var rng = random.new(draw_number)
  game = Game.new(rounds, draw.deal(edit rng, rounds))
  App {
    draw_number,
    names: Frozen.of(names.invent(edit rng, game.known.size())),
    camera: Camera.on(game.known.bracket.value, game.known.bracket.champion),
    game,
  }
}

pub fn App.bracket(self) -> read Bracket { @game.known.bracket.value }

pub fn App.name(self, who: Contestant) -> Str { @names.value[who] }

// The contestant under the bracket's cursor.
pub fn App.subject(self) -> Contestant { @camera.cursor.holder(@bracket()) }

pub type CameraMove = pan(slots: Int) | step(rounds: Int) | zoom_out(levels: Int)

pub fn App.move_camera(edit self, viewport: Viewport, move: CameraMove) {
  subject = @subject()
  bracket = @game.known.bracket.value
  match move {
    :pan(slots) => @camera.pan(bracket, slots)
    :step(rounds) => @camera.step(bracket, viewport, rounds)
    :zoom_out(levels) => @camera.zoom_out(bracket, viewport, levels)
  }

  if @subject() != subject { @record_row = 0 }
}

pub fn App.visit(edit self, who: Contestant) {
  @trail.push((@camera, @record_row))
  @camera = Camera.on(@bracket(), who)
  @record_row = 0
}

pub fn App.go_back(edit self) {
  if @trail.pop() is some(earlier) { (@camera, @record_row) = earlier }
}

// Those who are marked and have no place yet, with the contenders first.
pub fn App.shortlist(self) -> List<Contestant> {
  known = @game.known
  @marks.filter(who => not known.podium.has(who)).sorted_by(who => not known.is_contender(who))
}

pub fn App.toggle_mark(edit self, who: Contestant) {
  if @marks.has(who) { @marks.retain(marked => marked != who) } else { @marks.push(who) }
}
