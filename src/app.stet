// The state of the interface, and what the player can do to it.
import random { Rng }
import ./advice { Advice, advise }
import ./bracket { Bracket, Contestant, Rounds, full_rounds }
import ./camera { Camera, Viewport }
import ./draw
import ./game { Game, Refusal, someone_contends, with_witnesses }
import ./leads
import ./names
import ./outlook { should_warn }
import ./wording

pub type Tone = plain | good | bad
pub data Notice { tone: Tone, text: Text }
pub type Dialog = help | help_on_witnesses | verdict | confirm_giving_up | confirm_quitting

pub data App {
  draw_number: u32,
  names: Frozen<List<Text>>,
  game: Game,
  camera: Camera,
  // The selected line of the subject's record.
  record_row: Size = 0,
  // Where each jump started, so that it can be retraced.
  trail: List<(Camera, Size)> = [],
  // In the order that they were made.
  marks: List<Contestant> = [],
  shortlist_row: Size = 0,
  // Who is waiting for an opponent in a rematch.
  challenger: Contestant? = none,
  // The contenders whom the next witness will be asked about.
  picks: List<Contestant> = [],
  notice: Notice = Notice { tone: :plain, text: wording.opening },
  dialog: Dialog? = none,
  // The game can't be won. That's too slow to work out again for every key.
  is_warned: Bool = false,
  // The different hints that were given. Asking for the same one again is free.
  hints: List<Advice> = [],
}

pub fn App.new(draw_number: u32, rounds: Rounds = full_rounds, has_witnesses: Bool = false) -> App {
  var rng = random.new(draw_number)
  game = Game.new(rounds, draw.deal(edit rng, rounds))
  App.open(draw_number, edit rng, game, has_witnesses)
}

// All that's set up after the deal belongs here, where `secrecy` proves that it gives nothing away.
pub fn App.open(draw_number: u32, edit rng: Rng, take game: Game, has_witnesses: Bool) -> App {
  var app = App {
    draw_number,
    names: Frozen.of(names.invent(edit rng, game.known.size())),
    camera: Camera.on(game.known.bracket.value, game.known.bracket.champion),
    game,
  }

  // The leads come last, so that a draw has the same names in both kinds of game.
  if has_witnesses {
    app.game = with_witnesses(app.game, leads.invent(edit rng, app.bracket(), app.names.value))
    app.say(:plain, wording.opening_with_witnesses)
  }

  app
}

pub fn App.has_witnesses(self) -> Bool { @game.known.witnesses.are_in_play() }

pub fn App.bracket(self) -> read Bracket { @game.known.bracket.value }

pub fn App.name(self, who: Contestant) -> Str { @names.value[who] }

// The contestant under the bracket's cursor.
pub fn App.subject(self) -> Contestant { @camera.cursor.holder(@bracket()) }

pub type CameraMove = pan(slots: Int) | step(rounds: Int) | zoom_out(levels: Int)

pub fn App.move_camera(edit self, viewport: Viewport, move: CameraMove) {
  subject = @subject()
  bracket = @game.known.bracket.value
  match move {
    :pan(slots) => @camera.pan(bracket, slots)
    :step(rounds) => @camera.step(bracket, viewport, rounds)
    :zoom_out(levels) => @camera.zoom_out(bracket, viewport, levels)
  }

  if @subject() != subject { @record_row = 0 }
}

pub fn App.visit(edit self, who: Contestant) {
  @trail.push((@camera, @record_row))
  @camera = Camera.on(@bracket(), who)
  @record_row = 0
}

pub fn App.go_back(edit self) {
  if @trail.pop() is some(earlier) { (@camera, @record_row) = earlier }
}

// Those who are marked and have no place yet, with the contenders first.
pub fn App.shortlist(self) -> List<Contestant> {
  known = @game.known
  @marks.filter(who => not known.podium.has(who)).sorted_by(who => not known.is_contender(who))
}

pub fn App.toggle_mark(edit self, who: Contestant) {
  if @marks.has(who) { @marks.retain(marked => marked != who) } else { @marks.push(who) }
}

fn App.say(edit self, tone: Tone, take text: Text) { @notice = Notice { tone, text } }

fn App.select_on_shortlist(edit self, who: Contestant) {
  if @shortlist().find(who) is some(row) { @shortlist_row = row }
}

// These end a rematch's wait for an opponent, and most of them drop the picks too. Anything else,
// such as another refused move, leaves both as they are.
table EndOfWait   | drops_picks: Bool {
  escape          | true
  rematch         | true
  refused_rematch | false
  hint            | false
  testimony       | true
  placing         | true
  giving_up       | true
}

fn App.clear_after(edit self, cause: EndOfWait) {
  @challenger = none
  if cause.drops_picks { @picks.clear() }
}

// The first contestant who's called waits at the table, and the second plays her.
pub fn App.call_to_table(edit self, who: Contestant) {
  if @challenger is some(challenger) { @hold_rematch(challenger, who) } else { @seat(who) }
}

fn App.seat(edit self, who: Contestant) {
  if @game.is_over() { return @refuse(:game_over) }
  if @game.known.podium.has(who) { return @refuse(:already_placed(who)) }
  @challenger = who
  @say(:plain, wording.at_the_table(@name(who)))
}

fn App.hold_rematch(edit self, challenger: Contestant, opponent: Contestant) {
  played = @game.rematch(challenger, opponent) catch refusal {
    @clear_after(:refused_rematch)
    return @refuse(refusal)
  }

  @clear_after(:rematch)
  @select_on_shortlist(played.winner)
  @say(:good, wording.rematch(@names.value, @game.known, played))
  @take_stock()
}

pub fn App.cancel(edit self) {
  if @challenger is not none {
    @say(:plain, wording.rematch_called_off)
  } else if not @picks.is_empty() {
    @say(:plain, wording.picks_dropped)
  }

  @clear_after(:escape)
}

// Returns whether the placing was accepted.
pub fn App.nominate(edit self, who: Contestant) -> Bool {
  @game.award(who) catch refusal {
    @refuse(refusal)
    return false
  }

  @clear_after(:placing)
  @visit(who)
  @shortlist_row = 0
  @say(:good, wording.placing(@name(who), @game.known.podium.size))
  @take_stock()
  true
}

pub fn App.find_witness(edit self, who: Contestant) {
  @game.find_witness(who) catch refusal { return @refuse(refusal) }
  @say(:good, wording.witness_found(@name(who), @game.known))
}

pub fn App.toggle_pick(edit self, who: Contestant) {
  if @picks.has(who) {
    @picks.retain(picked => picked != who)
    return @say(:plain, wording.unpicked(@name(who)))
  }

  @game.check_picks(@picks + [who]) catch refusal { return @refuse(refusal) }
  @picks.push(who)
  @say(:plain, wording.picked(@name(who)))
}

pub fn App.ask_witness(edit self) {
  // allow(slow-guard): there are at most five picks
  testimony = @game.testify(@picks) catch refusal { return @refuse(refusal) }
  @clear_after(:testimony)
  @select_on_shortlist(testimony.order[0])
  @say(:good, wording.testimony(@names.value, @game.known, testimony))
  @take_stock()
}

// Says what a careful player would do next, and marks those concerned. Returns the first of them.
pub fn App.give_hint(edit self) -> Contestant? {
  claim identical(@game, old @game)

  if @game.is_over() {
    @refuse(:game_over)
    return none
  }

  proof someone_contends(@game)
  hint = advise(@game.known, @game.rematches_left())
  named = hint.named()
  @marks = also_marking(@marks, named)
  @select_on_shortlist(named[0])
  @clear_after(:hint)
  @hints.push_unique(hint)
  @say(:plain, wording.hint(@names.value, @game.known, hint))
  named[0]
}

// This is a function of its own for `secrecy`. The prover sees that two calls with equal arguments
// agree, but not that two runs of a loop inside `give_hint` do.
fn also_marking(take marks: List<Contestant>, more: [Contestant]) -> List<Contestant> {
  for who in more { marks.push_unique(who) }
  marks
}

fn App.refuse(edit self, refusal: Refusal) {
  @say(:bad, wording.refusal(@names.value, @game.known, refusal))
}

pub fn App.give_up(edit self) {
  @clear_after(:giving_up)
  @game.give_up()
  @take_stock()
}

// This follows each move that can end a game, or throw it away.
fn App.take_stock(edit self) {
  @is_warned = should_warn(@game)
  if not @game.is_over() { return }
  @say(:plain, wording.closing)
  @dialog = :verdict
}

pub fn App.has_work_to_lose(self) -> Bool {
  not @game.is_over()
    and (@marks.size > 0 or @game.known.rematches_spent() > 0 or @game.known.witnesses.found > 0)
}

// Draws with neighboring numbers have nothing in common. The last is followed by the first.
pub fn App.start_next(edit self) {
  self = App.new(@draw_number +% 1, @bracket().rounds, @has_witnesses())
}
