// A slow, plain model of a game, to compare the screen with. It's worked out from the strengths
// alone, and must not call the rules that it checks.
import random { Rng }
import ./draw

// Only the tournament's matches have a round.
pub data Match { winner: Int, loser: Int, round: Int?, is_testimony: Bool = false }

pub data Model {
  strengths: List<Int>,
  matches: List<Match>,
  podium: List<Int>,
  rematches_left: Int,
  has_witnesses: Bool = false,
  hidden: List<Int> = [],
  waiting: List<Int> = [],
  picks: List<Int> = [],
}

pub fn Model.new(take strengths: List<Int>) -> Model {
  var model = Model { strengths, matches: [], podium: [], rematches_left: 0 }
  var standing = List.filled_by(model.strengths.size, who => who), round = 0
  while standing.size > 1 {
    round += 1
    played = standing.chunks(2).map(pair => model.decide(pair[0], pair[1], round))
    standing = played.map(each => each.winner)
    model.matches.append(played)
  }

  Model { ..model, podium: standing, rematches_left: 3 * (round - 1) }
}

// The game that the program deals for this number.
pub fn Model.of_draw(draw_number: u32, rounds: Int, witnesses: [Int] = []) -> Model {
  var rng = random.new(draw_number)
  model = Model.new(draw.deal(edit rng, rounds))
  if witnesses.is_empty() { return model }
  Model { ..model, rematches_left: 15, has_witnesses: true, hidden: witnesses }
}

fn Model.decide(self, a: Int, b: Int, round: Int?) -> Match {
  if @strengths[a] > @strengths[b] { return Match { winner: a, loser: b, round } }
  Match { winner: b, loser: a, round }
}

pub fn Model.true_place(self, who: Int) -> Int {
  @strengths.count(strength => strength >= @strengths[who])
}

pub fn Model.rounds_won(self, who: Int) -> Int {
  @matches.count(each => each.winner == who and each.round is not none)
}

pub fn Model.wins(self, who: Int) -> Int { @matches.count(each => each.winner == who) }

// Those who have no place, and haven't lost to anyone who has none.
pub fn Model.contenders(self) -> List<Int> {
  var is_out = List.filled(@strengths.size, false)
  for who in @podium { is_out[who] = true }
  for each in @matches {
    if not @podium.has(each.winner) { is_out[each.loser] = true }
  }

  List.filled_by(is_out.size, who => who).filter(who => not is_out[who])
}

// All who have a place, and all from whom a chain of wins leads down to `who`.
pub fn Model.betters(self, who: Int) -> Set<Int> {
  var betters = Set.of(@podium)
  loop {
    count = betters.size
    for each in @matches {
      if each.loser == who or betters.has(each.loser) { betters.add(each.winner) }
    }

    if betters.size == count { return betters }
  }
}

pub fn Model.yet_to_testify(self) -> Int { @hidden.size + @waiting.size }

pub fn Model.is_over(self) -> Bool {
  @podium.size == 4 or (@rematches_left == 0 and @yet_to_testify() == 0 and @contenders().size > 1)
}

pub type Move = rematch(Int, Int) | nominate(Int) | find(Int) | pick(Int) | testify

pub type Ruling =
  | played(Match)
  | placed(Int)
  | same_contestant
  | has_a_place(Int)
  | foregone(stronger: Int, weaker: Int)
  | no_rematches_left
  | ruled_out(who: Int, beaten_by: Int)
  | not_proved(rivals: List<Int>)
  | found(Int)
  | not_the_witness(Int)
  | no_lead_left
  | picked(Int)
  | unpicked(Int)
  | sixth_pick
  | testified(witness: Int, order: List<Int>)
  | nobody_waiting
  | too_few_picks

pub fn Model.play(edit self, move: Move) -> Ruling {
  match move {
    :rematch(a, b) => @rematch(a, b)
    :nominate(who) => @nominate(who)
    :find(who) => @find(who)
    :pick(who) => @pick(who)
    :testify => @testify()
  }
}

fn Model.rematch(edit self, a: Int, b: Int) -> Ruling {
  if @podium.has(a) { return :has_a_place(a) }
  if @podium.has(b) { return :has_a_place(b) }
  if a == b { return :same_contestant }

  played = @decide(a, b, none)
  if @betters(played.loser).has(played.winner) { return :foregone(played.winner, played.loser) }
  if @rematches_left == 0 { return :no_rematches_left }
  @rematches_left -= 1
  @matches.push(played)
  @picks = []
  :played(played)
}

fn Model.why_not_a_contender(self, who: Int) -> Ruling? {
  if @podium.has(who) { return :has_a_place(who) }
  if @matches.first_where(each => each.loser == who and not @podium.has(each.winner))
      is some(loss) {
    return :ruled_out(who, loss.winner)
  }

  none
}

fn Model.nominate(edit self, who: Int) -> Ruling {
  if @why_not_a_contender(who) is some(reason) { return reason }
  rivals = @contenders().filter(other => other != who)
  if not rivals.is_empty() { return :not_proved(rivals) }
  @podium.push(who)
  @picks = []
  :placed(who)
}

fn Model.find(edit self, who: Int) -> Ruling {
  if @hidden.is_empty() { return :no_lead_left }
  if who != @hidden[0] { return :not_the_witness(who) }
  @waiting.push(@hidden.remove(0))
  :found(who)
}

fn Model.pick(edit self, who: Int) -> Ruling {
  if @picks.find(who) is some(at) { return :unpicked(@picks.remove(at)) }
  if @why_not_a_contender(who) is some(reason) { return reason }
  if @picks.size == 5 { return :sixth_pick }
  @picks.push(who)
  :picked(who)
}

fn Model.testify(edit self) -> Ruling {
  if @waiting.is_empty() { return :nobody_waiting }
  if @picks.size < 2 { return :too_few_picks }
  order = @picks.sorted_by(who => @true_place(who))
  @hear(order)
  @picks = []
  :testified(@waiting.remove(0), order)
}

pub fn Model.hear(edit self, order: [Int]) {
  for at in 1..order.size {
    @matches.push(Match {
      winner: order[at - 1],
      loser: order[at],
      round: none,
      is_testimony: true,
    })
  }
}

// Tries every way to go on, with every result that the known ones allow. It's only for small games.
pub fn Model.could_be_won(self) -> Bool {
  if @podium.size == 4 { return true }
  contenders = @contenders()
  if contenders is [who] {
    return Model { ..self, podium: @podium + [who] }.could_be_won()
  }

  if @yet_to_testify() > 0 and @could_be_won_by_testimony([], contenders) { return true }
  if @rematches_left == 0 { return false }

  for winner in 0..@strengths.size {
    if @podium.has(winner) { continue }
    betters = @betters(winner)
    for loser in 0..@strengths.size {
      if loser == winner or betters.has(loser) { continue }
      matches = @matches + [Match { winner, loser, round: none }]
      if Model { ..self, matches, rematches_left: @rematches_left - 1 }.could_be_won() {
        return true
      }
    }
  }

  false
}

// Tries every testimony that begins with this order.
fn Model.could_be_won_by_testimony(self, order: [Int], contenders: [Int]) -> Bool {
  if order.size >= 2 {
    var next = self
    next.hear(order)
    _ = next.waiting.pop() else next.hidden.pop()
    if next.could_be_won() { return true }
  }

  order.size < 5
    and contenders.any(
      who => not order.has(who) and @could_be_won_by_testimony(order + [who], contenders)
    )
}

// Picks mostly contenders, so that games get somewhere, but also their opponents and anyone at all.
pub fn Model.random_move(self, edit rng: Rng) -> Move {
  contenders = @contenders()
  first = contenders[rng.below(contenders.size)]
  own = @matches.filter(each => each.winner == first or each.loser == first)
  met = own[rng.below(own.size)]
  other = match rng.below(6) {
    0 => rng.below(@strengths.size)
    1 => if met.winner == first { met.loser } else { met.winner }
    else => contenders[rng.below(contenders.size)]
  }

  if @has_witnesses and rng.below(5) > 0 {
    return match rng.below(8) {
      0 => :find(if @hidden.is_empty() or rng.below(4) == 0 { other } else { @hidden[0] })
      1 => :testify
      else => :pick(other)
    }
  }

  match rng.below(5) {
    0 => :nominate(other)
    1 | 2 => :rematch(other, first)
    else => :rematch(first, other)
  }
}

// Returns other strengths, at random, that would have given all the same results.
pub fn Model.other_strengths(self, edit rng: Rng) -> List<Int> {
  size = @strengths.size
  var victims = List.filled(size, List<Int>()), losses = List.filled(size, 0)
  for each in @matches {
    victims[each.winner].push(each.loser)
    losses[each.loser] += 1
  }

  // From the top down, each strength goes to someone whose betters all have theirs.
  var strengths = List.filled(size, 0), ready: List<Int> = [@podium[0]]
  for strength in reverse 0..size {
    who = ready.swap_remove(rng.below(ready.size))
    strengths[who] = strength
    for victim in victims[who] {
      losses[victim] -= 1
      if losses[victim] == 0 { ready.push(victim) }
    }
  }

  strengths
}
