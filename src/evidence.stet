// All that the player knows, and what follows from it. There are no strengths here, so nothing
// that's worked out from the Evidence can give one away.
import ./bracket { Bracket, Contestant, Defeat, stronger_always_won }
import ./witnesses { Witnesses }

pub type Source = rematch | testimony

// A result that the player has learned since the tournament.
pub data Finding { winner: Contestant, loser: Contestant, source: Source }

// What a testimony adds: each in its order has beaten the next.
pub fn findings_from(order: [Contestant]) -> List<Finding> {
  require not order.is_empty()
  claim result.size == order.size - 1
  claim every at, finding in result {
    finding == Finding { winner: order[at], loser: order[at + 1], source: :testimony }
  }

  List.filled_by(order.size - 1, at => Finding {
    winner: order[at],
    loser: order[at + 1],
    source: :testimony,
  })
}

// The order that gave these findings.
pub spec fn order_behind(findings: [Finding]) -> [Contestant] {
  first = findings.first() else return []
  [first.winner] + findings.map(finding => finding.loser)
}

pub data Evidence {
  bracket: Frozen<Bracket>,
  // In the order that they were made.
  findings: List<Finding> = [],
  // Those whose places are established, from the champion down.
  podium: List<Contestant>,
  witnesses: Witnesses = Witnesses {},
}

pub fn Evidence.new(take bracket: Bracket) -> Evidence {
  Evidence { podium: [bracket.champion], bracket: Frozen.of(bracket) }
}

pub fn Evidence.size(self) -> Size { @bracket.size() }

pub fn Evidence.rematches_spent(self) -> Size {
  @findings.count(finding => finding.source == :rematch)
}

// The next place to be established. The champion's is 1.
pub fn Evidence.open_place(self) -> Size { @podium.size + 1 }

pub fn Evidence.place_of(self, who: Contestant) -> Size? { try @podium.find(who) + 1 }

pub spec fn Evidence.has_beaten(self, winner: Contestant, loser: Contestant) -> Bool {
  (@bracket.defeats[loser] is some(defeat) and defeat.winner == winner)
    or any finding in @findings { finding.winner == winner and finding.loser == loser }
}

// `who` has no place yet, and everyone else who has none has lost to somebody who has none.
pub spec fn Evidence.rules_out_all_but(self, who: Contestant) -> Bool {
  not @podium.has(who) and every other in 0..@bracket.defeats.size {
    other == who
      or @podium.has(other)
      or any winner: Contestant { @has_beaten(winner, other) and not @podium.has(winner) }
  }
}

// A contender could still deserve the open place. One loss to anyone off the podium rules that out.
pub spec fn Evidence.contends(self, who: Contestant) -> Bool {
  who < @bracket.defeats.size and not @podium.has(who) and every other: Contestant {
    if @has_beaten(other, who) { @podium.has(other) }
  }
}

pub fn Evidence.is_contender(self, who: Contestant) -> Bool {
  require who < @size()
  claim result == @contends(who)

  if @podium.has(who) { return false }
  if @bracket.defeats[who] is some(defeat) and not @podium.has(defeat.winner) { return false }
  @findings.all(finding => finding.loser != who or @podium.has(finding.winner))
}

pub spec fn Evidence.contender_count(self) -> Int {
  range_list(0, @bracket.defeats.size).count(who => @contends(who))
}

pub fn Evidence.contenders(self) -> List<Contestant> {
  claim every who in result { @contends(who) }
  claim every who in 0..@size() {
    if @contends(who) { result.has(who) }
  }

  claim result.all_distinct(who => who) and result.size == @contender_count()

  var found = List<Contestant>()
  for who in 0..@size() {
    // They're found in rising order, which is why none comes twice.
    invariant found.all_distinct(each => each) and every earlier in found { earlier < who }

    if @is_contender(who) { found.push(who) }
  }

  found
}

// Returns those off the podium who have beaten `who`, in the order that they did.
pub fn Evidence.ruled_out_by(self, who: Contestant) -> List<Contestant> {
  require who < @size()
  claim every winner in result { @has_beaten(winner, who) and not @podium.has(winner) }
  claim if result.is_empty() and not @podium.has(who) { @contends(who) }

  var winners = List<Contestant>()
  if @bracket.defeats[who] is some(defeat) { winners.push(defeat.winner) }
  for finding in @findings {
    if finding.loser == who { winners.push(finding.winner) }
  }

  winners.filter(winner => not @podium.has(winner))
}

pub fn Evidence.beaten_by(self, who: Contestant) -> List<Contestant> {
  claim every loser in 0..@size() {
    if @has_beaten(who, loser) { result.has(loser) }
  }

  record = @record_of(who)
  prove every loser, defeat in @bracket.defeats {
    if defeat is some(exit) and exit.winner == who {
      record.has(Meeting { opponent: loser, has_won: true, occasion: :round(exit.round) })
    }
  }

  prove every finding in @findings {
    if finding.winner == who {
      record.has(Meeting {
        opponent: finding.loser,
        has_won: true,
        occasion: :inquiry(finding.source),
      })
    }
  }

  record.filter(meeting => meeting.has_won).map(meeting => meeting.opponent)
}

// Returns those off the podium from whom a chain of wins leads down to `who`.
pub fn Evidence.known_betters(self, who: Contestant) -> List<Contestant> {
  claim if @contends(who) { result.is_empty() }
  claim every better in result { @shows_stronger(better, who) }

  var betters = @ruled_out_by(who)
  for searched in 0..@size() {
    invariant every better in betters { @shows_stronger(better, who) }

    next = betters.get(searched) else break
    for better in @ruled_out_by(next) { betters.push_unique(better) }
  }

  betters
}

// The result of a rematch that needn't be played, since the known results already give it.
pub data Foregone { stronger: Contestant, weaker: Contestant }

pub spec fn Foregone.is_between(self, a: Contestant, b: Contestant) -> Bool {
  (@stronger == a and @weaker == b) or (@stronger == b and @weaker == a)
}

// Returns how a rematch of two unplaced contestants would end, if a chain of wins already says.
pub fn Evidence.foregone_result(self, a: Contestant, b: Contestant) -> Foregone? {
  claim if @contends(a) and @contends(b) { result is none }
  claim if result is some(foregone) {
    foregone.is_between(a, b) and @shows_stronger(foregone.stronger, foregone.weaker)
  }

  if @known_betters(b).has(a) { return Foregone { stronger: a, weaker: b } }
  if @known_betters(a).has(b) { return Foregone { stronger: b, weaker: a } }
  none
}

// The highest place that the known results leave possible.
pub fn Evidence.best_place(self, who: Contestant) -> Size {
  @place_of(who) else (@open_place() + @known_betters(who).size)
}

pub type Occasion = round(Size) | inquiry(Source)

// One line of a contestant's record.
pub data Meeting { opponent: Contestant, has_won: Bool, occasion: Occasion }

pub spec fn Evidence.took_place(self, who: Contestant, meeting: Meeting) -> Bool {
  (winner, loser) = if meeting.has_won { (who, meeting.opponent) } else { (meeting.opponent, who) }
  match meeting.occasion {
    :round(round) => loser < @bracket.defeats.size
      and @bracket.defeats[loser] == Defeat { winner, round }
    :inquiry(source) => @findings.has(Finding { winner, loser, source })
  }
}

// Returns all of a contestant's results, in the order that they became known.
pub fn Evidence.record_of(self, who: Contestant) -> List<Meeting> {
  claim every meeting in result { @took_place(who, meeting) }
  claim every meeting: Meeting {
    if @took_place(who, meeting) { result.has(meeting) }
  }

  var record = List<Meeting>()
  for earlier, opponent in @bracket.victims(who) {
    invariant every loser, defeat in @bracket.defeats {
      if defeat is some(exit) and exit.winner == who and exit.round <= earlier {
        record.has(Meeting { opponent: loser, has_won: true, occasion: :round(exit.round) })
      }
    }

    record.push(Meeting { opponent, has_won: true, occasion: :round(earlier + 1) })
  }

  if @bracket.defeats[who] is some(defeat) {
    record.push(Meeting { opponent: defeat.winner, has_won: false, occasion: :round(defeat.round) })
  }

  for finding in @findings {
    occasion = Occasion.inquiry(finding.source)
    if finding.winner == who {
      record.push(Meeting { opponent: finding.loser, has_won: true, occasion })
    }

    if finding.loser == who {
      record.push(Meeting { opponent: finding.winner, has_won: false, occasion })
    }
  }

  record
}

pub fn Evidence.wins(self, who: Contestant) -> Size {
  @bracket.rounds_won(who) + @findings.count(finding => finding.winner == who)
}

// Whether these strengths would have given every known result.
pub spec fn Evidence.fits(self, strengths: [Int]) -> Bool {
  stronger_always_won(@bracket.defeats, strengths) and every finding in @findings {
    finding.winner < strengths.size
      and finding.loser < strengths.size
      and strengths[finding.winner] > strengths[finding.loser]
  }
}

// No strengths that fit the known results have it the other way around.
pub spec fn Evidence.shows_stronger(self, winner: Contestant, loser: Contestant) -> Bool {
  every strengths: List<Int> {
    if @fits(strengths) {
      winner < strengths.size and loser < strengths.size and strengths[winner] > strengths[loser]
    }
  }
}

// Whatever the strengths may be, if they fit the results, nobody off the podium is stronger than
// all the contenders. So the open place belongs to one of them.
pub proof fn the_best_is_a_contender(known: Evidence, strengths: [Int], who: Contestant) {
  require known.fits(strengths), who < known.size(), not known.podium.has(who)
  claim any best in 0..known.size() { known.contends(best) and strengths[best] >= strengths[who] }

  best = strongest_unplaced(known.podium, strengths, who, strengths.size)
  prove known.contends(best)
}

pub spec fn Evidence.is_best_unplaced(self, strengths: [Int], who: Contestant) -> Bool {
  who < strengths.size and not @podium.has(who) and every other in 0..strengths.size {
    other == who or @podium.has(other) or strengths[other] < strengths[who]
  }
}

pub proof fn the_last_one_left_is_the_best(known: Evidence, strengths: [Int], who: Contestant) {
  require known.fits(strengths), who < known.size(), known.rules_out_all_but(who)
  claim known.is_best_unplaced(strengths, who)

  prove every other in 0..known.size() {
    if not known.podium.has(other) { strengths[other] <= strengths[who] }
  } by {
    the_best_is_a_contender(known, strengths, other)
  }
}

// The strongest of `who` and the unplaced among the first `count` contestants.
spec fn strongest_unplaced(podium: [Contestant], strengths: [Int], who: Int, count: Int) -> Int {
  require 0 <= who < strengths.size, 0 <= count <= strengths.size, not podium.has(who)
  claim 0 <= result < strengths.size and not podium.has(result)
  claim strengths[result] >= strengths[who]
  claim every other in 0..count { podium.has(other) or strengths[result] >= strengths[other] }

  if count == 0 { return who }
  last = count - 1
  best = strongest_unplaced(podium, strengths, who, last)
  if not podium.has(last) and strengths[last] > strengths[best] { last } else { best }
}
