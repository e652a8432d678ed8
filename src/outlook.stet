// Whether a game can still be won. It goes by the known results alone, and tries everyone who might
// be second and third, so it allows for any luck and gives no strength away.
import ./bracket { Contestant }
import ./evidence { Evidence }
import ./game { Game }
import ./workload { Workload }

// Who might be second and third.
pub data Guess { second: Contestant, third: Contestant }

// She would be a contender if these leaders had places too.
pub spec fn is_next_in_line(known: Evidence, leaders: [Contestant], who: Contestant) -> Bool {
  who < known.bracket.defeats.size
    and not known.podium.has(who)
    and not leaders.has(who)
    and every winner: Contestant {
      if known.has_beaten(winner, who) { known.podium.has(winner) or leaders.has(winner) }
    }
}

pub spec fn Guess.is_possible(self, known: Evidence) -> Bool {
  match known.podium {
    [_, second, third, ..] => @second == second and @third == third
    [_, second] => @second == second and known.contends(@third)
    else => known.contends(@second) and is_next_in_line(known, [@second], @third)
  }
}

// If the guess is right, this is the first place that `who` would contend for, and it isn't hers.
pub spec fn Guess.has_rival(self, known: Evidence, place: Int, who: Contestant) -> Bool {
  if who == @second or who == @third { return false }
  if known.contends(who) { return place == known.podium.size + 1 }
  if is_next_in_line(known, [@second], who) { return place == 3 }
  is_next_in_line(known, [@second, @third], who) and place == 4
}

pub spec fn Guess.rivals(self, known: Evidence, place: Int) -> Size {
  range_list(0, known.bracket.defeats.size).count(who => @has_rival(known, place, who))
}

pub spec fn Guess.workload(self, known: Evidence) -> Workload {
  Workload {
    for_second: @rivals(known, 2),
    for_third: @rivals(known, 3),
    for_fourth: @rivals(known, 4),
    are_leaders_level: known.podium.size == 1 and known.contends(@third),
  }
}

pub spec fn every_guess_fails(known: Evidence, rematches_left: Int) -> Bool {
  witnesses = known.witnesses.leads.size - known.witnesses.heard
  every guess: Guess {
    if guess.is_possible(known) { guess.workload(known).is_too_much(rematches_left, witnesses) }
  }
}

pub spec fn gets_the_warning(game: Game) -> Bool {
  not game.is_over() and every_guess_fails(game.known, game.rematches_left())
}

pub fn should_warn(game: Game) -> Bool {
  claim result == gets_the_warning(game)

  not game.is_over() and is_hopeless(game.known, game.rematches_left())
}

pub fn is_hopeless(known: Evidence, rematches_left: Size) -> Bool {
  claim result == every_guess_fails(known, rematches_left)

  contenders = known.contenders()
  guesses(known, contenders).all(guess => {
    work = workload(known, contenders, guess)
    not work.can_be_done(rematches_left, known.witnesses.yet_to_testify())
  })
}

fn guesses(known: Evidence, contenders: [Contestant]) -> List<Guess> {
  proved require every who: Contestant { contenders.has(who) == known.contends(who) }
  claim every guess: Guess { result.has(guess) == guess.is_possible(known) }

  if known.podium is [_, second, third, ..] { return [Guess { second, third }] }
  if known.podium is [_, second] { return contenders.map(third => Guess { second, third }) }

  var found = List<Guess>()
  for at, second in contenders {
    invariant every guess: Guess {
      found.has(guess) == (guess.is_possible(known) and contenders[..at].has(guess.second))
    }

    found.append(next_in_line(known, contenders, second).map(third => Guess { second, third }))
  }

  found
}

fn next_in_line(known: Evidence, contenders: [Contestant], leader: Contestant) -> List<Contestant> {
  proved require every who: Contestant { contenders.has(who) == known.contends(who) }
  claim every who: Contestant { result.has(who) == is_next_in_line(known, [leader], who) }

  (contenders + known.beaten_by(leader)).filter(who => would_contend(known, [leader], who))
}

// Whether `who` would be a contender if these leaders had places too.
fn would_contend(known: Evidence, leaders: [Contestant], who: Contestant) -> Bool {
  claim result == is_next_in_line(known, leaders, who)

  if is_ahead(known, leaders, who) { return false }
  if known.bracket.defeats[who] is some(defeat) and not is_ahead(known, leaders, defeat.winner) {
    return false
  }

  known.findings.all(finding => finding.loser != who or is_ahead(known, leaders, finding.winner))
}

fn is_ahead(known: Evidence, leaders: [Contestant], who: Contestant) -> Bool {
  known.podium.has(who) or leaders.has(who)
}

// The first place that one of the others would contend for, if the guess is right.
fn first_chance(known: Evidence, contenders: [Contestant], guess: Guess, who: Contestant) -> Size? {
  proved require every other: Contestant { contenders.has(other) == known.contends(other) }
  claim every place in 2..=4 { (result == place) == guess.has_rival(known, place, who) }

  if who == guess.second or who == guess.third { return none }
  if contenders.has(who) { return known.open_place() }
  if would_contend(known, [guess.second], who) { return 3 }
  if would_contend(known, [guess.second, guess.third], who) { 4 } else { none }
}

// Returns everyone who may have a chance, once each.
fn suspects_for(known: Evidence, contenders: [Contestant], guess: Guess) -> List<Contestant> {
  proved require every who: Contestant { contenders.has(who) == known.contends(who) }
  proved require contenders.all_distinct(who => who)
  claim result.all_distinct(who => who)
  claim every who: Contestant {
    if is_next_in_line(known, [guess.second, guess.third], who) { result.has(who) }
  }

  beaten = known.beaten_by(guess.second) + known.beaten_by(guess.third)
  var suspects = copy contenders
  for at, who in beaten {
    invariant every each: Contestant {
      suspects.has(each) == (contenders.has(each) or beaten[..at].has(each))
    }

    suspects.push_unique(who)
  }

  suspects
}

fn workload(known: Evidence, contenders: [Contestant], guess: Guess) -> Workload {
  proved require every who: Contestant { contenders.has(who) == known.contends(who) }
  proved require contenders.all_distinct(who => who)
  claim result == guess.workload(known)

  suspects = suspects_for(known, contenders, guess)
  prove every place in 2..=4 {
    guess.rivals(known, place) == suspects.count(who => guess.has_rival(known, place, who))
  } by {
    counts_differ_only_in(
      suspects,
      known.size(),
      who => guess.has_rival(known, place, who),
      _ => false,
    )
  }

  chances = suspects.map(who => first_chance(known, contenders, guess, who))
  Workload {
    for_second: chances.count(place => place == 2),
    for_third: chances.count(place => place == 3),
    for_fourth: chances.count(place => place == 4),
    are_leaders_level: known.open_place() == 2 and contenders.has(guess.third),
  }
}

// If two tests agree on everyone outside a group, their counts differ just as they do inside it.
pub proof fn counts_differ_only_in(
  group: [Contestant],
  size: Size,
  one: fn(Contestant) -> Bool,
  other: fn(Contestant) -> Bool,
) {
  require group.all_distinct(who => who)
  require every who in 0..size { group.has(who) or one(who) == other(who) }
  claim range_list(0, size).count(who => one(who)) - group.count(who => who < size and one(who))
    == range_list(0, size).count(who => other(who)) - group.count(who => who < size and other(who))

  if size == 0 { return }
  counts_differ_only_in(group, size - 1, one, other)
}
