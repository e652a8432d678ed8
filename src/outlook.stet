// Whether a game can still be won. It goes by the known results alone, and tries everyone who might
// be second and third, so it allows for any luck and gives no strength away.
import ./bracket { Contestant }
import ./evidence { Evidence }
import ./game { Game }
import ./workload { Workload }

// Who might be second and third.
pub data Guess { second: Contestant, third: Contestant }

pub fn should_warn(game: Game) -> Bool {
  not game.is_over() and is_hopeless(game.known, game.rematches_left())
}

pub fn is_hopeless(known: Evidence, rematches_left: Size) -> Bool {
  contenders = known.contenders()
  guesses(known, contenders).all(guess => {
    work = workload(known, contenders, guess)
    not work.can_be_done(rematches_left, known.witnesses.yet_to_testify())
  })
}

fn guesses(known: Evidence, contenders: [Contestant]) -> List<Guess> {
  if known.podium is [_, second, third, ..] { return [Guess { second, third }] }
  if known.podium is [_, second] { return contenders.map(third => Guess { second, third }) }

  var found = List<Guess>()
  for second in contenders {
    for third in contenders + known.beaten_by(second) {
      if would_contend(known, [second], third) { found.push(Guess { second, third }) }
    }
  }

  found
}

// Whether `who` would be a contender if these leaders had places too.
fn would_contend(known: Evidence, leaders: [Contestant], who: Contestant) -> Bool {
  if is_ahead(known, leaders, who) { return false }
  if known.bracket.defeats[who] is some(defeat) and not is_ahead(known, leaders, defeat.winner) {
    return false
  }

  known.findings.all(finding => finding.loser != who or is_ahead(known, leaders, finding.winner))
}

fn is_ahead(known: Evidence, leaders: [Contestant], who: Contestant) -> Bool {
  known.podium.has(who) or leaders.has(who)
}

// The first place that one of the others would contend for, if the guess is right.
fn first_chance(known: Evidence, contenders: [Contestant], guess: Guess, who: Contestant) -> Size? {
  if who == guess.second or who == guess.third { return none }
  if contenders.has(who) { return known.open_place() }
  if would_contend(known, [guess.second], who) { return 3 }
  if would_contend(known, [guess.second, guess.third], who) { 4 } else { none }
}

fn workload(known: Evidence, contenders: [Contestant], guess: Guess) -> Workload {
  var suspects = copy contenders
  for who in known.beaten_by(guess.second) + known.beaten_by(guess.third) {
    suspects.push_unique(who)
  }

  chances = suspects.map(who => first_chance(known, contenders, guess, who))
  Workload {
    for_second: chances.count(place => place == 2),
    for_third: chances.count(place => place == 3),
    for_fourth: chances.count(place => place == 4),
    are_leaders_level: known.open_place() == 2 and contenders.has(guess.third),
  }
}
