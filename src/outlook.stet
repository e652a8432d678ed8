// Whether a game can still be won. It goes by the known results alone, and tries everyone who might
// be second and third, so it allows for any luck and gives no strength away.
import ./bracket { Contestant }
import ./evidence { Evidence }
import ./game { Game }
import ./workload { Workload }

// Who might be second and third.
pub data Guess { second: Contestant, third: Contestant }

pub fn should_warn(game: Game) -> Bool {
  not game.is_over() and is_hopeless(game.known, game.rematches_left())
}

pub fn is_hopeless(known: Evidence, rematches_left: Size) -> Bool {
  contenders = known.contenders()
  guesses(known, contenders).all(guess => {
    work = workload(known, contenders, guess)
    not work.can_be_done(rematches_left, known.witnesses.yet_to_testify())
  })
}

fn guesses(known: Evidence, contenders: [Contestant]) -> List<Guess> {
  if known.podium is [_, second, third, ..] { return [Guess { second, third }] }
  if known.podium is [_, second] { return contenders.map(third => Guess { second, third }) }

  var found = List<Guess>()
  for second in contenders {
    for third in contenders + known.beaten_by(second) {
      guess = Guess { second, third }
      if third != second and is_in_the_running(known, guess, third) { found.push(guess) }
    }
  }

  found
}

// She has no place, and has lost only to those who have one or are guessed to.
fn is_in_the_running(known: Evidence, guess: Guess, who: Contestant) -> Bool {
  not known.podium.has(who)
    and known.ruled_out_by(who).all(winner => winner == guess.second or winner == guess.third)
}

// The first place that one of the others would contend for, if the guess is right.
fn first_chance(known: Evidence, guess: Guess, who: Contestant) -> Size? {
  if who == guess.second or who == guess.third or known.podium.has(who) { return none }
  var place = known.open_place()
  for winner in known.ruled_out_by(who) {
    if winner != guess.second and winner != guess.third { return none }
    place = max(place, if winner == guess.second { 3 } else { 4 })
  }

  place
}

fn workload(known: Evidence, contenders: [Contestant], guess: Guess) -> Workload {
  var suspects = copy contenders
  for who in known.beaten_by(guess.second) + known.beaten_by(guess.third) {
    suspects.push_unique(who)
  }

  chances = suspects.map(who => first_chance(known, guess, who))
  Workload {
    for_second: chances.count(place => place == 2),
    for_third: chances.count(place => place == 3),
    for_fourth: chances.count(place => place == 4),
    are_leaders_level: known.open_place() == 2 and known.is_contender(guess.third),
  }
}
