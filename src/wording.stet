// Every message that appears at the foot of the screen, and the words for a clue. The panes and the
// dialogs have their own labels and text.
import ./advice { Advice }
import ./bracket { Bracket, Contestant }
import ./evidence { Evidence, Finding }
import ./game { Refusal, Testimony, places }
import ./leads { Clue, head_of }
import ./witnesses { max_picks }

pub const opening = "Silver went to the losing finalist. But who else lost only to the champion? Press 1 for the champion's record."

pub const opening_with_witnesses = "You'll need the witnesses. Find the lead's section among the last sixteen, under Round 11, and go left from there. Press w on whoever fits."

pub const closing = "The inquiry is closed. Each record now shows that contestant's true place."

pub fn at_the_table(name: Str) -> Text {
  "{name} is at the table. Press r on an opponent, or Esc to cancel."
}

pub const rematch_called_off = "The rematch is called off."

const victories = [
  "flattens", "outlasts", "overpowers", "wears down", "topples", "sees off", "pins",
]

// The verb goes by turns, so that it says nothing about how close their strengths are.
pub fn rematch(names: [Text], known: Evidence, played: Finding) -> Text {
  verb = victories[known.rematches_spent() % victories.size]
  is_upset = known.bracket.rounds_won(played.winner) < known.bracket.rounds_won(played.loser)
  ending = if is_upset { ", who went further in the tournament!" } else { "." }
  report = "{names[played.winner]} {verb} {names[played.loser]}{ending}"
  [last] = known.contenders() else return report
  "{report} Just one contender for {ordinal(known.open_place())} is left: press p on {names[last]}."
}

pub fn placing(name: Str, place: Size) -> Text {
  verdict = "The committee concedes that {name} was really {ordinal(place)}."
  if place == places {
    verdict
  } else {
    "{verdict} So who was {ordinal(place + 1)}? Look at whom {name} beat."
  }
}

pub fn witness_found(name: Str, known: Evidence) -> Text {
  next = if known.witnesses.hidden() > 0 { "There's a new lead." } else { "She's the last." }
  "{name} is a witness, and will wait until you want her. {next}"
}

pub fn picked(name: Str) -> Text {
  "{name} is picked. With two to five picks, press t to ask a witness."
}

pub fn unpicked(name: Str) -> Text { "{name} is no longer picked." }

pub const picks_dropped = "Nobody is picked now."

pub fn testimony(names: [Text], known: Evidence, heard: Testimony) -> Text {
  report = "{names[heard.witness]} testifies, strongest first: {listed(names, heard.order)}."
  if known.contenders().size > 1 { return report }
  "{report} Only the first can be {ordinal(known.open_place())}: press p on her."
}

pub fn hint(names: [Text], known: Evidence, advice: Advice) -> Text {
  place = ordinal(known.open_place())
  match advice {
    :award(who) => "Hint: everyone but {names[who]} is ruled out of {place}. Press p on that name."
    :rematch(first, second) => "Hint: rematch {names[first]} and {names[second]}. Either could be {place}, and no other contender has fewer wins."
    :find_witness(who) => "Hint: {names[who]} fits the lead. Press w on that name."
    :testimony(picks) =>
      "Hint: ask a witness about {listed(names, picks)}. No other contender has fewer wins."
  }
}

pub fn listed(names: [Text], group: [Contestant]) -> Text {
  group.map(who => copy names[who]).join(", ")
}

pub fn refusal(names: [Text], known: Evidence, reason: Refusal) -> Text {
  place = ordinal(known.open_place())
  match reason {
    :game_over => "The inquiry is closed."
    :same_contestant => "A rematch takes two. It's called off."
    :already_placed(who) => "{names[who]} already has a place."
    :already_known(foregone) => "The results already show that {names[foregone.stronger]} is stronger than {names[foregone.weaker]}. No rematch was spent."
    :no_rematches_left if known.contenders().size > 1 =>
      "There are no rematches left, but a witness has yet to testify."
    :no_rematches_left => "There are no rematches left, but you can still claim {place}."
    :ruled_out(who, winner) =>
      "{names[who]} can't be {place}, having lost to {names[winner]}, who has no place yet."
    :not_proved(rival) => "The committee isn't convinced. For all that the results show, {names[rival]} could be {place}."
    :no_lead_left => "There's no lead left. You've found every witness."
    :not_the_witness(who) => {
      lead = known.witnesses.open_lead() else panic("she was checked against the open lead")
      clue =
        lead.failed_clue(known.bracket.value, names, who) else panic("a lead fits only its witness")
      "{names[who]} doesn't fit the lead: {mismatch(names, known.bracket.value, clue)}."
    }
    :no_witness_waiting => "No witness is waiting to testify."
    :too_few_picks => "A witness needs at least two picks to put in order. Press a on a contender."
    :too_many_picks => "A witness can put only {max_picks} in order. Press a on a pick to drop it."
  }
}

// A clue as a lead gives it.
pub fn described(names: [Text], bracket: Bracket, clue: Clue) -> Text {
  match clue {
    :section(section) => in_section(names, bracket, section)
    :exit_round(round) => "out in round {round}"
    :first_name(name) => "first name {name}"
    :victim_surname(name) => if "AEIOU".has(name[0]) { "beat an {name}" } else { "beat a {name}" }
    :conqueror_exit_round(round) => "conqueror out in round {round}"
  }
}

// The same clue, said of someone who doesn't fit it.
fn mismatch(names: [Text], bracket: Bracket, clue: Clue) -> Text {
  match clue {
    :section(section) => "she isn't {in_section(names, bracket, section)}"
    :exit_round(round) => "she didn't go out in round {round}"
    :first_name(name) => "her first name isn't {name}"
    :victim_surname(name) => "she beat nobody with the surname {name} in the tournament"
    :conqueror_exit_round(round) => "her conqueror didn't go out in round {round}"
  }
}

pub fn in_section(names: [Text], bracket: Bracket, section: Size) -> Text {
  "in {names[head_of(bracket, section)]}'s section"
}

pub fn ordinal(number: Size) -> Text {
  suffix = if 11 <= number % 100 <= 13 { "th" } else { suffix_after(number % 10) }
  "{number.with_commas()}{suffix}"
}

table suffix_after(digit: Int) -> Str {
  1    => "st"
  2    => "nd"
  3    => "rd"
  else => "th"
}

expect [1, 2, 3, 4, 11, 13, 22, 112, 8_193].map(number => ordinal(number)).join(" ")
  == "1st 2nd 3rd 4th 11th 13th 22nd 112th 8,193rd"
