// What the committee handed out, and how far off it was.
import ./bracket { Bracket, Contestant }

// The places that a contestant shares with all who went out in the same round.
pub data Standing { first: Size, last: Size }

pub fn official_standing(bracket: Bracket, who: Contestant) -> Standing {
  last = bracket.survivors_of(bracket.rounds_won(who)).size
  Standing { first: last / 2 + 1, last }
}

// Returns the four semi-finalists, with the best prize first.
pub fn medalists(bracket: Bracket) -> List<Contestant> {
  bracket.survivors_of(bracket.rounds - 2).sorted_by(who => official_standing(bracket, who).first)
}

pub fn Standing.medal(self) -> Str? {
  match @first {
    1 => "Gold"
    2 => "Silver"
    3 => "Bronze"
    else => none
  }
}

// This is negative for someone who deserved better.
pub fn Standing.places_too_high(self, true_place: Size) -> Int {
  claim (result == 0) == (@first <= true_place <= @last)
  claim if true_place > @last { result == true_place - @last }
  claim if true_place < @first { result == true_place - @first }

  true_place - true_place.clamp(@first, @last)
}
