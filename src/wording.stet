// How the game puts things into words.

pub fn ordinal(number: Size) -> Text {
  suffix = if 11 <= number % 100 <= 13 { "th" } else { suffix_after(number % 10) }
  "{number.with_commas()}{suffix}"
}

table suffix_after(digit: Int) -> Str {
  1    => "st"
  2    => "nd"
  3    => "rd"
  else => "th"
}

expect [1, 2, 3, 4, 11, 13, 22, 112, 8_193].map(number => ordinal(number)).join(" ")
  == "1st 2nd 3rd 4th 11th 13th 22nd 112th 8,193rd"
