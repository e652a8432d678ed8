// Invents the contestants' names.
import random { Rng }

// The screen's columns are laid out for names of at most this many characters.
pub const max_name_size = 12

const given_names = """
  Abe Ada Agnes Aiko Alba Alma Amos Anya Arlo Asha Basil Bea Bruno Cato Chen Clara Cleo Cora Cyril
  Dara Dev Dora Edie Efua Eli Elsa Emil Enzo Esme Ezra Faye Felix Fern Finn Flora Freya Gil Greta
  Gus Hana Hazel Hugo Ida Idris Igor Imani Ines Iris Ivo Jade Joan Jonas Jude Juno Kai Kenji Kit
  Kofi Lars Leila Lena Leo Lila Lotte Luca Mabel Mae Malik Mei Milo Mina Nadia Nell Nico Nils Noor
  Odile Olga Omar Opal Oscar Otto Pablo Pearl Petra Pia Priya Quinn Ravi Remy Rex Rosa Rufus Ruth
  Sami Sana Silas Sven Tariq Tess Thea Theo Tomas Uma Una Vera Vida Viggo Wanda Wren Xavi Yara Yuki
  Yusuf Zara Zeke Zola
  """

const surname_starts = """
  Ash Bar Beck Bel Bram Cal Cob Crow Dar Dun Elm Fair Fen Fox Gar Gold Hal Hart Haw Ink Jay Kel
  Lang Lark Mar Moss Nor Oak Pen Pick Quil Red Rook Sal Stan Tan Tol Up Ver Whit Win Yar
  """

const surname_ends =
  "by cot den don dry gan ham ing kin ley low man ner ock ram rey sey son ton way"

// Returns `count` names, all different.
pub fn invent(edit rng: Rng, count: Size) -> List<Text> {
  given = given_names.words().list()
  starts = surname_starts.words().list()
  ends = surname_ends.words().list()
  if count > given.size * starts.size * ends.size / 2 { panic("there are plenty of names") }

  var names = Set<Text>()
  while names.size < count {
    name = "{pick(edit rng, given)} {pick(edit rng, starts)}{pick(edit rng, ends)}"
    if name.size <= max_name_size { names.add(name) }
  }

  names.keys()
}

fn pick(edit rng: Rng, words: [Str]) -> Text { words[rng.below(words.size)] }

pub fn first_name(name: Str) -> Str { name.cut(' ').0 }

pub fn surname(name: Str) -> Str { name.cut(' ').1 else panic("every name has two words") }

test "the whole field has different names, which fit the screen" {
  var rng = random.new(1)
  names = invent(edit rng, 16_384)
  expect names.size == 16_384 and Set.of(names).size == 16_384
  expect names.all(name => name.size <= max_name_size and name.is_ascii())
}
