import ../spelled
import ../tests/helpers { all_codes }
import ./shape { Shape }

// The choices that some words pick among a few, with $ for the end of the code.
fn picked(transcript: Str, declared: [Text] = []) -> Text {
  heard = read(words.split(transcript), Fillers.new(declared))
  "-07BOPbo$".char_list()
    .filter(c => heard.sayings.any(saying => saying.pick.matches(if c == '$' { none } else { c })))
    .map(c => "{c}")
    .join("")
}

test picked {
  "seven", []                      => "7"
  "dash", []                       => "-"
  "oh", []                         => "0Oo"
  "the letter oh", []              => "Oo"
  "B as in Paul", []               => "BPb"
  "capital bravo", []              => "B"
  "lowercase b", []                => "b"
  "b, all caps", []                => "B"
  "the letter", []                 => "BOPbo"
  "the number", []                 => "07"
  "capital", []                    => "BOP"
  "lowercase", []                  => "bo"
  "Nothing.", []                   => "$"
  "seven seven", []                => ""
  "the letter seven", []           => ""
  "banana", []                     => ""
  "um, seven, sorry, zero", ["um"] => "0"
  "zero, sorry, the letter", []    => "BOPbo"
  "nothing, I mean seven", []      => "7"
  "seven, no, nothing", []         => "$"
  "lowercase p, sorry, b", []      => "Bb"
  "um, nothing", ["um", "nothing"] => "$"
  "nothing, seven", ["nothing"]    => "7"
  "the number", ["the number"]     => "07"
}

test "each saying has a role for every word" {
  heard = read(words.split("um seven sorry the letter"), Fillers.new(["um"]))
  expect heard.sayings == [
    Saying {
      pick: :kind(:letter),
      roles: [:filler, :taken_back, :correction, :spelling, :spelling],
    },
  ]
}

const pool: List<Text> = [
  "B", "oh", "seven", "twenty", "double", "as in", "for", "boy", "um", "sorry", "start again", "AB",
  "all caps", "banana",
]

type Index = Int where 0 <= it < pool.size
type Indexes = List<Index> where it.size <= 5

test "the characters are those that `parse` gives under a shape of one" (indexes: Indexes) {
  transcript = indexes.map(index => pool[index]).join(" ")
  options = spelled.Options { fillers: Fillers.new(["um", "oh"]) }
  heard = read(words.split(transcript), options.fillers).sayings.filter_map(saying => {
    if saying.pick is :character(glyph) { "{Char(glyph.character)}" } else { none }
  })

  codes = all_codes(transcript, Shape.new("."), options)
  expect Set.of(heard) == Set.of(codes.map(code => code.lower_ascii()))
}
