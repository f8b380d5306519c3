import ./candidates { Character, Role }

const transcript = "all caps um one sorry two"

fn is_accepted(roles: List<Role>, behind: List<Size>, value: Char = '2') -> Bool {
  said = words.split(transcript)
  candidate = Candidate {
    text: "2",
    characters: [Character { value, words: behind }],
    words: said,
    roles,
  }

  accounts_for(candidate, said, Fillers.new(["um"]))
}

const right: List<Role> = [:letter_case, :letter_case, :filler, :taken_back, :correction, :spelling]

fn with_role(index: Size, role: Role) -> List<Role> {
  var roles = copy right
  roles[index] = role
  roles
}

test "the check accepts a full account" { expect is_accepted(right, [5]) }

test "the check refuses a word that's dropped under a false role" {
  expect not is_accepted(with_role(3, each(:spelling, :filler, :letter_case, :correction)), [5])
  expect not is_accepted(with_role(4, :taken_back), [5])
  expect not is_accepted(with_role(3, :spelling), [3])
  expect not is_accepted(right[..5], [5])
}

test "the check refuses a character without its words" {
  expect not is_accepted(right, [])
  expect not is_accepted(right, [5, 6])
  expect not is_accepted(right, [3, 5])
  expect not is_accepted(right, [5], '3')
}

test "the check refuses a candidate that has other words than were said" {
  characters: List<Character> = [Character { value: '1', words: [0] }]
  candidate = Candidate { text: "1", characters, words: words.split("one"), roles: [:spelling] }
  expect accounts_for(candidate, words.split("one"), Fillers.empty())
  expect not accounts_for(candidate, words.split("two"), Fillers.empty())
}

fn accepts_words(first: List<Size>, second: List<Size>) -> Bool {
  said = words.split("one two three")
  characters: List<Character> = [
    Character { value: '1', words: first },
    Character { value: '2', words: second },
  ]
  candidate = Candidate {
    text: "12",
    characters,
    words: said,
    roles: List.filled(3, Role.spelling),
  }

  accounts_for(candidate, said, Fillers.empty())
}

test accepts_words {
  [0], [1, 2]          => true
  [0, 1, 2], [0, 1, 2] => true
  [1, 2], [0]          => false
  [0, 2], [1]          => false
  [0], [2, 1]          => false
  [0, 1], [1, 2]       => false
  [0, 0], [1, 2]       => false
}

// Whether a code is accepted for "one two", with these words behind each character.
fn accepts_filled(code: Str, behind: List<List<Size>>, fixed_marks: Str) -> Bool {
  said = words.split("one two")
  characters =
    List.filled_by(code.size, at => Character { value: Char(code[at]), words: behind[at] })
  candidate = Candidate { text: code, characters, words: said, roles: [:spelling, :spelling] }
  accounts_for(candidate, said, Fillers.empty(), fixed_marks.bytes)
}

test accepts_filled {
  "1-2", [[0], [], [1]], "-"       => true
  "1-2", [[0, 1], [], [0, 1]], "-" => true
  "(12)", [[], [0], [1], []], "()" => true
  "1-2", [[0], [], [1]], ""        => false
  "1/2", [[0], [], [1]], "-"       => false
  "132", [[0], [], [1]], "-"       => false
  "1-2", [[1], [], [0]], "-"       => false
  "1-2", [[0, 1], [], [1]], "-"    => false
  "1-", [[0], []], "-"             => false
}

// Each word's role is given by a letter, and each word that spells stands for an x.
fn accepts(said: Str, letters: Str) -> Bool {
  var candidate = Candidate { text: "", characters: [], words: words.split(said), roles: [] }
  for index, letter in letters.bytes {
    candidate.roles.push(match letter {
      's' => :spelling
      'f' => :filler
      'l' => :letter_case
      'c' => :correction
      else => :taken_back
    })

    if letter == 's' {
      candidate.text.push('x')
      candidate.characters.push(Character { value: 'x', words: [index] })
    }
  }

  accounts_for(candidate, candidate.words, Fillers.new(["um", "you know"]))
}

test accepts {
  "one I mean two", "tccs"                      => true
  "one no um or rather two", "tcfccs"           => true
  "one no scratch-that I'm sorry two", "tccccs" => true
  "one um start again two", "tfccs"             => true
  "one I two", "tcs"                            => false
  "one be two", "tcs"                           => false
  "one I um mean two", "tcfcs"                  => false
  "one mean I two", "tccs"                      => false
  "one I sorry two", "tccs"                     => false
  "one sorry I two", "tccs"                     => false
  "sorry two", "cs"                             => false
  "um sorry two", "fcs"                         => false
  "one sorry", "sc"                             => false
  "one two sorry three", "tscs"                 => false
  "one sorry two three", "tcst"                 => false

  "um all in capitals a", "fllls"               => true
  "a all-caps um", "slf"                        => true
  "in a", "ls"                                  => false
  "a small", "sl"                               => false
  "a all caps b", "slls"                        => false
  "all um caps a", "lfls"                       => false
  "all caps a all caps", "llsll"                => false
  "all caps all caps a", "lllls"                => false

  "one you know um two", "sfffs"                => true
  "one you know two", "sfss"                    => false
  "one you know two", "ssfs"                    => false
}

// Whether "one", followed by the reply "um two sorry one", is accepted with these roles.
fn accepts_turns(roles: List<Role>, behind: List<Size> = [0], reply_turn: Size = 1) -> Bool {
  turns: List<List<Word>> = [words.split("one"), words.split("um two sorry one")]
  candidate = Candidate {
    text: "1",
    characters: [Character { value: '1', words: behind }],
    words: turns[0] + turns[1].map(word => Word { ..word, turn: reply_turn }),
    roles,
  }

  accounts_for_turns(candidate, turns, Fillers.new(["um"]))
}

test "the check of a conversation refuses a reply's word that's dropped or misplaced" {
  expect accepts_turns([:spelling, :filler, :taken_back, :correction, :choosing])
  expect not accepts_turns([:spelling, :filler, :taken_back, :correction, :choosing], reply_turn: 0)
  expect not accepts_turns([:spelling, :filler, :taken_back, :correction])
  expect not accepts_turns([:spelling, :filler, :taken_back, :correction, :replaced])
  expect not accepts_turns([:spelling, :filler, :filler, :correction, :choosing])
  expect not accepts_turns([:spelling, :filler, :taken_back, :correction, :taken_back])
  expect not accepts_turns([:spelling, :filler, :taken_back, :correction, :spelling])
  expect not accepts_turns([:spelling, :filler, :taken_back, :correction, :spelling], [0, 4])
  expect not accepts_turns([:choosing, :filler, :taken_back, :correction, :spelling], [4])
}
