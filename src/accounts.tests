import ./candidates { Character, Role }

const transcript = "all caps um one sorry two"

fn is_accepted(roles: List<Role>, behind: List<Size>, value: Char = '2') -> Bool {
  said = words.split(transcript)
  candidate = Candidate {
    text: "2",
    characters: [Character { value, words: behind }],
    words: said,
    roles,
  }

  accounts_for(candidate, said, Fillers.new(["um"]))
}

const right: List<Role> = [:letter_case, :letter_case, :filler, :taken_back, :correction, :spelling]

fn with_role(index: Size, role: Role) -> List<Role> {
  var roles = copy right
  roles[index] = role
  roles
}

test "the check accepts a full account" { expect is_accepted(right, [5]) }

test "the check refuses a word that's dropped under a false role" {
  expect not is_accepted(with_role(3, each(:spelling, :filler, :letter_case, :correction)), [5])
  expect not is_accepted(with_role(4, :taken_back), [5])
  expect not is_accepted(with_role(3, :spelling), [3])
  expect not is_accepted(right[..5], [5])
}

test "the check refuses a character without its words" {
  expect not is_accepted(right, [])
  expect not is_accepted(right, [5, 6])
  expect not is_accepted(right, [3, 5])
  expect not is_accepted(right, [5], '3')
}
