// The words that the package knows. In these tables, commas separate names for the same thing.

pub type Case = lower | upper
pub type Kind = letter | digit

pub fn Kind.has(self, character: u8) -> Bool {
  match self {
    :letter => character.is_letter()
    :digit => character.is_digit()
  }
}

// What words do to the words around them.
pub type Sense =
  | plain
  | alphabet_word
  | as_in
  | with_clue    // A letter that has been joined to its clue.
  | number(Int)  // From 1 to 19, or a multiple of ten up to 90.
  | scale(Int)
  | article  // The "a" of "a hundred".
  | joiner   // The "and" of "a hundred and five".
  | repeat(Size)
  | plural(Text)  // It holds the singular, such as "seven" for "sevens".
  | case(Case)
  | whole_case(Case)
  | kind(Kind)
  | correction
  | restart  // A correction that takes back everything.

pub data Entry {
  // The characters that the words may stand for, with letters in lower case.
  readings: List<Text> = [],
  sense: Sense = :plain,
  // Whether a name or an address may well have this as a whole word.
  is_everyday: Bool = false,
}

// Each letter's word in the NATO alphabet comes first. The rest are other spellings of it, and the
// words of the police, wartime and telegraph alphabets.
const alphabet_words: List<Text> = [
  "alpha, alfa, adam, able, adams",
  "bravo, boy, baker, boston",
  "charlie, charley, charles, chicago",
  "delta, david, dog, denver",
  "echo, edward, easy",
  "foxtrot, fox trot, fox, frank",
  "golf, george",
  "hotel, henry, how",
  "india, ida, item",
  "juliet, juliett, juliette, john, jig",
  "kilo, king",
  "lima, lincoln, love",
  "mike, mary",
  "november, nora, nancy, nan, new york",
  "oscar, ocean, oboe",
  "papa, paul, peter",
  "quebec, queen",
  "romeo, robert, roger",
  "sierra, sam, sugar",
  "tango, tom, tare, thomas",
  "uniform, union, uncle",
  "victor",
  "whiskey, whisky, william",
  "x-ray, x ray, xray",
  "yankee, young, yoke",
  "zulu, zebra",
]

// What a transcriber may write for the name of a letter, besides the letter itself.
const letter_names: List<(Text, Text)> = [
  ("a", "ay"),
  ("b", "be, bee"),
  ("c", "see, sea, cee"),
  ("d", "dee"),
  ("e", "ee"),
  ("f", "ef, eff"),
  ("g", "gee"),
  ("h", "aitch, haitch"),
  ("i", "eye, aye"),
  ("j", "jay"),
  ("k", "kay"),
  ("l", "el, ell"),
  ("m", "em"),
  ("n", "en"),
  ("o", "oh, owe"),
  ("p", "pee, pea"),
  ("q", "cue, queue"),
  ("r", "are, ar"),
  ("s", "es, ess"),
  ("t", "tea, tee"),
  ("u", "you"),
  ("v", "vee"),
  ("x", "ex"),
  ("y", "why"),
  ("z", "zed, zee"),
]

// The usual name of each digit comes first.
const digit_names: List<Text> = [
  "zero, nought, naught, oh, o, owe",
  "one, won",
  "two, to, too",
  "three, tree",
  "four, for, fore, fower",
  "five, fife",
  "six",
  "seven",
  "eight, ate",
  "nine, niner",
]

const number_names: List<(Int, Text)> = [
  (10, "ten"),
  (11, "eleven"),
  (12, "twelve"),
  (13, "thirteen"),
  (14, "fourteen"),
  (15, "fifteen"),
  (16, "sixteen"),
  (17, "seventeen"),
  (18, "eighteen"),
  (19, "nineteen"),
  (20, "twenty"),
  (30, "thirty"),
  (40, "forty, fourty"),
  (50, "fifty"),
  (60, "sixty"),
  (70, "seventy"),
  (80, "eighty"),
  (90, "ninety"),
]

// From the smallest up.
pub const scales: List<(Text, Int)> = [("hundred", 100), ("thousand", 1000), ("million", 1_000_000)]

// The usual name of each mark comes first.
const mark_names: List<(Text, Text)> = [
  (" ", "space"),
  ("!", "exclamation mark, exclamation point, exclamation, bang"),
  ("\"", "quotation mark, quote, double quote"),
  ("#", "hash, hash sign, hashtag, number sign, pound, pound sign"),
  ("$", "dollar sign, dollar"),
  ("%", "percent sign, percent, per cent"),
  ("&", "ampersand, and sign"),
  ("'", "apostrophe, single quote"),
  ("(", "open parenthesis, open paren, left parenthesis, left paren, open bracket"),
  (")", "close parenthesis, close paren, right parenthesis, right paren, close bracket"),
  ("*", "asterisk, star"),
  ("+", "plus, plus sign"),
  (",", "comma"),
  ("-", "dash, hyphen, minus, minus sign"),
  (".", "dot, period, point, full stop, decimal, decimal point"),
  ("/", "slash, forward slash, stroke"),
  (":", "colon"),
  (";", "semicolon, semi colon"),
  ("<", "less than sign, less than"),
  ("=", "equals sign, equal sign, equals"),
  (">", "greater than sign, greater than"),
  ("?", "question mark"),
  ("@", "at sign, at, at symbol"),
  ("[", "open square bracket, left square bracket, open bracket, left bracket"),
  ("\\", "backslash, back slash"),
  ("]", "close square bracket, right square bracket, close bracket, right bracket"),
  ("^", "caret"),
  ("_", "underscore, under score"),
  ("`", "backtick, back tick"),
  ("\{", "open brace, left brace, open curly brace, open curly bracket"),
  ("|", "vertical bar, pipe"),
  ("}", "close brace, right brace, close curly brace, close curly bracket"),
  ("~", "tilde"),
]

const senses: List<(Sense, Text)> = [
  (:as_in, "as in, as an, is in, as for, like in"),
  (
    :correction,
    "sorry, i'm sorry, no, wait, oops, whoops, actually, rather, or rather, correction",
  ),
  (
    :correction,
    "i mean, i meant, make that, that should be, scratch that, strike that, my mistake",
  ),
  (:restart, "start again, start over, let me start again, let me start over"),
  (:article, "a"),
  (:joiner, "and"),
  (:repeat(2), "double"),
  (:repeat(3), "triple, treble"),
  (:repeat(4), "quadruple, quad"),
  (:case(:upper), "capital, capitol, cap, uppercase, upper case, upper, big"),
  (:case(:lower), "lowercase, lower case, lower, small, little"),
  (:whole_case(:upper), "all caps, all capitals, all uppercase, all upper case, all in capitals"),
  (:whole_case(:lower), "all lowercase, all lower case, all small, all in lowercase"),
  (:kind(:letter), "letter, the letter"),
  (:kind(:digit), "number, the number, digit, the digit, numeral"),
]

const digit_plurals: List<(Text, Text)> = [
  ("zero", "zeros, zeroes"),
  ("oh", "ohs"),
  ("one", "ones"),
  ("two", "twos"),
  ("three", "threes"),
  ("four", "fours"),
  ("five", "fives"),
  ("six", "sixes"),
  ("seven", "sevens"),
  ("eight", "eights"),
  ("nine", "nines"),
]

// A place in a code. Its index counts from 0.
pub type Ordinal = nth(Size) | last

// These have a meaning only in a reply, so they aren't among the entries.
const ordinal_names: List<Text> = [
  "first, 1st", "second, 2nd", "third, 3rd", "fourth, 4th", "fifth, 5th", "sixth, 6th",
  "seventh, 7th", "eighth, 8th", "ninth, 9th", "tenth, 10th", "eleventh, 11th", "twelfth, 12th",
  "thirteenth, 13th", "fourteenth, 14th", "fifteenth, 15th", "sixteenth, 16th", "seventeenth, 17th",
  "eighteenth, 18th", "nineteenth, 19th", "twentieth, 20th",
]

pub fn ordinal(key: Str) -> Ordinal? {
  if key == "last" { return :last }
  :nth(try ordinal_names.find_where(names => names.split_text(", ").has(key)))
}

// These are everyday words, as are the alphabets and the names of letters. The package's own spoken
// form depends on the usual names of digits, marks and cases not being among them.
const everyday_words = "and, ate, bang, big, cap, dollar, fife, for, fore, letter, little, lower, "
  + "no, pipe, point, pound, quad, quote, rather, small, star, stroke, to, too, tree, upper, wait, "
  + "won"

const entries: Map<Text, Entry> = all_entries()

// The most words that any entry has.
pub const longest_entry: Int = entries.keys().map(key => key.words().count()).max() else 0

// Looks up lower-case words, with one space or hyphen between them.
pub fn find(key: Str) -> read Entry? { entries.get(key) else entries.get(key.replace("-", " ")) }

// Whether a word belongs in a run of numbers, such as "nineteen-oh-five".
pub fn is_number_word(key: Str) -> Bool {
  entry = entries.get(key) else return false
  is_numeric = entry.sense is :number(_) | :scale(_) | :joiner | :repeat(_)
  key.size > 1 and (is_numeric or entry.readings.has("0"))
}

// Whether it's such a word even beside a letter, which the "to" of "A-to-Z" isn't.
pub fn is_sure_number_word(key: Str) -> Bool {
  key == "oh" or (is_number_word(key) and entries.get(key)?.is_everyday == false)
}

pub fn is_nato_word(key: Str) -> Bool {
  alphabet_words.any(names => usual(names).replace("-", "") == key)
}

const other_nato_spellings: List<Text> = ["alfa", "charley", "juliett", "juliette", "whisky"]

// Whether it's such a word, however a transcriber writes it.
pub fn is_nato_spelling(key: Str) -> Bool {
  is_nato_word(key.replace("-", "")) or other_nato_spellings.has(key)
}

// The name of a printable character, which has no other reading.
pub fn usual_name(character: u8) -> Text {
  if character.is_letter() { return usual(alphabet_words[character.lower_ascii() - 'a']) }
  if character.is_digit() { return usual(digit_names[character - '0']) }
  (_, names) = mark_names.first_where(((mark, _)) => mark[0] == character)
    else panic("every printable character has a name")
  usual(names)
}

fn usual(names: Str) -> Str { names.cut(',').0 }

fn all_entries() -> Map<Text, Entry> {
  var all = Map<Text, Entry>()
  for index, names in alphabet_words {
    letter = "{Char(u8(Int('a') + index))}"
    add_reading(edit all, "{letter}, {names}", letter)
    set_sense(edit all, names, :alphabet_word)
    set_everyday(edit all, names)
    set_sense(edit all, "{letter}'s", :plural(letter))
  }

  for (letter, names) in letter_names {
    add_reading(edit all, names, letter)
    set_everyday(edit all, names)
  }

  for (mark, names) in mark_names { add_reading(edit all, names, mark) }
  for digit, names in digit_names { add_number(edit all, "{digit}, {names}", digit) }
  for (number, names) in number_names { add_number(edit all, names, number) }
  for (name, scale) in scales { set_sense(edit all, name, :scale(scale)) }
  for (singular, names) in digit_plurals { set_sense(edit all, names, :plural(singular)) }
  for (sense, names) in senses { set_sense(edit all, names, sense) }
  for reading in ["w", "uu"] { add_reading(edit all, "double u, double you", reading) }
  set_everyday(edit all, everyday_words)
  all
}

fn add_reading(edit all: Map<Text, Entry>, names: Str, reading: Str) {
  for name in names.split_text(", ") { all.get_or_insert(name, Entry {}).readings.push(reading) }
}

fn add_number(edit all: Map<Text, Entry>, names: Str, number: Int) {
  add_reading(edit all, names, "{number}")

  // Zero is never part of a larger number: "twenty zero" is 200.
  if number > 0 { set_sense(edit all, names, :number(number)) }
}

fn set_sense(edit all: Map<Text, Entry>, names: Str, sense: Sense) {
  for name in names.split_text(", ") { all.get_or_insert(name, Entry {}).sense = sense }
}

fn set_everyday(edit all: Map<Text, Entry>, names: Str) {
  for name in names.split_text(", ") { all.get_or_insert(name, Entry {}).is_everyday = true }
}
