// Reads a shape's pattern, which is a regular expression without groups.

import ./shape { Run }

pub table Mistake   | message: Str {
  not_printable     | "a code can only hold printable ASCII characters"
  unsupported       | "groups aren't supported, and this character needs a backslash to stand for itself"
  unknown_escape    | "a backslash has to come before d, w or punctuation"
  unclosed_set      | "this [ has no ]"
  empty_set         | "this set has no characters"
  bad_range         | "a range goes from one character up to another"
  bad_count         | "a count looks like \{2}, \{2,} or \{2,5}, with the smaller number first"
  nothing_to_repeat | "a count has to follow a character or a set"
}

// `at` counts bytes from the start of the pattern.
pub data PatternError { at: Size, mistake: Mistake }

PatternError is Shown {
  fn text(self) -> Text { "bad pattern at byte {@at}: {@mistake.message}" }
}

const printable = ascii_set_where(c => c is ' '..='~')
const digits = ascii_set_where(c => c.is_digit())
const word_characters = ascii_set_where(c => c.is_digit() or c.is_letter() or c == '_')

type Reader { pattern: [u8], at: Size = 0 }

// One character, or a class such as \d.
type Member = single(u8) | class(AsciiSet)

// Returns the runs of each of the forms that `|` separates.
pub fn read(pattern: Str) -> List<List<Run>> fails PatternError {
  if pattern.bytes.find_where(c => not printable.has(c)) is some(at) {
    fail PatternError { at, mistake: :not_printable }
  }

  var reader = Reader { pattern: pattern.bytes }, forms = List<List<Run>>()
  loop {
    forms.push(reader.form())
    if not reader.accept('|') { return forms }
  }
}

fn Reader.accept(edit self, c: u8) -> Bool {
  if @pattern.get(@at) != c { return false }
  @at += 1
  true
}

fn Reader.form(edit self) -> List<Run> {
  var runs = List<Run>()
  while @pattern.get(@at) is some(c) and c != '|' {
    allowed = @characters()
    (least, most) = @count()
    runs.push(Run.new(allowed, least, most))
  }

  runs
}

fn Reader.characters(edit self) -> AsciiSet {
  if @accept('.') { return printable }
  match @pattern[@at] {
    '[' => @bracketed_set()
    '(' | ')' | ']' | '}' | '^' | '$' => fail PatternError { at: @at, mistake: :unsupported }
    '?' | '*' | '+' | '{' => fail PatternError { at: @at, mistake: :nothing_to_repeat }
    else => @member().set()
  }
}

fn Reader.member(edit self) -> Member {
  start = @at
  @at += 1
  if @pattern[start] != '\\' { return :single(@pattern[start]) }
  c = @pattern.get(@at) else fail PatternError { at: start, mistake: :unknown_escape }
  @at += 1
  match c {
    'd' => :class(digits)
    'w' => :class(word_characters)
    'a'..='z' | 'A'..='Z' | '0'..='9' => fail PatternError { at: start, mistake: :unknown_escape }
    else => :single(c)
  }
}

fn Member.set(self) -> AsciiSet {
  match self {
    :single(only) => ascii_set_where(c => c == only)
    :class(set) => set
  }
}

fn Reader.bracketed_set(edit self) -> AsciiSet {
  start = @at
  @at += 1
  is_negated = @accept('^')
  if @accept(']') { fail PatternError { at: start, mistake: :empty_set } }

  var listed = List<AsciiSet>()
  while not @accept(']') {
    if @at >= @pattern.size { fail PatternError { at: start, mistake: :unclosed_set } }
    listed.push(@member_or_range())
  }

  set = ascii_set_where(c => printable.has(c) and listed.any(each => each.has(c)) != is_negated)
  if not any c in 0..128 { set.has(u8(c)) } { fail PatternError { at: start, mistake: :empty_set } }
  set
}

fn Reader.member_or_range(edit self) -> AsciiSet {
  start = @at
  first = @member()
  is_range = @pattern.get(@at) == '-' and @pattern.get(@at + 1) is some(after) and after != ']'
  if not is_range { return first.set() }

  @at += 1
  if first is :single(low) and @member() is :single(high) and low <= high {
    return ascii_set_where(c => low <= c <= high)
  }

  fail PatternError { at: start, mistake: :bad_range }
}

// Returns the least and the most times that the characters just read may repeat.
fn Reader.count(edit self) -> (Size, Size?) {
  if @accept('?') { return (0, 1) }
  if @accept('*') { return (0, none) }
  if @accept('+') { return (1, none) }
  start = @at
  if not @accept('{') { return (1, 1) }

  bad_count = PatternError { at: start, mistake: :bad_count }
  size = @pattern[@at..].find('}') else fail bad_count
  (low, high) = @pattern[@at..@at + size].cut(',')
  @at += size + 1
  least = to_size(low) else fail bad_count
  limit = high else return (least, least)
  if limit.is_empty() { return (least, none) }
  most = to_size(limit) else fail bad_count
  if most < least { fail bad_count }
  (least, most)
}

fn to_size(text: [u8]) -> Size? { Size.of(try text.to_u64()) }
