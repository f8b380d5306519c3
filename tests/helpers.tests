import spelled { Options, Shape }

// The codes that a transcript may mean, with spaces between them, or else why there are none.
pub fn codes(transcript: Str, pattern: Str) -> Text {
  outcome(transcript, Shape.new(pattern) catch e { panic("{e}") })
}

pub fn addresses(transcript: Str) -> Text { outcome(transcript, Shape.email()) }

pub fn outcome(transcript: Str, shape: Shape, options: Options = Options {}) -> Text {
  found = spelled.parse(transcript, shape, options) catch e {
    return match e {
      :not_understood(word) => "(not understood: {word.text})"
      :does_not_fit(word) => "(doesn't fit: {word.text})"
      :too_short => "(too short)"
    }
  }

  match found {
    :one(only) => only.text
    :several(candidates, _) => candidates.map(candidate => candidate.text).join(" ")
    :too_many(_) => "(too many)"
  }
}

// The codes that a transcript may mean, which are none if nothing fits.
pub fn all_codes(transcript: Str, shape: Shape, options: Options = Options {}) -> List<Text> {
  found = spelled.parse(transcript, shape, options) catch _ { return [] }
  match found {
    :one(only) => [only.text]
    :several(candidates, _) => candidates.map(candidate => candidate.text)
    :too_many(_) => panic("a few phrases don't have a thousand readings")
  }
}

// The words behind each character of the only candidate.
pub fn sources(transcript: Str, pattern: Str) -> List<Text> {
  :one(only) = spelled.parse(transcript, Shape.new(pattern)) else panic("several candidates")
  List.filled_by(only.text.size, position => only.words_behind(position))
}
