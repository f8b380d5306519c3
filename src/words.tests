fn texts(transcript: Str) -> List<Text> { split(transcript).map(word => word.text) }

test texts {
  "Twenty-three x-ray 2-3"             => ["Twenty", "three", "x-ray", "2-3"]
  ""                                   => []
  " ,, ... "                           => []
  "B as in boy, seven."                => ["B", "as", "in", "boy", "seven"]
  "one,two;three\tfour\nfive\u{a0}six" => ["one", "two", "three", "four", "five", "six"]
  "“Oh… (nine?)” \"eight\"—seven!"     => ["Oh", "nine", "eight", "seven"]
  "john @ gmail . com"                 => ["john", "@", "gmail", ".", "com"]
  "o'brien@gmail.com. .org AB-"        => ["o'brien@gmail.com", ".org", "AB-"]
}

test "a word says where it is in the transcript" (transcript: Text) {
  var end = 0
  for word in split(transcript) {
    expect word.start >= end and not word.text.is_empty()
    end = word.start + word.text.size
    expect transcript.slice(word.start, end) == word.text
  }
}
