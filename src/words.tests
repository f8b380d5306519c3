fn texts(transcript: Str) -> List<Text> { split(transcript).map(word => word.text) }

test texts {
  "Twenty-three x-ray 2-3"             => ["Twenty", "three", "x-ray", "2-3"]
  ""                                   => []
  " ,, ... "                           => []
  "B as in boy, seven."                => ["B", "as", "in", "boy", "seven"]
  "one,two;three\tfour\nfive\u{a0}six" => ["one", "two", "three", "four", "five", "six"]
  "“Oh… (nine?)” \"eight\"—seven!"     => ["Oh", "nine", "eight", "seven"]
  "john @ gmail . com"                 => ["john", "@", "gmail", ".", "com"]
  "o'brien@gmail.com. .org AB-"        => ["o'brien@gmail.com", ".org", "AB-"]
}

test "a transcriber's punctuation is no word, however it's combined" {
  opening = each("", `"`, "'", "(", "“", "‘", "(“", `("`, `"‘`, `"…`)
  closing = each("", `"`, "'", ")", "”", "’", "”)", `")`, `’"`)
  stop = each("", ".", ",", ";", "?", "!", ":", "…", "...", "…?", "—")
  ending = each(stop + closing, closing + stop)
  expect texts("one {opening}seven{ending} two") == ["one", "seven", "two"]
}

test "a mark that stands alone is a word" {
  mark = each(".", "?", "!", ":", `"`, "'", "’", "(", ")", "-", "@")
  expect texts(each("a {mark} b", "a, {mark}, b", "a,{mark},b", "a “{mark}” b")) == ["a", mark, "b"]
  expect texts(`a "?" '.' b`) == ["a", "?", ".", "b"]
}

test "any mark in any quotes is a word, whatever punctuation is around them" {
  (opening, closing) = each((`"`, `"`), ("'", "'"), ("“", "”"), ("‘", "’"))
  (before, after) = each(("", ""), ("(", ")"))
  stop = each("", ".", ",", ";", "?", "…")
  for code in 33..127 {
    mark = "{Char(u8(code))}"
    expect texts("one {before}{opening}{mark}{closing}{after}{stop} two") == ["one", mark, "two"]
    if mark is not "," | ";" {
      expect texts("one {opening}{mark},{closing} two") == ["one", mark, "two"]
    }
  }
}

test "a word says where it is in the transcript" (transcript: Text) {
  var end = 0
  for word in split(transcript) {
    expect word.start >= end and not word.text.is_empty()
    end = word.start + word.text.size
    expect transcript.slice(word.start, end) == word.text
  }
}
