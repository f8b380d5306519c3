# Notes

## Rules that must always hold
1. I'm never offered a code that doesn't have the shape that I asked for.
2. No word is quietly dropped. Each is behind a character, or is a filler that I declared, or is a
   correction or what it took back, or gives the case of the whole code.
3. If the words could mean several codes of that shape, by the rules here and in README.md, I get
   them all, each once, or am told that there are too many. None is picked for me.
4. I'm told exactly the positions at which those codes differ.
5. What the package says for a code always reads back, with the same shape, as that code and no other.
6. In a conversation, every open code has my shape, and no word of a reply is quietly dropped. Each is
   accounted for as in rule 2, or says which codes to keep or which character to change.
7. An answer or a repeat never adds a code, and never loses one that agrees with it. A repeat that can be
   read as an answer is only an answer.
8. Whichever open code the speaker means, answering each question with its words for the true choice
   ends with that code alone, and no position is asked about twice.
9. Only a fixed mark is ever filled in, never a letter or a digit. Nothing is under the email shape.
10. A mark that was said is never dropped or swapped for another, unless a correction may take it back,
    I declared it a filler, or it may be the transcriber's.
11. A correction by place changes the character that was named, and never settles another position in
    its stead.
12. If a speaker mends the last thing that they said, or says a stretch again, in a way that README.md
    describes, the code that they mean is among those offered.
13. A mark is never moved within a written word.

## Other rules
- If nobody says a letter's case, it's lower case where the shape allows that, and otherwise a capital,
  however the transcriber wrote it. A case goes with the one letter after it, so "uppercase ABC" is
  Abc, and "B capital, a" is bA. An "all caps" that comes first outlasts "start again".
- Commas, semicolons, quotes and parentheses around a word, and `.?!:` after one, are the
  transcriber's. A mark that stands alone in quotes is that character, and so is one without them,
  apart from a comma or a semicolon. Several of the transcriber's marks together, such as "..." or
  "(?)", are no word.
- A fixed mark may be said or left out, wherever it stands. That goes for `[-]` and `-{2,2}` too, and
  for a pattern with whole words, where it may fall inside a word.
- Part of a fixed mark such as `-{2}` may be said, as with `--`. The rest is filled in after it.
- No mark is filled in if the words are just what `speak` says for some code, since rule 5 outranks the
  filling. Under `\d{4}|\d{2}-\d{2}`, "one two three four" is 1234 alone, in a repeat too. Any other
  wording, such as "twelve thirty four" or "1234", gives 12-34 as well.
- A mark that's left out neither counts as a phrase for a correction nor ends the count. An amount to take
  back fits if it does so with marks filled in.
- A stretch is said again with fixed marks only once if, with those left aside, what follows starts the
  same way or ends the same way after as many words. A mark at an end of just one saying counts as the same
  start or end. If that's the start of the first saying, the second needs as many characters before its own
  next mark, so "K H dash six seven, sorry, 57" may be KH-57. Words that are also a retake with the marks
  said both times are tried only as that.
- Every amount is tried if two sayings of two or more characters differ in how many fixed marks are inside
  them, and otherwise in one character at most, however the words are grouped. If the second is all that
  follows and is just as long, it's enough that a third of the characters agree. If it starts the same way
  and is longer or shorter, it has to end where a phrase does.
- Digits that the transcriber wrote stay as written: "23" is never 203, and "0" is never O. An "O"
  that's a word by itself is "oh", but the one in "1O5" or "1-O-5" is a letter.
- The hyphens in "twenty-three", "triple-A" and "B-seven" are the transcriber's, and part them into
  separate words, so marks are filled in as if they weren't there. Without whole words, other names that are
  run together, such as "alpha-bravo" or "seven...eight", aren't understood.
- Without whole words, a hyphenated word isn't understood if it has no digit and has a part of two or
  more letters that isn't all in capitals, as "uh-huh" has. It's still skipped if it's a declared
  filler, and names such as "x-ray" are still names. A written address such as "mike-jones@x.com" is no
  hyphenated word, and is read as its characters.
- The hyphens and colons in any other written word are all kept or all dropped, as are the dots in
  "B.A.". If they're dropped, the same mark is filled in inside that word only where one was written. That
  goes for the gap where a correction cuts the word short too, so "12-34, sorry, five" is never 123-5.
- A word in capitals may be its own letters, as in "AT 123", unless it's part of a longer name such as
  "AS IN". So put a transcript in lower case first if the transcriber writes everything in capitals.
- If a letter and its clue disagree, as in "B as in Paul", both letters are offered.
- "as in the number" and "as in the letter" say which kind a character is. If it's then said again,
  that may be part of the clue, so "four as in the number four" is 4 or 44.
- A clue is one word or name.
- "for" and "like" bring in a clue only if it starts with that letter. "B for bravo" is B, and "B for
  papa" is B4P. With whole words, "jay for justice" is just j.
- If such a clue has another meaning, such as a number, a mark or a filler, both readings are offered, so
  "F for five" is F or F45. An alphabet's word takes no such clue, so "tango for two" is T42.
- The name of a letter may be such a clue, as in "T for tea", and so may a word in capitals. A lone
  letter, a word with a digit and an instruction may not, so "B for B" is B4B and "D for double seven"
  is D477.
- Numbers go up to the millions, and "hundred" needs a number or "a" before it.
- "all caps" and "all lowercase" are understood only first or last. A letter's own case overrules them.
- A declared filler that could be part of the code, such as "oh", may be either, and is skipped only
  between phrases. That includes "oh okay", if "okay" is declared too. Any other is skipped anywhere
  but inside a name such as "question mark", or where it overlaps one, as "you know" does in "double you
  know". Being a whole word doesn't count, so a declared "ah" is always skipped unless it's in capitals. Of
  two that partly overlap, the first is taken.
- A filler of one word may be the clue, if it starts with that letter. The word after it may then be
  the clue too, so "U as in, um, uniform" is U or UU.
- A correction that starts with the letter may be the clue after "as in" too, so "S as in, sorry, F"
  is F or SF.
- A correction needs words before it and after it. README.md says how far it reaches.
- In counting a correction's phrases, a word that isn't understood is one. A filler is none, and nor is
  what an earlier correction took back. A mark inside a written word, such as "jo.ann", ends the count
  as a spoken one does.
- Words that can be read in several ways are counted in the way that lets the correction take back
  most, which then goes for every reading. So "one two three, sorry, forty five" may be 145, and the
  count runs on past a "star" or a "no" that may be a whole word. A word that may be a letter counts as
  one, so with whole words "smith, sorry, mike" is m, mike, smitm or smitmike.
- In counting the characters that are said one at a time, "B as in boy" and "capital B" are one each, "E-N"
  is two, and so is "e n@x.com". A filler is none, and anything else ends the count, as "45", "double
  four" and "smith" do. They may replace the end of a phrase such as "triple seven" too.
- An amount that a count allows doesn't rule out the unusual ones. They're tried whenever neither the
  last phrase nor a retake fits, so under `\d{5,6}`, "one two three four five, sorry, double six, seven"
  is 123667 or 12667.
- What's left of a number may join what follows even if more than the number's end is taken back, so "twenty
  three four, sorry, five six" may be 256. It's joined across two slips at most, not counting those of one
  word. A slip is all that one correction takes back, which may include an earlier slip and its correction.
- Corrections in a row are one correction, and aren't fillers. The "no" of "no, sorry" may be part of
  the code only if it's in capitals, and first or last among them.
- "double", "capital" and the like may outlast a phrase that's corrected at once, so "double seven,
  sorry, eight" is 78, 8 or 88.
- The words that a correction takes back needn't be understood, and the last phrase may be unfinished,
  so "B for, sorry, D" is BD or D.
- With whole words, a word that also names a letter, such as "mike", may be either. But a word of
  a non-NATO alphabet, such as "john", is only a word unless the speaker somewhere says an alphabet's
  word beside another letter. A hyphenated one, such as "x-ray" or "new-york", is only the letter unless it's
  in capitals.
- In a row of three or four names of letters, only the words of an alphabet may be whole words, and not
  if three NATO words stand together, in any spelling such as "alfa". Longer rows are letters. So
  "j r king" is jrk or jrking, and "j r jay" is jrj.
- A word for a case or a repeat, such as "capital" or "double", may be a whole word before a word that
  means nothing to the package. So "capital group" is Group or capitalgroup, but "capital one",
  "capital FM" and "capital group.com" have no such reading. Everyday ones such as "big" may be whole
  words anywhere.
- "no", "wait" and "rather" may be whole words, unless they're beside another correction or part of a
  longer one such as "or rather".
- Most other instructions, the names of digits, most names of marks and the "sign" of "at sign" are never
  whole words.
- `speak` says a letter's case only if the shape could otherwise give the other case.

### In a conversation
- A choice's words say a letter's case if `speak` would, or if the other case is a choice too.
- "nine, not eight" is an answer only if both are choices. Otherwise it's a correction, and replaces an 8.
- An answer may begin with "no" or "sorry" only if it has a "not", as "no, two, not four" does. "no, two"
  isn't understood, since it may be "no two". Nor is a repeat that begins that way.
- A correction with "not" has to change the character, so "oh, not zero" turns K0 into KO alone. "the
  second character is oh" gives both.
- The "all caps" of an earlier turn doesn't go for a corrected letter. If the shape allows both cases,
  "the second letter is C" turns AB into Ac.
- A reply that's both a correction and a repeat is refused while too many codes are open, since taking
  just the repeat would lose the correction's codes.
- A correction changes one character, and fills nothing in.
- A filled-in mark is from turn 0. It still has no words after an answer or a repeat that says it.
- Other names for a kind or a case, such as "digit" or "uppercase", are answers too.
- A declared filler such as "nothing", "not" or "is" still has its meaning in a reply that needs it.
- If the words after "not" can be read in several ways, an answer rules out only what they all rule out.
  They never rule out the whole answer if they can mean another choice, so "zero, not oh" picks 0.
- Only a reply's first or last "not" can be the one between two characters.
- In an answer or after a place, an alphabet's word is a letter even with whole words. In a correction
  with "not" it's read as in a transcript, so "john, not tom" doesn't change a letter of an address.
- A place needn't begin with "the". A correction such as "sorry" after its "is" leaves it standing,
  before the character or after it, and only "start again" takes it back. While a place stands anywhere in
  a reply, that's neither an answer nor a correction with "not". So "well, the last digit is actually
  zero" and "the last digit is actually nine, not five" fail, as they do without "actually".
- A reply whose words are all understood, but that is too short, doesn't fit the shape or answers no
  question, fails as leaving no code. So does an empty one.
- If a correction makes the same code from several, the other characters keep the words that they had
  in the first of those.
