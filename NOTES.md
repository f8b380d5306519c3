# Notes

## Rules that must always hold
1. I'm never offered a code that doesn't have the shape that I asked for.
2. No word is quietly dropped. Each is behind a character, or is a filler that I declared, or is a
   correction or what it took back, or gives the case of the whole code.
3. If the words could mean several codes of that shape, by the rules here and in README.md, I get
   them all, each once, or am told that there are too many. None is picked for me.
4. I'm told exactly the positions at which those codes differ.
5. What the package says for a code always reads back, with the same shape, as that code and no other.
6. In a conversation, every open code has my shape, and no word of a reply is quietly dropped. Each is
   accounted for as in rule 2, or says which codes to keep or which character to change.
7. An answer or a repeat never adds a code, and never loses one that agrees with it. A repeat that can be
   read as an answer is only an answer.
8. Whichever open code the speaker means, answering each question with its words for the true choice
   ends with that code alone, and no position is asked about twice.
9. Only a fixed mark is ever filled in, never a letter or a digit. Nothing is under the email shape.
10. A mark that was said is never dropped or swapped for another, unless a correction may take it back,
    I declared it a filler, or it may be the transcriber's.
11. A correction by place changes the character that was named, and never settles another position in
    its stead.
12. If a speaker mends the last thing that they said, or says a stretch again, in a way that README.md
    describes, the code that they mean is among those offered.
13. A mark is never moved within a written word.

## Other rules

### Written words
- Commas, semicolons, quotes and parentheses around a word, and `.?!:` after one, are the
  transcriber's. A mark that stands alone in quotes is that character, and so is one without them,
  apart from a comma or a semicolon. Several of the transcriber's marks together, such as "..." or
  "(?)", are no word.
- Written digits are only those digits: "23" is never 203, and "0" is never O. An "O" that's a word by
  itself is "oh", but the one in "1O5" or "1-O-5" is a letter.
- A word in capitals may be its own letters, as in "AT 123", unless it's part of a longer name such as
  "AS IN". So put a transcript in lower case first if the transcriber writes everything in capitals.
- A hyphenated word is read in the first of these ways that applies:
  1. A name such as "x-ray" is that name. Even with whole words it's nothing else, unless it's in capitals.
  2. The hyphens in "twenty-three", "triple-A" and "B-seven" part them into separate words.
  3. Without whole words, it isn't understood if it runs other names together, as "alpha-bravo" and
     "seven...eight" do. Nor is it if it has no digit, is no address such as "mike-jones@x.com", and has a
     part of two or more letters that isn't all in capitals, as "uh-huh" has. It can be declared a filler.
  4. Any other is its characters. Its hyphens and colons are all kept or all dropped, as are the dots in
     "B.A.". If they're dropped, the same mark is filled in inside that word only where one was written. That
     goes for the gap where a correction cuts the word short too, so "12-34, sorry, five" is never 123-5.

### Letters, numbers and marks
- If nobody says a letter's case, it's lower case where the shape allows that, and otherwise a capital.
  `speak` says the case only if the shape could otherwise give the other one.
- A case goes with the one letter after it, so "uppercase ABC" is Abc, and "B capital, a" is bA. It overrules
  "all caps" and "all lowercase", which are understood only first or last, and outlast a later "start again".
- If a letter and its clue disagree, as in "B as in Paul", both letters are offered.
- "as in the number" and "as in the letter" say which kind a character is. If it's then said again,
  that may be part of the clue, so "four as in the number four" is 4 or 44.
- "for" and "like" bring in a clue only if it starts with that letter, so "B for papa" is B4P. A clue with
  another meaning gives both readings, so "F for five" is F or F45. It may be a number, a mark, a filler, the
  name of a letter or a word in capitals, but not a lone letter or a word with a digit, so "B for B" is B4B. An
  alphabet's word takes no such clue, so "tango for two" is T42.
- A one-word filler that starts with the letter may be its clue, and so may such a correction after "as in".
  The word after the filler may then be the clue too. So "U as in, um, uniform" is U or UU, and "S as in,
  sorry, F" is F or SF.
- Numbers go up to the millions, and "hundred" needs a number or "a" before it.
- `[-]` and `-{2,2}` are fixed marks too, and one may be filled in inside a whole word. If part of a mark
  such as `-{2}` or `--` is said, the rest is filled in after it.

### Fillers
- A declared filler that could be part of the code, such as "oh", may be either, and is skipped only
  between phrases. That includes "oh okay", if "okay" is declared too, but being a whole word doesn't count.
  Any other is skipped anywhere but inside a name such as "question mark", or where it overlaps one. Of two
  that partly overlap, the first is taken.

### Corrections
- A correction needs words before it and after it, and is no filler. The "no" of "no, sorry" may be part of
  the code only if it's in capitals, and first or last among the corrections in that row.
- The words that a correction takes back needn't be understood, and the last phrase may be unfinished,
  so "B for, sorry, D" is BD or D.
- "double", "capital" and the like may outlast a phrase that's corrected at once, so "double seven,
  sorry, eight" is 78, 8 or 88.
- Words are counted in the way that lets a correction take back most, and that count goes for every reading.
  So "one two three, sorry, forty five" may be 145, and the count runs on past a "star" or a "no" that may be a
  whole word. A filler counts for nothing, and nor does a mark that's left out. A mark inside a written word,
  such as "jo.ann", ends a count as a spoken one does.
  - In counting phrases, a word that isn't understood is one, and what an earlier correction took back is none.
  - In counting characters that are said one at a time, "B as in boy" and "capital B" are one each, and "E-N"
    and "e n@x.com" are two. A word that may be a letter is one, so with whole words "smith, sorry, mike" is m,
    mike, smitm or smitmike. Anything else ends the count, as "45", "double four" and "smith" do. They may
    replace the end of a phrase such as "triple seven" too.
- A stretch is said again with its fixed marks only once in either of two cases:
  - With those marks left aside, what follows starts the same way or ends the same way after as many words.
    That stretch may then be taken back. A mark at an end of just one saying counts as the same start or end.
    If that's the start of the first saying, the second needs as many characters before its own next mark, so
    "K H dash six seven, sorry, 57" may be KH-57.
  - Two sayings of two or more characters differ in how many fixed marks are inside them, and otherwise in one
    character at most, however the words are grouped. Every amount is then tried, unless the words are also a
    retake with the marks said both times. If the second is all that follows and is just as long, it's enough
    that a third of the characters agree. If it starts the same way and is longer or shorter, it has to end
    where a phrase does.
- What's left of a number may join what follows even if more than the number's end is taken back, so "twenty
  three four, sorry, five six" may be 256. It's joined across two slips at most, not counting those of one
  word. A slip is all that one correction takes back, which may include an earlier slip and its correction.

### Whole words
- A word that also names a letter, such as "mike", may be either. But a word of a non-NATO alphabet, such as
  "john", is only a word unless the speaker somewhere says an alphabet's word beside another letter. In
  README.md's limit on three NATO words together, any spelling such as "alfa" counts.
- Most instructions, the names of digits, most names of marks and the "sign" of "at sign" are never whole
  words. But these may be:
  - "no", "wait" and "rather", unless they're beside another correction or part of a longer one such as "or
    rather".
  - An everyday word for a case or a repeat, such as "big".
  - Any other such word, if the next one means nothing to the package. So "capital group" may be capitalgroup,
    but "capital one" and "capital FM" have no such reading.

### In a conversation
- A choice's words say a letter's case if `speak` would, or if the other case is a choice too.
- Other names for a kind or a case, such as "digit" or "uppercase", are answers too.
- A declared filler such as "nothing", "not" or "is" has its meaning in a reply that needs it.
- An answer may begin with "no" or "sorry" only if it has a "not", as "no, two, not four" does. "no, two"
  isn't understood, since it may be "no two". Nor is a repeat that begins that way.
- Only a reply's first or last "not" can be the one between two characters. "nine, not eight" is an answer if
  both are choices, and otherwise a correction.
  - An answer rules out only what every reading of the words after "not" rules out. They never rule out the
    whole answer if they can mean another choice, so "zero, not oh" picks 0.
  - A correction has to change the character, so "oh, not zero" turns K0 into KO alone, though "the second
    character is oh" gives both.
- In an answer or after a place, an alphabet's word is a letter even with whole words. In a correction
  with "not" it's read as in a transcript, so "john, not tom" doesn't change a letter of an address.
- A place needn't begin with "the". It stands through any correction but "start again", before the new
  character or after it. While a place stands anywhere in a reply, that's neither an answer nor a correction
  with "not". So "well, the last digit is actually zero" and "the last digit is actually nine, not five" fail.
- A correction changes one character, and fills nothing in. If it makes the same code from several, the other
  characters keep the words that they had in the first of those.
- A filled-in mark gains no words from an answer or a repeat that says it.
- A reply that's both a correction and a repeat is refused while too many codes are open, since taking
  just the repeat would lose the correction's codes.
- A reply whose words are all understood, but that is too short, doesn't fit the shape or answers no
  question, fails as leaving no code. So does an empty one.
