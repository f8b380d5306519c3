# spelled

People spell out booking codes, serial numbers and email addresses on the phone, and a speech transcriber
writes down ordinary words, such as "B as in boy, double seven, oh, dash, twenty three". This Stet package
turns those words back into the code.

You tell it the shape that you expect, such as a letter, three digits, a dash and two more digits. That
settles whether "oh" is a letter and whether "twenty three" is 23 or 203. If the words still fit several
codes, you get them all, and the package can ask the speaker which one they meant.

To add it to your project, run `stet add PATH/TO/THIS/FOLDER voice/spelled`.

The next three sections are all that you need to start. After them come the [calls](#calls),
[what it understands](#what-it-understands), its [known limits](#known-limits) and
[the proofs and tests in detail](#the-proofs-and-tests-in-detail).

## Parse a code
Make a shape from a pattern, and pass it to `parse` with the transcript. No word is skipped unless you
declare it as a filler, as this program does for "it's" and for hesitations such as "um".

```stet
import voice/spelled { Fillers, Options, Shape }

fn main() {
  shape = Shape.new(`[A-Z]\d{3}-\d{2}`)
  options = Options { fillers: Fillers.new(spelled.hesitations + ["it's"]) }
  said = "It's B as in boy, um, double seven, oh, dash, twenty three"

  match spelled.parse(said, shape, options) {
    :one(code) => {
      Console.print(code.text)
      Console.print(code.words_behind(1))
      Console.print(spelled.speak(code.text, shape))
    }
    :several(_, differences) | :too_many(differences) => {
      for each in differences { Console.print("position {each.position}: {each.choices}") }
    }
  }
}
```

It prints the code, the words behind its second character, and words for reading it back:

```text
B770-23
double seven
B as in bravo, seven, seven, zero, dash, two, three
```

If several codes fit, `parse` returns them with the positions where they differ. If none fits, it fails, and
either names the word that it couldn't get past or says that the code was too short.

## Hold a call
A conversation starts with all the codes that the words can mean, which are its *open* codes. It gives you a
question to ask about them. The speaker may answer it, say the code again or correct a character, and you
pass on whatever they say.

```stet
import voice/spelled { Conversation, Shape }

fn main() {
  // This may be K0203, K023, KO203 or KO23.
  var talk = Conversation.new("K, oh, twenty three", Shape.new(`[A-Z0-9]{4,5}`))

  for reply in ["the letter", "three", "no, the first letter is A as in apple"] {
    if talk.question() is some(question) { Console.print("Agent:  {question.sentence}") }
    Console.print("Caller: {reply}")
    talk = talk.reply(reply) catch e {
      Console.print("{e}")  // The conversation is as it was, so you can ask again.
      continue
    }
  }

  if talk.open_codes() is :one(code) {
    Console.print("The code is {code.text}.")
    Console.print("The A is from \"{code.words_behind(0)}\", in turn {code.turn_behind(0)}.")
  }
}
```

It prints:

```text
Agent:  After K as in kilo, is it zero, or O as in oscar?
Caller: the letter
Agent:  After K as in kilo, O as in oscar, two, is it zero, or three?
Caller: three
Caller: no, the first letter is A as in apple
The code is AO23.
The A is from "A as in apple", in turn 3.
```

After "three", only KO23 is open, so there's no third question. A real agent would read the code back at that
point. demo/main.stet is a longer example, which does that and handles each kind of failure.

## What is proved and what is only tested
The package first works out what the words could stand for, and then fits that to your shape. The first step
is only tested, and the second is proved.

**These things are proved,** for every call that returns:
- Every code that you're offered has your shape.
- You get every code of that shape that the package's reading of the words allows, each once, or are told that
  there are too many. The positions where those codes differ are exact.
- `parse` adds nothing to that reading but a mark that's fixed in your shape, such as the dash above. It
  never adds a letter or a digit.
- A reply that's read as an answer, or only as a repeat, keeps just the open codes that agree with that
  reading.

**One thing is checked on every call.** No word is quietly dropped, since a code is only returned with an
account of what each word did. If that check ever failed, the call would panic.

**These things are only tested:**
- Each word is read as what it means, and a "sorry" takes back the right amount.
- A pattern is read into the right shape.
- A reply is taken for the right kind, and a correction changes the character that it names.
- The package understands its own words. Provided that it does, it's proved that what `speak` says parses back
  to that code alone, and that true answers to its questions end with the code that was meant.

So even when just one code is offered, the speaker may have meant another. Read an important code back to them.
Nothing is proved about time or memory, so limit the length of a transcript that you don't trust.
[Known limits](#known-limits) has more on both.

## Calls
| Call | What it does |
|-|-|
| `Shape.new(pattern, whole_words: false)` | Makes a shape. With `whole_words`, a speaker may say "summer" and not spell it. |
| `Shape.email()` | The shape of an ordinary email address, with whole words. Nothing is filled in under it. It accepts a few that aren't valid, such as b@x-.com. |
| `shape.fits(code)` | Says whether a code has the shape. |
| `Fillers.new(list)` | Declares words or phrases that may be skipped. There are none by default. It refuses those that `speak` needs, such as "seven". |
| `parse(transcript, shape, options)` | Returns `:one(candidate)`, `:several(candidates, differences)`, or `:too_many(differences)` if more fit than `options.max_candidates`, which is 1,000 by default. If nothing fits, it fails with `:not_understood(word)`, `:does_not_fit(word)` or `:too_short`. |
| `speak(code, shape)` | Returns words for reading a code aloud, which `parse` reads as that code alone. It fails if the code doesn't fit. |
| `Conversation.new(transcript, shape, options)` | Opens all the codes that the transcript can mean, even if they're too many to list. It fails as `parse` does. |
| `talk.open_codes()` | Reports the open codes as `parse` does. |
| `talk.question()` | Returns a question about the first position where they differ, or none if one code is open. |
| `talk.reply(transcript)` | Returns a new conversation, and leaves the old one usable. It fails with `:not_understood(word)`, `:leaves_no_code` or `:too_many_to_correct`. |

A **pattern** is a regular expression without groups or anchors, and matches the whole code. It has
literal characters, `.`, `\d`, `\w`, sets such as `[A-HJ-Z]` and `[^IO]`, the counts `?`, `*`, `+`,
`{2}`, `{2,}` and `{2,5}`, and `|` between whole alternatives. Codes are printable ASCII.

A **fixed mark** is a part of a pattern that allows just one character, neither a letter nor a digit, an
exact number of times. The dash in `\d{2}-\d{2}` is one, and so is a space or `\(`, but `-?`, `-+` and
`[-/]` aren't. A speaker may say each one or leave it out, and it's then filled in.

A **candidate** has its `text`, all the transcript's `words` with their byte offsets, the indexes of
the words behind each of its `characters`, and each word's role in `roles`: `:spelling`, `:filler`,
`:letter_case`, `:correction` or `:taken_back`. Candidates come in ASCII order, not by likelihood.
A mark that was filled in is a character like any other, but has no words, so `words_behind` is empty.

In a conversation, a candidate has the words of every turn, and each word has its `turn`. The first
saying is turn 0, and a reply that fails is no turn. `turn_behind(position)` gives the turn of a
character's words, or 0 for a mark that was filled in. There are two more roles: `:choosing` for a
reply's words that say which codes to keep or which character to change, and `:replaced` for words whose
characters were all corrected later.

A **question** has a `position`, its `choices`, and a `sentence` to read out, which spells up to three
characters before that position. Each choice has its `character`, which is none if the code ends
there, and `words` that pick just that choice.

A **difference** has a `position`, counted from 0 at the start of the code, the `choices` there, and
`can_be_absent` if some candidate ends before it.

## What it understands
The words are English. src/vocabulary.stet lists them all.

| Said | Read as |
|-|-|
| bravo / baker / bee / B as in boy / B for Bob | B |
| T for tree | T or T43 |
| oh | O or 0 |
| the letter oh / oh as in the letter | O |
| twenty three | 23 or 203 |
| a hundred and five | 105 |
| double seven / two sevens | 77 |
| double u | W or UU |
| dash / hyphen | -, and every other ASCII mark has names too |
| capital a, b | Ab, if the shape allows both cases |
| a b, all caps | AB |
| AB-123 | AB-123 or AB123 |
| one two three, sorry, seven | 127 |
| one two three, sorry, four five | 1245 or 145 |
| 12345, sorry, four six | 123446, 12346 or 46 |
| one two, start again, five | 5 |
| john dot smith at example dot com | john.smith@example.com, with whole words |
| j r king | jrk or jrking, with whole words |
| capital group | Group or capitalgroup, with whole words |

### Marks that go unsaid
| Said | Pattern | Read as |
|-|-|-|
| S W one A one A A | `[A-Z]{1,2}\d[A-Z0-9]? \d[A-Z]{2}` | SW1A 1AA |
| 12345678 | `\d{4}-\d{4}` | 1234-5678 |
| one two three | `\d{1,2}/\d{1,2}` | 1/23 or 12/3 |
| one, slash, two three | `\d{1,2}/\d{1,2}` | 1/23 |
| one two, dot, three four | `\d{2}-\d{2}` | Nothing, since "dot" doesn't fit |
| 1234-5678 | `\d{4} \d{4}` | 1234 5678, since a written hyphen or colon may be the transcriber's |
| 12-3 | `\d{1,2}-\d{2}` | Nothing, since a mark is never moved within a written word |

That goes for a repeat in a conversation too. The one exception is for words that are just what `speak`
says for some code of the shape. They have to read back as that code alone, so nothing is filled in.

### How far a correction reaches
A correction such as "sorry" doesn't say how much it takes back. Each of these amounts is offered if
it fits, even when another fits too:
1. The last word or phrase. A *phrase* is what's said for some characters at once, such as "seven",
   "B as in boy", "double seven" or "smith". If the next phrase is shorter, it may replace just the last
   characters, so "12345, sorry, 46" may be 12346. That doesn't cut into a whole word such as "smith".
2. A longer stretch, if what follows starts the same way, or ends the same way after as many words.
   Its fixed marks may be said both times, or just one of them.
3. As many phrases as follow the correction, or fewer, without passing a mark such as "dot". They're
   counted up to the next mark, the next correction or the end. So "one two three, sorry, four five"
   is 1245 or 145.
4. As many of the last word's characters as are then said one at a time, or fewer. They're counted up
   to the same places. So with whole words, "peterson, sorry, e n" is en, petersen or petersoen.

Other amounts are tried when neither the first kind nor the second fits, even if the third or the fourth does.
So "one two three, sorry, 45" is 1245 under `\d{3,4}` and 145 under `\d{3}`. A stretch that's said again with
its fixed marks just one of the times doesn't rule them out. And they're always tried if nearly the same
characters are said again in that way.

Those other amounts, and the second kind, take back about as many characters as follow the correction at most.
A correction reaches past one earlier correction at most, and never past "start again".

If a correction takes back the end of a number, what's left may join what follows, as if the slip had never been
said. So "one hundred and fifteen, sorry, five" is 105, or 115 if just the last digit is replaced.

### Replies
You don't say which kind a reply is. Declared fillers apply to all of them.

| Kind | Said | What it does |
|-|-|-|
| An answer | zero / B as in boy / oh / the letter / the number / capital / lowercase / nothing | Keeps the codes that agree at the question's position. If it can mean several choices, as "oh" or a letter with no case can, they all stay. |
| | two, not four | The same, and rules out the other choice. |
| A correction by place | the second character is M / no, the 2nd letter is M / the last digit is actually nine | Changes that character in every open code. "letter" counts only letters, and "digit" or "number" only digits. The places go up to "twentieth". |
| | nine, not eight | Replaces one 8, and offers each if there are several. An old letter matches either case, unless its case is said. |
| A repeat | papa zero four | Is read as any transcript is, and keeps the open codes that it can mean too. |

A correction such as "actually" after a place's "is" leaves the place standing, and "start again" takes it
back. Any other reply that picks one of the question's choices is only an answer. If one is both a
correction and a repeat, the codes of both are open. After a correction, the open codes are all the results
that fit the shape. It's refused while too many codes are open to list. A corrected character has the words
that said the new one, and the others keep theirs.

## Known limits

### When one code can still be wrong
`:one` means that the package's rules allow no other code. The speaker may still have meant one, so
read an important code back with `speak`. These are the known cases:

| Said | The only code | Why |
|-|-|-|
| B as in big boy | BB | A clue is one word or name. |
| B for big, A | B4A | An instruction is no clue after "for", unless it's a declared filler. |
| aB3x | ab3x | The case that a transcriber wrote is ignored. |
| Summer23! | summer23 | A mark at the end of a word is the transcriber's. |
| UH-HUH | UHHUH | A hyphenated word in capitals is characters, unless it's a declared filler. |
| double, oh, seven | 007 | Even if "oh" is declared, it isn't skipped inside a phrase. |
| one two three, sorry, 45 | 1245 | One phrase follows, so it takes back just one. |
| one two three, sorry, four | 124 | The same, even if the speaker meant to take back more. |
| one two three four | 1234 | Even if the shape allows 12-34 too, since it's what `speak` says for 1234. |
| D as in a dog | DD, if the code can't start with A | The "a" is taken for the clue, and "dog" for another letter. |
| K, three 0s | K30S | A plural that's written with a digit is read as its characters. |
| twenty B, sorry, three | 203 | A number is joined across a slip that's no part of it only if nothing likelier fits. |

These cases need a shape with fixed marks:

| Said | Pattern | The only code | Why |
|-|-|-|-|
| twelve hundred | `\d+\.\d{2}` | 12.00 | A mark is filled in among the digits that were said. |
| -1250 | `\d+\.\d{2}` | 12.50 | A written minus sign may be dropped, as a hyphen is. |
| four five five one, sorry, 556 dash 1234 | `\d{3}-\d{4}\|\d{3}-\d{3}-\d{4}` | 455-556-1234 | A likelier amount fits with a mark filled in, so 556-1234 isn't tried. |
| one two dot three, sorry, three four | `\d{2}-\d{2}` | 12-34 | A correction may take back a wrong mark that the speaker never put right. |
| one two three, sorry, four dot five six | `\d+\.\d{2}` | 124.56 | Nothing is said again, so the mark ends the count. |

These need a shape with whole words:

| Said | The only code | Why |
|-|-|-|
| dr no, sorry, smith | smith | Corrections in a row are one correction. |
| j r jay | jrj | Among three or four letters, only an alphabet's word may be a name. |
| j r r t king | jrrtk | Five letters in a row, or three NATO words together, are a spelling. |
| capital group.com | Group.com | "capital" and "double" are words only before one that has no meaning of its own. |
| jay for justice | j | An ordinary word after "for" is the clue, if it starts with that letter. |
| city x-ray | cityx | A hyphenated name of a letter, such as "new-york" too, is only that letter. |
| 7-eleven | 711 | The hyphen beside a number's name is always dropped. |
| sam as in samuel | s | A name with a clue is a letter. |
| ah young | young | A declared hesitation is never a whole word, unless it's in capitals. |
| m a double, you know, t | mawknowt, if the shape allows just that length | A declared "you know" isn't skipped after "double", since "double you" is a name. |
| b at x dash dot com | b@x-.com | The email shape accepts a hyphen at the end of a domain's part. |

These come up in a conversation:

| Said | The only code | Why |
|-|-|-|
| a b, all caps, and then: the second letter is C | Ac, if the shape allows both cases | The "all caps" of an earlier turn doesn't go for a corrected letter. |
| oh oh seven, and then the same again | 7, if "oh" is a declared filler | A repeat that can be read as an answer is only an answer. |
| 1250, and then: one two five zero | 1250, even if 12.50 was open | Nothing is filled in to what `speak` says, in a repeat either. |
| one hundred thousand five, and then: zero | 1000005 | The question's "zero, zero, zero" comes twice in 100005, so the speaker may answer about the wrong place. |

### Time and memory
A typical code takes about 0.1 ms, and 10,000 plain words about 10 ms. Thousands of words that are
all ambiguous can take over ten seconds, or a gigabyte of memory, so limit the length of a transcript
you don't trust. A fixed mark that could go anywhere in 10,000 characters takes about half a second.
One with a count is filled in at its full length, however little was said.

A typical reply takes under 0.1 ms, and one about a code of 10,000 characters takes 4 to 30 ms. A repeat
is slower while too many codes are open and their lengths vary: with a hundred corrections in both
sayings, it takes a second or two. In the worst case, such as dozens of "oh"s when that's a declared filler,
each such repeat multiplies the time and the memory. So limit the number of replies too.

## The proofs and tests in detail
`parse` has three steps. It splits a transcript into words. It reads those as *phrases*, such as "twenty three"
for 23, or a correction and what it takes back. Then it fits the phrases to the shape. The proofs are about the
first step and the last. They cover calls that return, so they don't rule out a panic.

Reading the phrases is only tested. So below, the words "can mean" a code if the phrases that were found
spell it, once any fixed marks are filled in (src/meaning.stet). Two kinds of reading are left out on
purpose:
- Nothing is filled in if the words are just what `speak` says for some code of the shape.
- Some amounts that a correction could take back are tried only if the likelier ones don't fit (see
  [How far a correction reaches](#how-far-a-correction-reaches)).

### Proved of `parse` and `speak`
- Every candidate has the shape. `fits` is true exactly when a code has it, and `speak` refuses just
  the codes that don't.
- The candidates are all the codes of that shape that the words can mean, each once and in ASCII
  order. `parse` fails only if there's none, gives `:several` only for two or more, and gives
  `:too_many` only if there are more than `max_candidates`.
- With `:several` and with `:too_many`, the differences are exactly the positions where those codes
  differ, each with exactly the characters that they have there.
- `parse` fills in only the shape's fixed marks, never a letter or a digit, and nothing under the email
  shape.
- Once the words are read as phrases, `parse` keeps all their characters in order, and drops or swaps no
  mark. That a mark which was said gets that far is only tested. A correction may take it back, and a hyphen
  or a colon in a written word may be left out.
- `parse` fills in no mark at a gap of a written word where its phrase bars that mark. Finding those gaps,
  and so that a written mark is never moved, is only tested.
- The words of a candidate from `parse` are pieces of the transcript, in order. Nothing is left out of them
  but white space, commas, semicolons, quotes, parentheses, `—`, `…` and `.?!:-`. Of those, an ASCII mark
  with a space on each side is kept, unless it's a comma or a semicolon.
- Under any shape and options, what `speak` says parses back to that code alone, provided that its
  words are read as the phrases that it meant, one for each character (proved.stet).

### Proved of a conversation
- A conversation starts with just the codes that the words can mean. After any replies, some code is open,
  and every open code has the shape. `open_codes` lists them all, each once, or says that they're too
  many only if they are, and its differences are exact.
- There's a question exactly when the open codes differ. It's about the first position where they do, and
  its choices are just what they have there.
- A reply that's read as an answer keeps exactly the open codes that have a choice that it picks. One that's
  read as neither an answer nor a correction keeps exactly those that it can mean as a transcript. Either
  fails only if that leaves none. Which kind a reply is, and which choices it picks, is only tested.
- Whichever open code the speaker means, answering each question with its words for the true choice ends
  with that code alone, and each question is about a later position than the last. That's provided that
  those words are read as picking just that choice (proved.stet).

### Checked on every call
It's proved that no candidate is returned without this check. A failed check would be a bug, and panics. The
check itself, src/accounts.stet, is tested on right and wrong answers.
- Every character has words behind it or is one of the shape's fixed marks, and the characters follow the
  order of their words.
- Every other word is part of a whole declared filler, a whole correction, or one whole remark such as
  "all caps" that comes first or last, or else was taken back by the correction that follows it.
- In a conversation, a candidate has every word of every turn, and each character has words from one turn
  behind it or is a fixed mark. Fillers, corrections and remarks are whole ones, and what's taken back
  leads up to a correction. That the `:choosing` and `:replaced` words did what those roles say is only tested.

### Only tested
- **What the words mean** is tested by examples, a simulated speaker, and a slow model of 15 words and phrases.
  The model is exact if there's no "sorry".
- **How much a correction takes back** is tested in the same ways. The model requires the readings that take
  back the last thing said or the counted phrases, and sets an outer limit on the rest. The count is also
  checked exactly, for every mix of up to nine characters, marks and corrections. Words are mended by up to four
  characters in several styles, and numbers are tried with a slip after each of their words. Each stretch of a
  few codes is said again with its fixed marks both times and just once, and the codes are compared.
- **The words behind a character** are compared with that model, and are parsed again by themselves to see that
  they spell it. The model also checks that a mark has no words just when it was filled in.
- **The words of `speak`** are read as the phrases that it meant. That's tested for every pair of characters in
  every case, and for generated codes and fillers. The whole round trip is also tested, under generated shapes.
- **Replies** are tested by examples and jumbles of words. Those cover how a reply is read, which words end up
  behind each character, when a correction by place is refused, and that it changes just the character that was
  named and fills nothing in. A slow model of whole conversations checks the open codes and the reasons for
  failing.
- **A question's words for a choice** pick just that choice. That's tested for every character, with and without
  fillers that come near those words. The question's sentence is tested by examples.
- **The rest** is how a pattern is read into a shape, where one word ends and the next begins, whether a mark
  beside a word is the transcriber's, and which reason and word a failure gives.
