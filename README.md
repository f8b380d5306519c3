# spelled

A Stet package that turns a code spelled out aloud, such as "B as in boy, double seven, oh, dash,
twenty three", into its characters. You give it the shape that you expect, which settles whether "oh"
is a letter and whether "twenty three" is 23 or 203. If the words still fit several codes, you get
them all, with the positions where they differ.

Add it to your project with `stet add PATH/TO/THIS/FOLDER voice/spelled`, and then:

```stet
import voice/spelled { Fillers, Options, Shape }

fn main() {
  shape = Shape.new(`[A-Z]\d{3}-\d{2}`)
  options = Options { fillers: Fillers.new(spelled.hesitations + ["it's"]) }
  said = "It's B as in boy, um, double seven, oh, dash, twenty three"

  match spelled.parse(said, shape, options) {
    :one(code) => {
      Console.print(code.text)                        // B770-23
      Console.print(code.words_behind(1))             // double seven
      Console.print(spelled.speak(code.text, shape))  // B as in bravo, seven, seven, zero, dash, …
    }
    :several(_, differences) | :too_many(differences) => {
      for each in differences { Console.print("position {each.position}: {each.choices}") }
    }
  }
}
```

demo/main.stet is a longer example, which also handles failures.

## Calls
| Call | What it does |
|-|-|
| `Shape.new(pattern, whole_words: false)` | Makes a shape. With `whole_words`, a speaker may say "summer" and not spell it. |
| `Shape.email()` | The shape of an ordinary email address, with whole words. |
| `shape.fits(code)` | Says whether a code has the shape. |
| `Fillers.new(list)` | Declares words or phrases that may be skipped. There are none by default. It refuses those that `speak` needs, such as "seven". |
| `parse(transcript, shape, options)` | Returns `:one(candidate)`, `:several(candidates, differences)`, or `:too_many(differences)` if more fit than `options.max_candidates`, which is 1,000 by default. If nothing fits, it fails with `:not_understood(word)`, `:does_not_fit(word)` or `:too_short`. |
| `speak(code, shape)` | Returns words for reading a code aloud, which `parse` reads as that code alone. It fails if the code doesn't fit. |

A **pattern** is a regular expression without groups or anchors, and matches the whole code. It has
literal characters, `.`, `\d`, `\w`, sets such as `[A-HJ-Z]` and `[^IO]`, the counts `?`, `*`, `+`,
`{2}`, `{2,}` and `{2,5}`, and `|` between whole alternatives. Codes are printable ASCII.

A **candidate** has its `text`, all the transcript's `words` with their byte offsets, the indexes of
the words behind each of its `characters`, and each word's role in `roles`: `:spelling`, `:filler`,
`:letter_case`, `:correction` or `:taken_back`. Candidates come in ASCII order, not by likelihood.

A **difference** has a `position`, counted from 0 at the start of the code, the `choices` there, and
`can_be_absent` if some candidate ends before it.

## What it understands
The words are English. src/vocabulary.stet lists them all.

| Said | Read as |
|-|-|
| bravo / baker / bee / B as in boy / B for Bob | B |
| oh | O or 0 |
| the letter oh | O |
| twenty three | 23 or 203 |
| a hundred and five | 105 |
| double seven / two sevens | 77 |
| double u | W or UU |
| dash / hyphen | -, and every other ASCII mark has names too |
| capital a, b | Ab, if the shape allows both cases |
| a b, all caps | AB |
| AB-123 | AB-123 or AB123 |
| one two three, sorry, seven | 127 |
| one two, start again, five | 5 |
| john dot smith at example dot com | john.smith@example.com, with whole words |

A typical code takes about 0.1 ms, and 10,000 plain words about 10 ms. Thousands of words that are
all ambiguous can take seconds and much memory, so limit the length of a transcript you don't trust.

## How sure you can be
**Proved:**
- `fits` is true exactly when the code has the shape, and `speak` refuses just the codes that don't.
  Reading a pattern into a shape is only tested.
- With `:several`, the differences are exactly the positions where those candidates differ, each with
  exactly the characters that they have there.

**Checked on every call,** with a proof that no candidate is returned unchecked. A failed check would
be a bug, and panics.
- Every candidate fits the shape.
- Every character has words behind it. Every word is behind a character, or is part of a declared
  filler, a correction or a remark such as "all caps", or was taken back by a correction that follows
  it. Splitting the transcript into words is only tested.

**Only tested:**
- What the words mean, that no fitting code is missed or given twice, and the differences of
  `:too_many`. The tests use examples, a slow model and a simulated speaker.
- That `speak`'s words parse back to that code alone: for every pair of characters, and for generated
  codes under several shapes.
