# Reviews

## 2027-01-09, at 17df642
I read the code, and called the package from a throwaway program. Two bugs turned up, and each gives one
wrong code with no warning.

What I tried:
- Postcodes, phone numbers, dates, prices and IP addresses, with marks said, unsaid, written and wrong.
- 100,000 known codes, each said and then repeated in mixed styles, with marks left out at random. The true
  code was never lost, and unless too many were open to list, just the unsaid marks had no words.
- 23,000 known codes with a slip and a "sorry", with the marks said on both sides, on one or on neither.
  The true code was always offered for both and for neither. For one side, see bug 2.
- Four million jumbles of words, replies, fillers and shapes. None panicked.
- Codes of 10,000 digits with marks that could go anywhere, 20 turns of repeats, and a pattern with 5,000
  alternatives. No turn took much over half a second.

### Bugs
No fillers are declared.

**1. A correction by place with "actually" or "sorry" before the character settles another position.**
Under `[A-Z0-9]{4}`, "K, oh, four five" opens K045 and KO45. The reply is "the last digit is actually zero".
- Right: K040 and KO40, as for "the last digit is zero", or else a failure. NOTES.md says that a "sorry"
  after a place takes back the character and not the place, and "actually" is a correction as "sorry" is.
- Got: `:one`, K045. The last digit is still 5, and the 0 or O, which the speaker said nothing about, is
  settled. "the last digit is" has the role `:taken_back`.

Likewise under `[A-Z]{2}\d{2}`, "K, B as in Paul, four five" and then "the first letter is, sorry, P" gives
KP45 alone, and not PB45 and PP45. If the new character is none of the question's choices, as in "the last
digit is actually nine", the reply fails as leaving no code.

**2. Saying a code again after "sorry" goes wrong if a fixed mark is said the first time and not the second.**

| Said | Pattern | Right | Got |
|-|-|-|-|
| M one space one A E, sorry, M one two A E | `[A-Z]{1,2}\d[A-Z0-9]? \d[A-Z]{2}` | M1 2AE | MM1 2AE alone |
| K H dash six seven zero, sorry, K H five seven zero | `[A-Z]{2,3}-\d{3,5}` | KH-570 | KKH-570 alone |
| four dot six two, sorry, four six three | `\d+\.\d{2}` | 4.63 | 44.63 alone |
| one two dash three four, sorry, one two three five | `\d{2}-\d{2}` | 12-35 | "five" doesn't fit |

The right code has to be among those offered. README.md says that a correction takes back a longer stretch
if what follows starts the same way, and that each fixed mark may be said or left out. A filled-in mark is a
character like any other, so the new saying is as long as the old one. With the mark said both times, each
row gives the right code. It happens in a repeat too: with M1 1AE open, "M one space one A E, sorry, M one
one A E" fails as leaving no code.

The other way round can go wrong as well, though README.md's "after as many words" may be read as allowing
it. Under `\d+\.\d{2}`, "seven zero four, sorry, five dot zero four" gives 705.04 alone. With "dot" said both
times or neither, 5.04 is offered.

### For the owner to decide
README.md or NOTES.md allows each of these, but each could hurt a user.

1. **A written hyphen or colon can be dropped, and a mark filled in somewhere else** (the second open question).
   "12-3" under `\d{1,2}-\d{2}` is 1-23 alone, though "twelve dash three" fails as too short. "12:3" under
   `\d{1,2}:\d{2}` is 1:23. A minus sign goes the same way: "-1250" and "-12.50" under `\d+\.\d{2}` are each
   12.50 alone. This sits badly with "a mark that was said is never dropped or swapped".
2. **The words that `speak` uses are also the commonest way to say digits** (the first open question). Under
   `\d+|\d+\.\d{2}`, "one two five zero" is 1250 alone, with no 12.50. As a repeat, those words turn the open
   codes 12.50 and 1250 into 1250, and fail as leaving no code if just 12.50 is open.
3. **Filling can turn a right code into one wrong code, even if every mark was said.** Under
   `\d{3}-\d{4}|\d{3}-\d{3}-\d{4}`, "four five five one, sorry, 556 dash 1234" was 556-1234, and is now
   455-556-1234 alone. NOTES.md has the rule, but README.md's cases in which one code can be wrong don't.
4. **A repeat that can also be read as an answer is only an answer.** With "oh" declared a filler, "oh oh
   seven" under `\d{1,3}` opens 007, 07 and 7. Saying the same words again leaves 7 alone.
5. **A correction can take back a wrong mark that the speaker never put right.** "one two dot three, sorry,
   three four" under `\d{2}-\d{2}` is 12-34, although without the correction "dot" is refused.

## 2027-01-09, second review, at c4bc908
The code is the same as in the review above, whose two bugs are still open. That one looked mostly at fixed
marks, so I looked at grouped numbers, written words, clues, email addresses, fillers and questions, again
from a throwaway program. Four more bugs turned up, and three of them give one wrong code with no warning.

What I tried:
- About 370 transcripts by hand, with ordinary names and text that resemble the package's own words.
- 301 to 399 and 2001 to 2099 in words, with each ending mended to every other. See bug 1.
- 100,000 known codes with one wrong character, put right by place or with "not", in both cases and with and
  without whole words. 85 lost the true code, each with a "not" while a question was open. Those that I read
  were taken as answers, as NOTES.md says.
- 8,500 random patterns against Python's `re`. `speak` accepted just the codes that it matched, and all 3,000
  of those read back, with and without fillers and whole words.
- README.md's two examples, in a project that added the package. Both print what it says.
- Chatter under the email shape, and thousands of corrections or fillers in a row. Nothing panicked. 1,300
  words of chatter took 0.2 s, and 5,200 took 3 s.

### Bugs
No fillers are declared, except in bug 4.

**1. Mending the last word of a grouped number with a shorter one keeps a digit that was taken back.**

| Said | Pattern | Right | Got |
|-|-|-|-|
| one hundred and fifteen, sorry, five | `\d{3}` | 105 | 115 alone |
| two hundred and forty, sorry, four | `\d{3}` | 204 | 244 alone |
| two thousand and nineteen, sorry, nine | `\d{4}` | 2009 | 2019 alone |
| two thousand five hundred, sorry, fifty | `\d{4}` | 2050 | 2550 alone |

The right code has to be among those offered. README.md says that taking back the last word is offered
whenever it fits, and that leaves "one hundred and five", which is 105. In the first and third rows, the
only code is the very one that the speaker withdrew. All 324 cases in which a teen or a multiple of ten was
mended to a digit gave one wrong code. The other way round, as in "five, sorry, fifteen", is right. As a
repeat, with 105 open, the first row fails as leaving no code.

**2. The last characters of a word aren't taken back if another reading fits.**

| Said | Pattern | Right | Got |
|-|-|-|-|
| 12345, sorry, four six | `\d{5,6}` | 12346 | 123446 alone |
| 12345, sorry, 4 6 | `\d{5,6}` | 12346 | 123446 alone |
| AB123, sorry, four five | `[A-Z]{2}\d{3,4}` | AB145 | AB1245 alone |
| peterson, sorry, e n at gmail dot com | the email shape | petersen@gmail.com | en@gmail.com alone |

The right code has to be among those offered. README.md says that "the last word or phrase, or the last
characters of one" is offered "even when another fits too", and gives "smith" as a phrase. Each row offers the
right code if the first word is spelled out, as in "1 2 3 4 5, sorry, 4 6". So does "12345, sorry, 46". The
answer therefore depends on how the transcriber happened to group the same speech.

**3. With whole words, "x-ray" is only ever the letter X.** Under the email shape, "info at city X-ray dot com"
gives info@cityx.com alone.
- Right: info@cityxray.com and info@cityx-ray.com as well. NOTES.md says that with whole words, a word that
  also names a letter may be either. "x ray" and "xray" each offer info@cityxray.com, and "X-RAY" offers all three.
- Likewise "john at new-york dot gov" is john@n.gov alone, though "new york" there is newyork.

**4. A declared "you know" isn't skipped after "double".** With that filler, "B, double, you know, seven" under
`[A-Z]\d\d` should be B77, as it is with "um". NOTES.md says that such a filler is skipped anywhere but inside
a name, and "B, triple, you know, seven" does give B777 under `[A-Z]\d{3}`. It fails because "double" doesn't fit.
Under the email shape, "m a double, you know, t at gmail dot com" gives mauuknowt@gmail.com and
mawknowt@gmail.com, and not matt@gmail.com.

### For the owner to decide
The documents allow each of these or are silent, but each can end with one wrong code, and README.md's list of
such cases doesn't have it.

1. **A question's three characters can come twice in the code.** Under `\d+`, "one hundred thousand five" opens
   100005 and 1000005, and the question is "After zero, zero, zero, is it zero, or five?" In 100005, the first
   three zeros are followed by a zero. A speaker who truthfully says so is left with 1000005.
2. **A plural that's written with a digit is read as its characters.** Under `[A-Z0-9]{4}`, "K, three 0s" is K30S
   alone, though "K, three zeros" is K000. Under the email shape, "a two Ns a at x dot com" is a2nsa@x.com alone,
   though "two n's" is nn.
3. **A hesitation is never a whole word, unless it's in capitals.** With `hesitations` declared, "ah young at
   gmail dot com" is young@gmail.com alone, and "sales at 35 mm dot com" is sales@35.com alone. NOTES.md says that
   a filler which could be part of the code may be either. But offering both would double the codes for each "um".
4. **A name with a clue is cut down to a letter.** "sam as in samuel at gmail dot com" is s@gmail.com alone.
5. **The hyphen beside a number's name is always dropped.** "info at 7-eleven dot com" is info@711.com alone.
