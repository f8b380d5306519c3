# Reviews

## 2027-01-09, at 17df642
I read the code, and called the package from a throwaway program. Two bugs turned up, and each gives one
wrong code with no warning.

What I tried:
- Postcodes, phone numbers, dates, prices and IP addresses, with marks said, unsaid, written and wrong.
- 100,000 known codes, each said and then repeated in mixed styles, with marks left out at random. The true
  code was never lost, and unless too many were open to list, just the unsaid marks had no words.
- 23,000 known codes with a slip and a "sorry", with the marks said on both sides, on one or on neither.
  The true code was always offered for both and for neither. For one side, see bug 2.
- Four million jumbles of words, replies, fillers and shapes. None panicked.
- Codes of 10,000 digits with marks that could go anywhere, 20 turns of repeats, and a pattern with 5,000
  alternatives. No turn took much over half a second.

### Bugs
No fillers are declared.

**1. A correction by place with "actually" or "sorry" before the character settles another position.**
Under `[A-Z0-9]{4}`, "K, oh, four five" opens K045 and KO45. The reply is "the last digit is actually zero".
- Right: K040 and KO40, as for "the last digit is zero", or else a failure. NOTES.md says that a "sorry"
  after a place takes back the character and not the place, and "actually" is a correction as "sorry" is.
- Got: `:one`, K045. The last digit is still 5, and the 0 or O, which the speaker said nothing about, is
  settled. "the last digit is" has the role `:taken_back`.

Likewise under `[A-Z]{2}\d{2}`, "K, B as in Paul, four five" and then "the first letter is, sorry, P" gives
KP45 alone, and not PB45 and PP45. If the new character is none of the question's choices, as in "the last
digit is actually nine", the reply fails as leaving no code.

**2. Saying a code again after "sorry" goes wrong if a fixed mark is said the first time and not the second.**

| Said | Pattern | Right | Got |
|-|-|-|-|
| M one space one A E, sorry, M one two A E | `[A-Z]{1,2}\d[A-Z0-9]? \d[A-Z]{2}` | M1 2AE | MM1 2AE alone |
| K H dash six seven zero, sorry, K H five seven zero | `[A-Z]{2,3}-\d{3,5}` | KH-570 | KKH-570 alone |
| four dot six two, sorry, four six three | `\d+\.\d{2}` | 4.63 | 44.63 alone |
| one two dash three four, sorry, one two three five | `\d{2}-\d{2}` | 12-35 | "five" doesn't fit |

The right code has to be among those offered. README.md says that a correction takes back a longer stretch
if what follows starts the same way, and that each fixed mark may be said or left out. A filled-in mark is a
character like any other, so the new saying is as long as the old one. With the mark said both times, each
row gives the right code. It happens in a repeat too: with M1 1AE open, "M one space one A E, sorry, M one
one A E" fails as leaving no code.

The other way round can go wrong as well, though README.md's "after as many words" may be read as allowing
it. Under `\d+\.\d{2}`, "seven zero four, sorry, five dot zero four" gives 705.04 alone. With "dot" said both
times or neither, 5.04 is offered.

### For the owner to decide
README.md or NOTES.md allows each of these, but each could hurt a user.

1. **A written hyphen or colon can be dropped, and a mark filled in somewhere else** (the second open question).
   "12-3" under `\d{1,2}-\d{2}` is 1-23 alone, though "twelve dash three" fails as too short. "12:3" under
   `\d{1,2}:\d{2}` is 1:23. A minus sign goes the same way: "-1250" and "-12.50" under `\d+\.\d{2}` are each
   12.50 alone. This sits badly with "a mark that was said is never dropped or swapped".
2. **The words that `speak` uses are also the commonest way to say digits** (the first open question). Under
   `\d+|\d+\.\d{2}`, "one two five zero" is 1250 alone, with no 12.50. As a repeat, those words turn the open
   codes 12.50 and 1250 into 1250, and fail as leaving no code if just 12.50 is open.
3. **Filling can turn a right code into one wrong code, even if every mark was said.** Under
   `\d{3}-\d{4}|\d{3}-\d{3}-\d{4}`, "four five five one, sorry, 556 dash 1234" was 556-1234, and is now
   455-556-1234 alone. NOTES.md has the rule, but README.md's cases in which one code can be wrong don't.
4. **A repeat that can also be read as an answer is only an answer.** With "oh" declared a filler, "oh oh
   seven" under `\d{1,3}` opens 007, 07 and 7. Saying the same words again leaves 7 alone.
5. **A correction can take back a wrong mark that the speaker never put right.** "one two dot three, sorry,
   three four" under `\d{2}-\d{2}` is 12-34, although without the correction "dot" is refused.
