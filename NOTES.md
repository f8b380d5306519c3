# Notes

## Open questions
SPEC.md leaves these open. Each has the answer that the package gives today.

- **How much does "sorry" take back?** The last thing said, or more if the speaker seems to say it
  again. Other amounts are tried only when none of those fits the shape.
- **What case is a letter if nobody says?** Lower case where the shape allows it, and otherwise a
  capital. Offering both would give a code of ten letters 1,024 candidates.
- **Who declares the fillers?** The caller. There are none by default.

## Rules that must always hold
1. I'm never offered a code that doesn't have the shape that I asked for.
2. No word is quietly dropped. Each is behind a character, or is a filler that I declared, or is
   part of a correction, or gives the case of the whole code.
3. If the words could mean several codes of that shape, I get them all, each once, and never a guess.
4. I'm told exactly the positions at which those codes differ.
5. What the package says for a code always reads back as that code and no other.
