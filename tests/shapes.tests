// Patterns, and the codes that fit them.

import spelled { PatternError, PatternMistake, Shape }

fn fits(pattern: Str, code: Str) -> Bool { Shape.new(pattern).fits(code) }

test fits {
  `[A-Z]{2}\d{5}`, "AB12345"  => true
  `[A-Z]{2}\d{5}`, "AB1234"   => false
  `[A-Z]{2}\d{5}`, "AB123456" => false
  `[A-Z]{2}\d{5}`, "Ab12345"  => false
  `\d{2,3}-?X`, "12X"         => true
  `\d{2,3}-?X`, "123-X"       => true
  `\d{2,3}-?X`, "1234X"       => false
  `\d{2,}`, "1"               => false
  `\d{2,}`, "1234567"         => true
  `\w+\d`, "a_B12"            => true
  `\w+\d`, "1"                => false
  `A*`, ""                    => true
  "", ""                      => true
  "", "A"                     => false
  `BA\d|LH\d\d`, "LH12"       => true
  `BA\d|LH\d\d`, "BA12"       => false
  `[^IO]`, "O"                => false
  `[^IO]`, "~"                => true
  `[^IO]+`, "é"               => false
  `.`, "\n"                   => false
  `[a\]-]+`, "a]-"            => true
  `[\d.]+\.\$`, "1.5.$"       => true
  `\.`, "a"                   => false
  `A{0}B`, "AB"               => false
  `A{72057594037927935}`, "A" => false
}

fn mistake_in(pattern: Str) -> (Int, PatternMistake)? {
  _ = Shape.new(pattern) catch e { return (e.at, e.mistake) }
  none
}

test mistake_in {
  `Aé`                      => (1, :not_printable)
  `A(B)`                    => (1, :unsupported)
  `^A`                      => (0, :unsupported)
  `A\s`                     => (1, :unknown_escape)
  `A\`                      => (1, :unknown_escape)
  `A[B-`                    => (1, :unclosed_set)
  `[]`                      => (0, :empty_set)
  `[^ -~]`                  => (0, :empty_set)
  `[Z-A]`                   => (1, :bad_range)
  `[\d-z]`                  => (1, :bad_range)
  `A{2`                     => (1, :bad_count)
  `A{,2}`                   => (1, :bad_count)
  `A{3,2}`                  => (1, :bad_count)
  `A{99999999999999999999}` => (1, :bad_count)
  `+`                       => (0, :nothing_to_repeat)
  `A+?`                     => (2, :nothing_to_repeat)
}

test "a mistake is described" {
  error = PatternError { at: 3, mistake: :unclosed_set }
  expect "{error}" == "bad pattern at byte 3: this [ has no ]"
}
