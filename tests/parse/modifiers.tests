// Words such as "double", "capital" and "the letter".

import spelled { Shape }
import ../helpers { codes, sources }

test "characters can be repeated" {
  expect codes("double seven triple bravo treble dash", `.+`) == "77bbb---"
  expect codes("quadruple one", `\d+`) == "1111"
  expect codes("double-oh-seven", `\d+`) == "007"
  expect codes("double twenty", `\d+`) == "2020"
  expect codes("three sevens two B's", `[A-Z0-9]+`) == "777BB"
  expect codes("sevens", `\d+`) == "(not understood: sevens)"
  expect codes("one sevens", `\d+`) == "(not understood: sevens)"
  expect codes("one double", `\d+`) == "(not understood: double)"
  expect codes("double double one", `\d+`) == "(not understood: double)"
}

test "a repeated oh is the same character each time" {
  expect codes("double oh", `[A-Z0-9]+`) == "00 OO"
  expect codes("three ohs", `[A-Z0-9]+`) == "000 OOO"
}

test "the shape decides whether double u is a W" {
  expect codes("double u", `[A-Z]`) == "W"
  expect codes("double you", `[A-Z]{2}`) == "UU"
  expect codes("triple double-u", `[a-z]{3}`) == "www"
}

test "a case applies to the next letter" {
  expect codes("capital a b upper case c small d", `[A-Za-z]+`) == "AbCd"
  expect codes("capital double a double capital b c", `[A-Za-z]+`) == "AABBc"
  expect codes("capital oh", `\w`) == "O"
}

test "a case that was said is never overruled" {
  expect codes("capital b", `[a-z]`) == "(doesn't fit: capital)"
  expect codes("lowercase b", `[A-Z]`) == "(doesn't fit: lowercase)"
  expect codes("capital seven", `.`) == "(not understood: capital)"
}

test "a case can be given for the whole code, first or last" {
  expect codes("all caps, a one lowercase b c", `\w+`) == "A1bC"
  expect codes("a b, all upper case", `\w+`) == "AB"
  expect codes("a b, all lowercase", `[A-Z]+`) == "(doesn't fit: a)"
  expect codes("a all caps b", `\w+`) == "(not understood: all)"
  expect codes("all caps a all lowercase", `\w+`) == "(not understood: all)"

  :one(only) = spelled.parse("a all caps", Shape.new(`\w`)) else panic("one fits")
  expect only.roles == [:spelling, :letter_case, :letter_case]
}

test "the speaker can say whether oh is a letter" {
  expect codes("the letter oh, the number oh, capital letter o", `\w+`) == "o0O"
  expect codes("number twenty three", `\d\d`) == "23"
}

test "a modifier is among a character's words" {
  expect sources("double capital bravo one", `.+`)
    == ["double capital bravo", "double capital bravo", "one"]
}
