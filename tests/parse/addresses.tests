// Email addresses, and other shapes that take whole words.

import spelled { Shape }
import ../helpers { addresses, outcome }

test addresses {
  "John dot Smith at Gmail dot com."            => "john.smith@gmail.com"
  "j underscore o'brien ninety nine at x.co.uk" => "j_o'brien909@x.co.uk j_o'brien99@x.co.uk"
  "ann plus shop at B as in boy T dot com"      => "ann+shop@bt.com"
  "capital anna at my hyphen host dot org"      => "Anna@my-host.org capitalanna@my-host.org"
  "anna@example.com"                            => "anna@example.com"
  "star at new york dot gov"                    => "star@newyork.gov"
  "anna at example"                             => "(too short)"
  "anna at at example dot com"                  => "(doesn't fit: at)"
  "zoë at example dot com"                      => "(not understood: zoë)"
  "double anna at example dot com"              => "doubleanna@example.com"
}

test "an address has no dot at an edge or beside another" {
  expect addresses("anna at gmail dot com, sorry, dot org") == "anna@gmail.org"
  expect addresses("anna dot smyth, sorry, dot smith at x dot com") == "anna.smith@x.com"
  expect addresses("anna dot dot lee at x dot com") == "(doesn't fit: dot)"
  expect Shape.email().fits(each("a@b.co", "a.b.c@d.e.fg"))
  expect not Shape.email()
    .fits(each(".a@b.co", "a.@b.co", "a..b@c.co", "a@.b.co", "a@b..co", "a@b.co."))
}

test "a word that's also a letter may be either" {
  expect addresses("mike smith at x dot com") == "mikesmith@x.com msmith@x.com"
  expect addresses("jay at x dot com") == "j@x.com jay@x.com"
  expect addresses("j king at x dot com") == "jk@x.com jking@x.com"
}

test "a name may follow initials" {
  expect addresses("j r king at gmail dot com") == "jrk@gmail.com jrking@gmail.com"
  expect addresses("david m king at gmail dot com")
    == "davidmk@gmail.com davidmking@gmail.com dmk@gmail.com dmking@gmail.com"
}

test "a letter that may be a name still mends the last character" {
  expect addresses("a double n, sorry, edward s t at x dot com").words().has("anest@x.com")
}

test "three NATO words together, or five letters in a row, are a spelling" {
  expect addresses("juliet oscar hotel november at x dot com") == "john@x.com"
  expect addresses("mike alpha romeo k at gmail dot com") == "mark@gmail.com"
  expect addresses("adam boy charles david edward at gmail dot com") == "abcde@gmail.com"
}

test "a name may be a letter once the speaker spells with an alphabet" {
  expect addresses("john dot king at x dot com") == "john.king@x.com"
  expect addresses("john dot lima echo echo at x dot com") == "j.lee@x.com john.lee@x.com"
  expect addresses("john dot lincoln e e at x dot com")
    == "j.lee@x.com j.lincolnee@x.com john.lee@x.com john.lincolnee@x.com"
}

test "a word for a case or a repeat may be a whole word before an ordinary one" {
  expect addresses("john at capital group dot com") == "john@Group.com john@capitalgroup.com"
  expect addresses("john at double click dot com") == "john@doubleclick.com"
  expect addresses("b i double l at gmail dot com") == "bill@gmail.com"
}

test "such a word doesn't shorten the reach of a correction" {
  expect addresses("one capital group, sorry, 12 at x dot com").words().has("12@x.com")
}

test "rather may be a whole word" {
  expect addresses("dan dot rather at cbs dot com") == "dan.rather@cbs.com dan@cbs.com"
}

test "any shape can take whole words" {
  expect outcome("summer twenty seven", Shape.new(`[A-Z]+\d\d`, whole_words: true)) == "SUMMER27"
  expect outcome("summer twenty seven", Shape.new(`[A-Z]+\d\d`)) == "(not understood: summer)"
}
