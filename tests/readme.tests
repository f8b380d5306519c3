// The table in README.md.

import ./helpers { addresses, codes }

test codes {
  "bravo baker bee B as in boy B for Bob", `[A-Z]+` => "BBBBB"
  "oh", `[^a-z]+`                                   => "0 O"
  "the letter oh", `[^a-z]+`                        => "O"
  "twenty three", `.+`                              => "203 23"
  "a hundred and five", `.+`                        => "105"
  "double seven two sevens", `.+`                   => "7777"
  "double u", `[^a-z]+`                             => "UU W"
  "dash hyphen", `.+`                               => "--"
  "capital a, b", `.+`                              => "Ab"
  "a b, all caps", `.+`                             => "AB"
  "AB-123", `[^a-z]+`                               => "AB-123 AB123"
  "one two three, sorry, seven", `.+`               => "127"
  "one two, start again, five", `.+`                => "5"
}

expect addresses("john dot smith at example dot com") == "john.smith@example.com"
