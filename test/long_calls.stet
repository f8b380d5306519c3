// Runs transcripts and replies of thousands of words: each kind of reply, unsaid marks, mended
// numbers, retakes and written words. Work that's quadratic in the wrong place would take minutes
// or gigabytes here.

import spelled { Conversation, Shape }

fn check(name: Str, talk: Conversation, code: Str) {
  if not (talk.open_codes() is :one(only) and only.text == code) {
    panic("wrong code after {name}")
  }
}

fn main() {
  shape = Shape.new(`[A-Z0-9]+`)
  var talk = Conversation.new("oh ".repeat(1000), shape)
  while talk.question() is some(question) { talk = talk.reply(question.choices[0].words) }
  check("answers", talk, "0".repeat(1000))

  zeros = Conversation.new("oh ".repeat(10_000), shape).reply("zero ".repeat(10_000))
  check("a repeat", zeros, "0".repeat(10_000))
  check("a place", zeros.reply("the last digit is nine"), "0".repeat(9999) + "9")
  check("a \"not\"", zeros.reply("nine, not zero").reply("nine"), "9" + "0".repeat(9999))

  // The slash could go between any two digits.
  ones = Conversation.new("one ".repeat(10_000), Shape.new(`\d+/\d+`))
  check("an unsaid mark", ones.reply("slash"), "1/" + "1".repeat(9999))
  groups = Conversation.new("1234 ".repeat(2500), Shape.new(`\d{4}-`.repeat(2500)))
  check("a repeat without marks", groups.reply("twelve 34 ".repeat(2500)), "1234-".repeat(2500))

  // Each false start could join each later one, and each stretch could be the one that's said
  // again.
  starts = "one hundred and fifteen, sorry, ".repeat(2000)
  check("false starts", Conversation.new("{starts} five", Shape.new(`10\d`)), "105")
  slips = "one hundred and " + "fifteen, sorry, ".repeat(3000)
  check("a row of slips", Conversation.new("{slips} five", Shape.new(`10\d`)), "105")
  retake = "one two dash ".repeat(300) + "three, sorry, " + "one two ".repeat(300) + "four"
  pairs = Shape.new(`\d{2}-`.repeat(300) + `\d`)
  check("a retake without marks", Conversation.new(retake, pairs), "12-".repeat(300) + "4")
  check(
    "a written word",
    Conversation.new("1".repeat(9999) + "-2", Shape.new(`\d+-\d+`)),
    "1".repeat(9999) + "-2",
  )
  check(
    "a place with corrections",
    zeros.reply("the last digit is " + "actually ".repeat(10_000) + "nine"),
    "0".repeat(9999) + "9",
  )

  _ = zeros.reply("one, not, sorry, ".repeat(3000)) catch :not_understood(_) { return }
  panic("a jumble was understood")
}
