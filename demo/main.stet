// Takes down a few dictated codes, as a phone agent would: it reads a clear code back, and asks
// about the positions that are in doubt. Then it sees one call through to its end.
import spelled { Candidate, Conversation, Difference, Fillers, Options, Shape }

fn take_down(transcript: Str, shape: Shape, options: Options) {
  Console.print("Caller: {transcript}")
  parsed = spelled.parse(transcript, shape, options) catch e {
    match e {
      :not_understood(word) | :does_not_fit(word) =>
        Console.print("  Please say it again from \"{word.text}\".")
      :too_short => Console.print("  Please go on.")
    }

    return
  }

  match parsed {
    :one(candidate) => read_back(candidate, shape)
    :several(candidates, differences) => {
      Console.print("  That could be {candidates.map(each => each.text).join(" or ")}.")
      ask_about(differences)
    }
    :too_many(differences) => ask_about(differences)
  }
}

fn read_back(candidate: Candidate, shape: Shape) {
  for position, character in candidate.characters {
    Console.print("  {character.value}  from \"{candidate.words_behind(position)}\"")
  }

  Console.print("  I have {candidate.text}: {spelled.speak(candidate.text, shape)}.")
}

// The answer about one position often settles the later ones, so this only asks about the first.
fn ask_about(differences: [Difference]) {
  first = differences[0]
  var choices = first.choices.map(choice => "\"{choice}\"")
  if first.can_be_absent { choices.push("nothing") }
  Console.print("  Is character {first.position + 1} {choices.join(" or ")}?")
}

// The replies stand in for what a transcriber would hear after each thing that the agent says.
fn take_call(transcript: Str, replies: [Text], shape: Shape, options: Options) {
  Console.print("Caller: {transcript}")
  var talk = Conversation.new(transcript, shape, options)
  for reply in replies {
    Console.print("Agent:  {prompt(talk, shape)}")
    Console.print("Caller: {reply}")
    talk = talk.reply(reply) catch e {
      Console.print(match e {
        :not_understood(word) => "Agent:  Sorry, I didn't follow \"{word.text}\"."
        :leaves_no_code => "Agent:  Sorry, that doesn't match what I have."
        :too_many_to_correct => "Agent:  Let's settle the rest first."
      })

      continue
    }
  }

  Console.print("Agent:  {prompt(talk, shape)}")
  :one(code) = talk.open_codes() else return
  for position, character in code.characters {
    turn = code.turn_behind(position)
    Console.print("  {character.value}  from \"{code.words_behind(position)}\" in turn {turn}")
  }
}

fn prompt(talk: Conversation, shape: Shape) -> Text {
  if talk.question() is some(question) { return question.sentence }
  :one(code) = talk.open_codes() else panic("there's a question unless one code is open")
  "I have {spelled.speak(code.text, shape)}. Is that right?"
}

fn main() {
  options = Options { fillers: Fillers.new(spelled.hesitations + ["it's"]) }
  booking = Shape.new(`[A-Z]{2}\d{5}`)
  take_down(
    "It's B as in boy, oh, um, double six, sorry, double seven, oh, twenty three",
    booking,
    options,
  )
  take_down("bravo kilo one two banana", booking, options)
  take_down("X ray, oh, forty two", Shape.new(`[A-Z0-9]{4}`), options)
  take_down("mike dot smyth, I mean smith, at example dot com", Shape.email(), options)
  take_call(
    "K, oh, twenty three",
    ["um, the letter", "pardon?", "three", "no, the first letter is A as in apple"],
    Shape.new(`[A-Z0-9]{4,5}`),
    options,
  )
}
