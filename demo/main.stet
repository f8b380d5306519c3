// Takes down a few dictated codes, as a phone agent would: it reads a clear code back, and asks
// about the positions that are in doubt.
import spelled { Candidate, Difference, Fillers, Options, Shape }

fn take_down(transcript: Str, shape: Shape, options: Options) {
  Console.print("Caller: {transcript}")
  parsed = spelled.parse(transcript, shape, options) catch e {
    match e {
      :not_understood(word) | :does_not_fit(word) =>
        Console.print("  Please say it again from \"{word.text}\".")
      :too_short => Console.print("  Please go on.")
    }

    return
  }

  match parsed {
    :one(candidate) => read_back(candidate, shape)
    :several(candidates, differences) => {
      Console.print("  That could be {candidates.map(each => each.text).join(" or ")}.")
      ask_about(differences)
    }
    :too_many(differences) => ask_about(differences)
  }
}

fn read_back(candidate: Candidate, shape: Shape) {
  for position, character in candidate.characters {
    Console.print("  {character.value}  from \"{candidate.words_behind(position)}\"")
  }

  Console.print("  I have {candidate.text}: {spelled.speak(candidate.text, shape)}.")
}

// The answer about one position often settles the later ones, so this only asks about the first.
fn ask_about(differences: [Difference]) {
  first = differences[0]
  var choices = first.choices.map(choice => "\"{choice}\"")
  if first.can_be_absent { choices.push("nothing") }
  Console.print("  Is character {first.position + 1} {choices.join(" or ")}?")
}

fn main() {
  options = Options { fillers: Fillers.new(spelled.hesitations + ["it's"]) }
  booking = Shape.new(`[A-Z]{2}\d{5}`)
  take_down(
    "It's B as in boy, oh, um, double six, sorry, double seven, oh, twenty three",
    booking,
    options,
  )
  take_down("bravo kilo one two banana", booking, options)
  take_down("X ray, oh, forty two", Shape.new(`[A-Z0-9]{4}`), options)
  take_down("mike dot smyth, I mean smith, at example dot com", Shape.email(), options)
}
