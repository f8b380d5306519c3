import ./fillers { Fillers }
import ./words

fn readings(transcript: Str) -> List<List<Text>> {
  said = words.split(transcript)
  terms = read(said, words.keys(said), Fillers.empty(), false)
  terms.map(term => term.readings.map(reading => reading.text))
}

test readings {
  "Bravo baker bee B"              => [["b"], ["b"], ["b"], ["b"]]
  "seven 7 niner"                  => [["7"], ["7"], ["9"]]
  "oh o zero oscar"                => [["o", "0"], ["o", "0"], ["0"], ["o"]]
  "x-ray x ray xray x"             => [["x"], ["x"], ["x"], ["x"]]
  "at at sign open square bracket" => [["@"], ["@"], ["["]]
  "banana open"                    => [[], []]
}
