// Reads a transcript under a shape, for `parse`, for the start of a conversation and for a repeat.

import ./candidates { Candidate }
import ./dictation { Dictation }
import ./fillers { Fillers }
import ./graph { Graph, is_trim, root, spells }
import ./meaning { Code, Puzzle }
import ./read_back
import ./search
import ./shape { Shape, marks_to_fill }
import ./words { Word }

// The codes that some words "can mean" under a shape are this puzzle's (see meaning.stet). It
// doesn't call `dictation.read`, so that the claims hold that to the shape's own settings.
pub spec fn puzzle_for(said: List<Word>, shape: Shape, fillers: Fillers) -> Puzzle {
  heard = dictation.of_words(said, fillers, shape.takes_whole_words, marks_to_fill(shape))
  meaning.puzzle_of(heard, read_back.shape_for(heard, shape))
}

// A saying of the whole code, and the graph of all that it can mean.
pub data Telling { said: Dictation, readings: Graph }

pub fn Telling.new(take spoken: List<Word>, shape: Shape, fillers: Fillers) -> Telling {
  spec puzzle = puzzle_for(old spoken, shape, fillers)
  claim is_trim(result.readings.nodes) and result.said.words == old spoken
  claim puzzle.shape == shape or puzzle.shape == shape.without_filling()
  claim every code: Code {
    spells(result.readings.nodes, root, code.bytes) == puzzle.can_mean(code.bytes)
  }

  var said = dictation.read(spoken, shape, fillers)
  heard_as = read_back.shape_for(said, shape)
  readings = graph.fit(edit said, heard_as)
  Telling { said, readings }
}

// The telling has to be able to mean the code.
pub fn Telling.candidate(self, code: Str) -> Candidate {
  claim result.text == code

  candidates.from_path(code, search.path(@readings, code), @said)
}
