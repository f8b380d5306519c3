// A place in a code, as in "the second letter is".

import ./candidates { Role }
import ./fillers { Fillers }
import ./lists { indexes }
import ./vocabulary { Kind, Ordinal }

// It counts only the characters of one kind, or all of them if that's none.
pub data Place { ordinal: Ordinal = :last, kind: Kind? = none }

// Returns none if the code has no such place.
pub fn Place.position_in(self, code: Str) -> Size? {
  counted = indexes(0, code.size).filter(at => @kind?.has(code[at]) else true)
  match @ordinal {
    :nth(index) => counted.get(index)
    :last => counted.last()
  }
}

// The word that's expected next.
type Stage = article | ordinal | noun | verb | done

// A way to read the words up to `at`. `used` has those that aren't skipped as fillers.
data Way { at: Size, stage: Stage, place: Place, used: List<Size> }

// A place and its "is", with the role of each of their words.
pub data Named { place: Place, roles: List<Role> }

// `words_read` counts the words that begin a place, even if they don't finish one.
pub data Heard { named: Named?, words_read: Size }

// Reads the place that some words begin with. A word that could be part of it is only skipped as a
// filler if there's no other way.
pub fn read(keys: [Text], fillers: Fillers) -> Heard { read_from([0], keys, fillers) }

// Whether some words have a place and its "is" anywhere.
pub fn is_among(keys: [Text], fillers: Fillers) -> Bool {
  read_from(indexes(0, keys.size), keys, fillers).named is not none
}

fn read_from(starts: [Size], keys: [Text], fillers: Fillers) -> Heard {
  var waiting = starts.map(at => Way { at, stage: :article, place: Place {}, used: [] })
  var seen = Set<(Size, Stage)>(), words_read: Size = 0
  while waiting.pop() is some(way) {
    if seen.has((way.at, way.stage)) { continue }
    seen.add((way.at, way.stage))
    if not way.used.is_empty() { words_read = max(words_read, way.at) }
    if way.stage == :done { return Heard { named: way.named(), words_read } }

    key = keys.get(way.at) else continue
    for at in fillers.ends_from(keys, way.at) { waiting.push(Way { ..way, at }) }
    if way.after(key) is some(next) { waiting.push(next) }
  }

  Heard { named: none, words_read }
}

fn Way.after(self, key: Str) -> Way? {
  var next = Way { ..self, at: @at + 1, used: @used + [@at] }
  match (@stage, key) {
    (:article, "the") => next.stage = :ordinal
    (:article | :ordinal, _) => {
      next.place.ordinal = try vocabulary.ordinal(key)
      next.stage = :noun
    }
    (:noun, "character") => next.stage = :verb
    (:noun, _) => {
      some(:kind(kind)) = vocabulary.find(key)?.sense else return none
      next.place.kind = kind
      next.stage = :verb
    }
    (:verb, "is") => next.stage = :done
    (:verb | :done, _) => return none
  }

  next
}

fn Way.named(self) -> Named {
  roles = List.filled_by(@at, at => if @used.has(at) { Role.choosing } else { :filler })
  Named { place: @place, roles }
}
