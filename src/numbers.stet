// Numbers that take several terms, such as "twenty three" or "a hundred and five".

import ./terms { Term }
import ./vocabulary { scales }

// A number, and the term that follows it.
pub data Number { value: Int, end: Size }

// Returns every number that starts at a term, however short: "twenty three" has both 20 and 23.
pub fn starting_at(terms: [Term], at: Size) -> List<Number> { using_scales(terms, at, scales.size) }

// The numbers that use none but the first `count` scales.
fn using_scales(terms: [Term], at: Size, count: Size) -> List<Number> {
  decreases count

  if count == 0 { return below_hundred(terms, at) }
  (_, scale) = scales[count - 1]
  smaller = using_scales(terms, at, count - 1)
  var heads = smaller.filter(head => head.value < scale), found = copy smaller
  if terms.get(at)?.sense == :article { heads.push(Number { value: 1, end: at + 1 }) }

  for head in heads {
    if terms.get(head.end)?.sense != :scale(scale) { continue }
    round = Number { value: head.value * scale, end: head.end + 1 }
    found.push(round)

    tail_at = if terms.get(round.end)?.sense == :joiner { round.end + 1 } else { round.end }
    for tail in using_scales(terms, tail_at, count - 1) {
      if tail.value < scale {
        found.push(Number { value: round.value + tail.value, end: tail.end })
      }
    }
  }

  found
}

fn below_hundred(terms: [Term], at: Size) -> List<Number> {
  some(:number(first)) = terms.get(at)?.sense else return []
  var found: List<Number> = [Number { value: first, end: at + 1 }]
  if first >= 20 and terms.get(at + 1)?.sense is some(:number(second)) and second < 10 {
    found.push(Number { value: first + second, end: at + 2 })
  }

  found
}
