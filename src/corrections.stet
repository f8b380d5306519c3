// Finds the corrections, such as "sorry", among a transcript's terms. take_backs.stet decides how
// much each of them takes back.

import ./clues
import ./terms { Term }
import ./vocabulary { Sense }

pub type CorrectionKind =
  | plain
  | in_clue  // As in "S as in, sorry", where it's the end of the letter's own term.
  | restart  // It takes back everything.

// What's taken back lies within floor..stop, and what replaces it starts at `resume`.
pub data Correction { kind: CorrectionKind, floor: Size, stop: Size, resume: Size }

// The terms in from..correction.stop, as something that the correction may take back. `size` counts
// those that spell something, less one for an earlier correction among them.
pub data Slip { correction: Correction, from: Size, size: Int }

// Joins a run such as "no, sorry, I mean" into one term. A word in capitals at either end, such as
// "NO", is kept apart, since it may be letters of the code.
pub fn join(terms: [Term]) -> List<Term> {
  var joined = List<Term>()
  for run in terms.chunks_by(term => term.is_correction()) {
    from = if run[0].readings.is_empty() { 0 } else { 1 }
    to = if run[run.size - 1].readings.is_empty() { run.size } else { run.size - 1 }
    if run[0].is_correction() and to - from > 1 {
      sense = if has_restart(run) { Sense.restart } else { :correction }
      joined.extend(run[..from])
      joined.push(Term { words: run[from..to].flat_map(term => term.words), sense })
      joined.extend(run[to..])
    } else {
      joined.extend(run)
    }
  }

  joined
}

fn has_restart(terms: [Term]) -> Bool { terms.any(term => term.sense == :restart) }

// Returns each way to read some terms as a correction, in order. A correction with nothing before
// it or nothing after it is left out. `keys` has the key of each word.
pub fn find(terms: [Term], keys: [Text]) -> List<Correction> {
  // A correction reaches back past one earlier correction at most, which keeps the work linear.
  var found = List<Correction>(), floor: Size = 0, last_resume: Size = 0, end: Size = 0
  for run in terms.chunks_by(term => term.is_correction()) {
    start = end
    end += run.size
    if not run[0].is_correction() {
      found.extend(in_clues(terms, floor, start, end))
      continue
    }

    spans = spans_of(terms, start, end)
    if spans.is_empty() { continue }

    for (stop, resume) in spans {
      if has_restart(run) {
        found.push(Correction { kind: :restart, floor: 0, stop, resume })
      } else {
        found.push(Correction { kind: :plain, floor, stop, resume })

        if stop - 1 > last_resume and may_be_exclaimed(terms[stop - 1], keys) {
          found.push(Correction { kind: :plain, floor, stop: stop - 1, resume })
        }
      }
    }

    // After a restart, the run's last term may be the first of the code.
    floor = if has_restart(run) { end - 1 } else { last_resume }
    last_resume = end
  }

  found
}

// Takes each clue in start..end that may be a correction as one. They reach back to the one before
// at most.
fn in_clues(terms: [Term], floor: Size, start: Size, end: Size) -> List<Correction> {
  var found = List<Correction>(), reach = floor
  for at in start..min(end, terms.size - 1) {
    interruption = terms[at].interruption else continue
    if interruption.sense == :restart {
      found.push(Correction { kind: :restart, floor: 0, stop: at + 1, resume: at + 1 })
    } else {
      found.push(Correction { kind: :in_clue, floor: reach, stop: at + 1, resume: at + 1 })
    }

    reach = at
  }

  found
}

// The "oh" of "oh, sorry" may be no part of the code.
fn may_be_exclaimed(term: Term, keys: [Text]) -> Bool {
  term.words is [word] and keys[word] == "oh"
}

// Returns the terms at which the code may go on, if a slip that ends here is corrected at once.
pub fn resumes_after(terms: [Term], slip_end: Size, keys: [Text]) -> List<Size> {
  var resumes = List<Size>(), at = slip_end
  if terms[at - 1].interruption?.sense == :correction { resumes.push(at) }
  if at < terms.size and is_loose_end(terms, at, keys) { at += 1 }
  if at < terms.size and may_be_exclaimed(terms[at], keys) { at += 1 }
  while terms.get(at)?.sense == :correction {
    at += 1
    resumes.push(at)
  }

  resumes.filter(resume => resume < terms.size)
}

// Returns the stretches of a run of corrections that may be the correction. The terms at its ends
// needn't be part of it if they can be spelled.
fn spans_of(terms: [Term], start: Size, end: Size) -> List<(Size, Size)> {
  var stops: List<Size> = [start], resumes: List<Size> = [end]
  if not terms[start].readings.is_empty() { stops.push(start + 1) }
  if not terms[end - 1].readings.is_empty() { resumes.push(end - 1) }
  stops
    .flat_map(stop => resumes.map(resume => (stop, resume)))
    .filter(((stop, resume)) => 0 < stop < resume < terms.size)
}

// Whether a term may carry on the phrase before it without finishing it, as the last words of
// "B as in" and "a hundred and" do.
pub fn is_loose_end(terms: [Term], at: Size, keys: [Text]) -> Bool {
  head = terms.get(at - 1) else return false
  clues.may_begin(head, terms[at], keys) or (head.sense is :scale(_) and terms[at].sense == :joiner)
}
