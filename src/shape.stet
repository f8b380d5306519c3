// The shape that a code is expected to have, such as two letters and five digits.

import ./pattern

// A stretch of a code whose characters all come from one set. It has no upper limit if `most` is
// none.
pub data Run { allowed: AsciiSet, least: Size, most: Size? }

// A code fits a shape if it can be cut into the runs of any one of its forms.
pub type Shape { internal forms: List<List<Run>> }

// Makes a shape from a pattern such as `[A-Z]{2}\d{5}`, which has to match the whole code.
pub fn Shape.new(text: Str) -> Shape fails pattern.PatternError {
  Shape { forms: pattern.read(text) }
}

pub fn Shape.fits(self, code: Str) -> Bool { @forms.any(runs => fills(runs, code.bytes)) }

fn fills(runs: [Run], code: [u8]) -> Bool {
  var ends = List.filled(code.size + 1, false)
  ends[0] = true
  for run in runs { ends = ends_of(run, code, ends) }
  ends[code.size]
}

// Given the positions at which a run may start, returns those at which it may end.
fn ends_of(run: Run, code: [u8], starts: [Bool]) -> List<Bool> {
  // Of the starts that leave enough characters, only the latest matters, since an earlier one makes
  // a longer run that includes it.
  var ends = List<Bool>(), latest_start = -1, allowed_from = 0
  for end in 0..code.size + 1 {
    if end > 0 and not run.allowed.has(code[end - 1]) { allowed_from = end }
    if end >= run.least and starts[end - run.least] { latest_start = end - run.least }
    ends.push(latest_start >= allowed_from and run.has_room_for(end - latest_start))
  }

  ends
}

fn Run.has_room_for(self, count: Int) -> Bool {
  @most is none or (@most is some(most) and count <= most)
}
