// Turns a code that was spelled out aloud, such as "B as in boy, double seven, oh", into its
// characters. The shape that the code is expected to have settles what was meant.

pub module

import ./src/pattern
import ./src/shape

pub type Shape = shape.Shape
pub type PatternError = pattern.PatternError
pub type PatternMistake = pattern.Mistake
