// General helpers for lists.

// The numbers in from..to.
pub fn indexes(from: Size, to: Size) -> List<Size> { List.filled_by(to - from, i => from + i) }
