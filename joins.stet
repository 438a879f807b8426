// Remembers where, near the end of the text, a word began after a prefix, an infix or a bare join.

import ./limits { join_reach }

// Bit n is set if such a word began n bytes before the end. Spaces aren't counted, since they may
// yet be closed up. The undo history has a copy for each recent stroke, so this is much smaller and
// quicker than a list.
pub type Joins { bits: u32 = 0 }

pub fn Joins.new() -> Joins { Joins {} }

// Notes that a word begins this many bytes before the end of the text.
pub fn Joins.mark(edit self, back: Size = 0) {
  if back < join_reach { @bits |= u32(1) << back }
}

// Follows the text as it gains this many bytes.
pub fn Joins.grow(edit self, size: Size) {
  @bits = if size < join_reach { @bits <<% size } else { 0 }
}

// Follows the text as it loses this many bytes, and forgets a word that has none left.
pub fn Joins.shrink(edit self, size: Size) {
  @bits = if size < join_reach { (@bits >> size) & ~u32(1) } else { 0 }
}

// Returns the words that began at a join within these last letters of the text.
pub fn Joins.words_in(self, letters: Str) -> List<Str> {
  var words = List<Str>()
  for size in 1..min(letters.size + 1, join_reach) {
    if ((@bits >> size) & 1) == 1 { words.push(letters.last_bytes(size)) }
  }

  words
}
