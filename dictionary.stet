// The reporter's dictionary.

import ./notation { BadEntry, Piece, parse_outline, parse_translation }
import ./stroke { Stroke }

// Translations by their outlines. An outline is a run of one or more strokes.
pub type Dictionary {
  entries: Map<List<Stroke>, List<Piece>> = Map(),
  // How many strokes the longest outline has.
  pub readonly longest: Size = 0,
}

// Makes an empty dictionary.
export fn Dictionary.new() -> Dictionary { Dictionary {} }

// Returns the number of entries.
export fn Dictionary.entry_count(self) -> Size { @entries.size }

// Adds an entry, such as "KAT/HROG" for "catalog", in place of any that has the same strokes. A
// refused entry changes nothing.
export fn Dictionary.add(edit self, outline: [u8], translation: [u8]) fails BadEntry {
  strokes = parse_outline(outline)
  pieces = parse_translation(translation)
  @longest = max(@longest, strokes.size)
  @entries[strokes] = pieces
}

internal fn Dictionary.get(self, outline: [Stroke]) -> read List<Piece>? { @entries.get(outline) }
