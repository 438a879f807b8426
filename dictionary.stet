// The reporter's dictionary.

import ./stroke { Stroke }

// Why an entry was refused.
pub table BadEntry | reason: Str {
  bad_stroke       | "its outline isn't strokes in steno order, with / between them"
  has_undo_stroke  | "its outline has the undo stroke, so it could never match"
  not_utf8         | "its translation isn't UTF-8"
}

// Translations by their outlines. An outline is a run of one or more strokes.
pub type Dictionary {
  entries: Map<List<Stroke>, Text> = Map(),
  // How many strokes the longest outline has.
  pub readonly longest: Size = 0,
}

// Makes an empty dictionary.
export fn Dictionary.new() -> Dictionary { Dictionary {} }

// Returns the number of entries.
export fn Dictionary.entry_count(self) -> Size { @entries.size }

// Adds an entry, such as "KAT/HROG" for "catalog", in place of any that has the same strokes. A
// refused entry changes nothing.
export fn Dictionary.add(edit self, outline: [u8], translation: [u8]) fails BadEntry {
  strokes = parse_outline(outline)
  text = translation.utf8() else fail :not_utf8
  @longest = max(@longest, strokes.size)
  @entries[strokes] = text
}

internal fn Dictionary.get(self, outline: [Stroke]) -> read Text? { @entries.get(outline) }

// Returns a phrase that says what's wrong with the entry.
export fn BadEntry.message(self) -> Str { @reason }

fn parse_outline(outline: [u8]) -> List<Stroke> fails BadEntry {
  var strokes = List<Stroke>()
  for raw in outline.split('/') { strokes.push(stroke.parse(raw) else fail :bad_stroke) }
  if strokes.has(stroke.undo) { fail :has_undo_stroke }
  strokes
}
