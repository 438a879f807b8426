// Reads a stroke as the end of an entry, with a suffix's key folded into it.

import ./characters { is_letter_or_digit }
import ./dictionary { Dictionary }
import ./notation { Piece }
import ./stroke { Key, Stroke }

// The keys that fold, each with the stroke that it is by itself. A tie goes to the earlier one.
pub table Fold | alone: Stroke {
  z            | Key.right_z.bit()
  d            | Key.right_d.bit()
  s            | Key.right_s.bit()
  g            | Key.right_g.bit()
}

// Returns the stroke with the key left out, or none unless it has that key and another.
pub fn Fold.left_out_of(self, stroke: Stroke) -> Stroke? {
  if (stroke & @alone) == 0 { none } else { Stroke.of(stroke & ~@alone) }
}

// Says that the stroke isn't a number and ends no entry, with or without any key that folds.
pub spec fn makes_nothing(stroke: Stroke, dictionary: Dictionary) -> Bool {
  dictionary.ends_no_entry(stroke) and every fold: Fold {
    if fold.left_out_of(stroke) is some(rest) { dictionary.ends_no_entry(rest) }
  }
}

// Returns what to write for the outline, if the key is folded into its last stroke.
pub fn Fold.translation(self, outline: [Stroke], dictionary: Dictionary) -> List<Piece>? {
  claim if outline.last() is some(last) and makes_nothing(last, dictionary) { result is none }

  rest = try @left_out_of(try outline.last())
  suffix = try dictionary.get([@alone])
  if suffix.size != 1 or not suffix[0].may_fold() { return none }

  stem = outline[..outline.size - 1] + [rest]
  entry = try dictionary.translation(stem)
  if not takes_suffix(entry) { return none }

  if dictionary.get(stem + [@alone]) is some(irregular) { irregular } else { entry + suffix }
}

// After anything but a word, a suffix or a spelled letter, the key was more likely a slip.
fn takes_suffix(translation: [Piece]) -> Bool {
  [.., :words(words)] = translation else return false
  var text = words.text[..]
  last = text.next_back() else return false
  words.after != :attach and is_letter_or_digit(last)
}
