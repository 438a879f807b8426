// Writes translations one after another.

import ./transcript { Ending }

// The end of the text at some moment, with all that's needed to carry on from there. An earlier pen
// can write something else in place of whatever followed it.
pub type Pen { pub readonly ending: Ending = Ending {} }

// How much of the text a pen keeps, which is room for the last word.
const kept_bytes = 32

pub fn Pen.new() -> Pen { Pen {} }

// Returns the pen as it is after writing the words.
pub fn Pen.after(self, words: Str) -> Pen {
  var pen = copy self
  if not pen.ending.text.is_empty() { pen.ending.text.push(' ') }
  pen.ending.text.add(words)
  pen
}

// Returns the same pen without the text that's too far back to matter.
pub fn Pen.trimmed(self) -> Pen {
  text = @ending.text.last_bytes(kept_bytes)
  Pen { ..self, ending: Ending { at: @ending.at + @ending.text.size - text.size, text } }
}
