// Finds the longest entry that a new stroke completes.
//
// An entry may only begin where an earlier translation began, so it replaces whole translations.
// That gives the same text as reading all of the strokes from the left, and taking the longest
// entry at each place.

import ./dictionary { Dictionary }
import ./pen { Pen }
import ./stroke { Stroke, raw_form }
import ./transcript { Ending, Transcript }

// The last few strokes, which a later one could still make into a longer entry.
pub type Window {
  strokes: List<Stroke> = [],
  // For each stroke that began a translation, the pen as it was just before.
  starts: List<Pen?> = [],
  pen: Pen = Pen.new(),
} where starts.size == strokes.size

// Says that the pen is at the end of this text, and the earlier pens are at places in it, in order.
pub spec fn Window.belongs_to(self, text: [u8]) -> Bool {
  text.is_boundary(@pen.ending.at)
    and text[@pen.ending.at..] == @pen.ending.text.bytes
    and are_in_order(@starts + [some(@pen)], text)
}

spec fn are_in_order(starts: [Pen?], text: [u8]) -> Bool {
  every i in 0..starts.size {
    if starts[i] is some(pen) {
      text.is_boundary(pen.ending.at) and every j in 0..i {
        if starts[j] is some(earlier) { earlier.ending.at <= pen.ending.at }
      }
    }
  }
}

pub fn Window.new() -> Window { Window {} }

// Returns the window after one more stroke, and how the transcript should then end.
pub fn Window.after(
  self,
  stroke: Stroke,
  dictionary: Dictionary,
  transcript: Transcript,
) -> (Window, Ending) {
  proved require @belongs_to(transcript.text)
  claim transcript.text.is_boundary(result.1.at) and transcript.allows(result.1)
  claim result.0.belongs_to(result.1.applied_to(transcript.text))

  // The window keeps the latest strokes, and enough of them for the longest entry.
  claim result.0.strokes == (@strokes + [stroke]).last_items(max(dictionary.longest - 1, 0))

  strokes = @strokes + [stroke]
  starts = @starts + [some(@pen)]
  found = longest_match(strokes, starts, dictionary, transcript)
  (first, pen) = (found else (@strokes.size, @pen.after_raw(raw_form(stroke))))

  // The next stroke is the last of any entry that it completes, so it needs one fewer than that.
  dropped = (strokes.size + 1 - dictionary.longest).clamp(0, strokes.size)
  window = Window {
    strokes: strokes[dropped..],
    starts: List.filled_by(strokes.size - dropped, i => {
      if dropped + i <= first { starts[dropped + i] } else { none }
    }),
    pen: pen.trimmed(),
  }

  (window, pen.ending)
}

// Returns where the longest entry that ends the strokes begins, and the pen that has written it. It
// passes over any entry that would change final text.
fn longest_match(
  strokes: [Stroke],
  starts: [Pen?],
  dictionary: Dictionary,
  transcript: Transcript,
) -> (Size, Pen)? {
  require starts.size == strokes.size
  proved require are_in_order(starts, transcript.text)

  // What's found is an entry for those strokes, written where the first of them began.
  claim if result is some((first, written)) {
    first < strokes.size
      and starts[first] is some(pen)
      and dictionary.get(strokes[first..]) is some(translation)
      and (written == pen.after(translation)
        or written == pen.after(translation, transcript.final_size))
      and transcript.allows(written.ending)
  }

  // Any longer entry would have changed final text.
  claim every longer in 0..(result?.0 else strokes.size) {
    if starts[longer] is some(pen) and dictionary.get(strokes[longer..]) is some(translation) {
      not transcript.allows(pen.after(translation).ending)
    }
  }

  for first, start in starts {
    pen = start else continue
    translation = dictionary.get(strokes[first..]) else continue

    // The usual spelling may repeat a change that the final text already has.
    respelled = pen.after(translation)
    if transcript.allows(respelled.ending) { return (first, respelled) }

    // A misspelled suffix is better than none.
    plain = pen.after(translation, transcript.final_size)
    if transcript.allows(plain.ending) { return (first, plain) }
  }

  none
}
