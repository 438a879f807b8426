// Finds the longest entry that a new stroke completes.
//
// An entry may only begin where an earlier translation began, so it replaces whole translations.
// That gives the same text as reading all of the strokes from the left, and taking the longest
// entry at each place.

import ./dictionary { Dictionary }
import ./pen { Pen, still_shields_all }
import ./stroke { Stroke, raw_form }
import ./transcript { Ending, Transcript }

// The last few strokes, which a later one could still make into a longer entry.
pub type Window {
  pub readonly strokes: List<Stroke> = [],
  // For each stroke that began a translation, the pen as it was just before.
  starts: List<Pen?> = [],
  pub readonly pen: Pen = Pen.new(),
} where starts.size == strokes.size

// What a stroke took out of the window, which is all that's needed to get the earlier one back. The
// undo history has one for each stroke, and a whole window is as long as the longest entry.
pub type Rewind {
  // The strokes that went out of reach, and their starts.
  strokes: List<Stroke>,
  starts: List<Pen?>,
  // The starts of the strokes that are still in reach, and that the stroke's entry took in.
  replaced: List<Pen?>,
  pen: Pen,
} where starts.size == strokes.size

// Says that this turns the later window back into the earlier one.
pub spec fn Rewind.turns(self, later: Window, earlier: Window) -> Bool {
  kept = max(later.reach() - 1, 0)
  @replaced.size <= kept
    and earlier.strokes == @strokes + later.strokes[..kept]
    and earlier.starts == @starts + later.starts[..kept - @replaced.size] + @replaced
    and earlier.pen == @pen
}

// Says that the pen is at the end of this text, and the earlier pens are at places in it, in order.
pub spec fn Window.belongs_to(self, text: [u8]) -> Bool {
  text.is_boundary(@pen.ending.at)
    and text[@pen.ending.at..] == @pen.ending.text.bytes
    and are_in_order(@starts + [some(@pen)], text)
}

spec fn are_in_order(starts: [Pen?], text: [u8]) -> Bool {
  every i in 0..starts.size {
    if starts[i] is some(pen) {
      has_last_character = pen.ending.at == 0 or not pen.ending.text.is_empty()
      text.is_boundary(pen.ending.at) and has_last_character and every j in 0..i {
        if starts[j] is some(earlier) { earlier.ending.at <= pen.ending.at }
      }
    }
  }
}

// Says that no pen, now or from earlier, has let a key follow any of its raw strokes.
pub spec fn Window.shields_raw_strokes(self, text: [u8]) -> Bool {
  opaque
  @pen.shields_all(text) and every start in @starts {
    if start is some(pen) { pen.shields_all(text) }
  }
}

// The pen once it has written the outline's entry from `start`. It's none if no translation began
// there, if there's no such entry, or if the entry would change final text.
spec fn written(
  start: Pen?,
  outline: [Stroke],
  dictionary: Dictionary,
  transcript: Transcript,
) -> Pen? {
  pen = try start
  translation = try dictionary.translation(outline)
  usual = pen.after(translation)
  if transcript.keeps_final_text(usual.ending) { return usual }

  attached = pen.after(translation, transcript.final_from(pen.ending.at))
  if transcript.keeps_final_text(attached.ending) { attached } else { none }
}

// How many of the latest strokes an entry can still take in.
pub spec fn Window.reach(self) -> Int { @strokes.size }

// The pen as it was before the last `back` strokes, if a translation began there.
pub spec fn Window.pen_before(self, back: Int) -> Pen? {
  if back == 0 { @pen } else if 0 < back <= @reach() { @starts[@reach() - back] } else { none }
}

// The pen once it has written the entry for the last `back` strokes and this one, if it can.
pub spec fn Window.completed(
  self,
  back: Int,
  stroke: Stroke,
  dictionary: Dictionary,
  transcript: Transcript,
) -> Pen? {
  if not 0 <= back <= @reach() { return none }
  written(@pen_before(back), @strokes[@reach() - back..] + [stroke], dictionary, transcript)
}

// Says that the stroke completes no entry that takes in more than `back` earlier strokes.
pub spec fn Window.completes_none_beyond(
  self,
  back: Int,
  stroke: Stroke,
  dictionary: Dictionary,
  transcript: Transcript,
) -> Bool {
  every further in back + 1..=@reach() {
    @completed(further, stroke, dictionary, transcript) is none
  }
}

// Says that this is the earlier window, once `pen` has written the last `back` of its strokes and a
// new one as a single translation. All of the translations before that one begin where they did.
pub spec fn Window.follows(self, earlier: Window, back: Int, pen: Pen) -> Bool {
  @pen.carries_on(pen) and every count in 1..=@reach() {
    @pen_before(count) == if count <= back { none } else { earlier.pen_before(count - 1) }
  }
}

pub fn Window.new() -> Window { Window {} }

// Returns the window after one more stroke, how the transcript should then end, and the way back.
pub fn Window.after(
  self,
  stroke: Stroke,
  dictionary: Dictionary,
  transcript: Transcript,
) -> (Window, Ending, Rewind) {
  proved require @belongs_to(transcript.text), @shields_raw_strokes(transcript.text)
  claim transcript.text.is_boundary(result.1.at) and transcript.allows(result.1)
  claim result.0.belongs_to(result.1.applied_to(transcript.text))
  claim result.0.shields_raw_strokes(result.1.applied_to(transcript.text))
  claim result.2.turns(result.0, self)

  // The window keeps the latest strokes, and enough of them for the longest entry.
  claim result.0.strokes == (@strokes + [stroke]).last_items(max(dictionary.longest - 1, 0))

  // The longest entry that the stroke completes is written, or else the stroke's raw form.
  claim every back in 0..=@reach() {
    if @completed(back, stroke, dictionary, transcript) is some(pen)
        and @completes_none_beyond(back, stroke, dictionary, transcript) {
      result.1 == pen.ending and result.0.follows(self, back, pen)
    }
  }

  claim if @completes_none_beyond(-1, stroke, dictionary, transcript) {
    pen = @pen.after_raw(raw_form(stroke))
    result.1 == pen.ending and result.0.follows(self, 0, pen)
  }

  claim if dictionary.translation([stroke]) is not none {
    not @completes_none_beyond(-1, stroke, dictionary, transcript)
  }

  strokes = @strokes + [stroke]
  starts = @starts + [some(@pen)]
  prove every back in 0..=@reach() {
    @completed(back, stroke, dictionary, transcript)
      == written(starts[@reach() - back], strokes[@reach() - back..], dictionary, transcript)
  }

  found = longest_match(strokes, starts, dictionary, transcript)
  (first, pen) = (found else (@strokes.size, @pen.after_raw(raw_form(stroke))))
  prove pen.ending.at == 0 or not pen.ending.text.is_empty()
  spec start = starts[first] else @pen
  prove start.shields_all(transcript.text)
  proof still_shields_all(start, pen, transcript.text)

  // The next stroke is the last of any entry that it completes, so it needs one fewer than that.
  dropped = (strokes.size + 1 - dictionary.longest).clamp(0, strokes.size)
  window = Window {
    strokes: strokes[dropped..],
    starts: List.filled_by(strokes.size - dropped, i => {
      if dropped + i <= first { starts[dropped + i] } else { none }
    }),
    pen: pen.trimmed(),
  }

  // The starts that are kept come before the change, so their versions of the text stay the same.
  spec text = pen.ending.applied_to(transcript.text)
  prove window.pen.ending.applied_to(text) == text
  prove window.pen.shields_all(text)
  prove every i in 0..=first {
    if starts[i] is some(earlier) {
      earlier.shields_all(transcript.text)
        and earlier.ending.applied_to(text) == earlier.ending.applied_to(transcript.text)
    }
  }

  prove every i in 0..=first {
    if starts[i] is some(earlier) { earlier.shields_all(text) }
  }

  gone = min(dropped, @strokes.size)
  rewind = Rewind {
    strokes: @strokes[..gone],
    starts: @starts[..gone],
    replaced: @starts[(first + 1).clamp(gone, @starts.size)..],
    pen: @pen,
  }

  (window, pen.ending, rewind)
}

// Makes the window as it was before its last stroke.
pub fn Window.go_back(edit self, rewind: Rewind, earlier: ProofOnly<Window>) {
  proved require rewind.turns(self, earlier)
  claim identical(self, earlier)

  kept = max(@strokes.size - 1, 0)
  self = Window {
    strokes: rewind.strokes + @strokes[..kept],
    starts: rewind.starts + @starts[..kept - rewind.replaced.size] + rewind.replaced,
    pen: rewind.pen,
  }
}

// Returns where the longest entry that ends the strokes begins, and the pen that has written it. It
// passes over any entry that would change final text.
fn longest_match(
  strokes: [Stroke],
  starts: [Pen?],
  dictionary: Dictionary,
  transcript: Transcript,
) -> (Size, Pen)? {
  require starts.size == strokes.size
  proved require are_in_order(starts, transcript.text)

  claim if result is some((first, pen)) {
    first < strokes.size and written(starts[first], strokes[first..], dictionary, transcript) == pen
  }

  claim every longer in 0..(result?.0 else strokes.size) {
    written(starts[longer], strokes[longer..], dictionary, transcript) is none
  }

  // Final text can't rule out an entry that begins at the end of the text.
  claim every first in 0..(result?.0 else strokes.size) {
    if starts[first] is some(pen)
        and transcript.text.bytes[pen.ending.at..] == pen.ending.text.bytes {
      dictionary.translation(strokes[first..]) is none
    }
  }

  for first, start in starts {
    pen = start else continue
    translation = dictionary.translation(strokes[first..]) else continue

    // The usual spelling may repeat a change that the final text already has.
    respelled = pen.after(translation)
    if transcript.allows(respelled.ending) { return (first, respelled) }

    // A misspelled suffix is better than none.
    plain = pen.after(translation, transcript.final_from(pen.ending.at))
    prove if transcript.text.bytes[pen.ending.at..] == pen.ending.text.bytes {
      transcript.keeps_final_text(plain.ending)
    } by {
      spec last = transcript.final_size - pen.ending.at - 1
      prove if last >= 0 { plain.ending.text.get(last) == pen.ending.text[last] }
    }

    if transcript.allows(plain.ending) { return (first, plain) }
  }

  none
}
