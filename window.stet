// Finds the longest entry that a new stroke completes, or else the best fold.
//
// An entry may only begin where an earlier translation began, so it replaces whole translations.
// That gives the same text as reading all of the strokes from the left, and taking the longest
// entry at each place. A fold is only a guess, so it leaves those places as a raw stroke would.
//
// Throughout, `back` is how many of the window's last strokes a translation takes in, besides the
// new one. So it's 0 for a stroke by itself.

part window_specs

import ./dictionary { Dictionary }
import ./fold { Fold, makes_nothing }
import ./notation { Piece }
import ./pen { Pen, closes_up, no_key_follows }
import ./stroke { Stroke, raw_form }
import ./transcript { Ending, Transcript, WayBack }

// The last few strokes, which a later one could still make into a longer entry.
pub type Window {
  pub readonly strokes: List<Stroke> = [],
  // For each stroke where a translation can begin, the pen as it was just before.
  starts: List<Pen?> = [],
  // For each stroke, the way back to the text from just before it.
  ways_back: List<WayBack> = [],
  pub readonly pen: Pen = Pen.new(),
} where starts.size == strokes.size and ways_back.size == strokes.size

// What a stroke took out of the window, which is all that's needed to get the earlier one back. The
// undo history has one for each stroke, and a whole window is as long as the longest entry.
pub type Rewind {
  // The strokes that went out of reach, with their starts and their ways back.
  strokes: List<Stroke>,
  starts: List<Pen?>,
  ways_back: List<WayBack>,
  // The starts of the strokes that are still in reach, and that the stroke's entry took in.
  replaced: List<Pen?>,
  pen: Pen,
} where starts.size == strokes.size and ways_back.size == strokes.size

pub fn Window.new() -> Window { Window {} }

// Takes one more stroke, and returns how the transcript should then end, and the way back.
pub fn Window.advance(
  edit self,
  stroke: Stroke,
  dictionary: Dictionary,
  transcript: Transcript,
) -> (Ending, Rewind) {
  proved require @belongs_to(transcript.text), @shields_raw_strokes(transcript.text)
  spec earlier = old self
  claim transcript.text.is_boundary(result.0.at) and transcript.allows(result.0)
  claim @belongs_to(result.0.applied_to(transcript.text))
  claim @shields_raw_strokes(result.0.applied_to(transcript.text))
  claim result.1.turns(self, earlier)
  claim @remembers(earlier, transcript.text)

  // The window keeps the latest strokes, and enough of them for the longest entry.
  claim @strokes == (earlier.strokes + [stroke]).last_items(max(dictionary.longest - 1, 0))

  // The longest entry that the stroke completes is written, or else its best fold or raw form.
  spec press = Press { window: earlier, stroke, dictionary, transcript }
  claim every back in 0..=earlier.reach() {
    if press.entry(back) is some(pen) and press.has_no_longer_entry(back) {
      result.0.applied_to(transcript.text) == press.text_with(back, pen)
        and @follows(earlier, back, pen)
    }
  }

  claim every back in 0..=earlier.reach() {
    every fold: Fold {
      if press.has_no_entry()
          and press.folded(back, fold) is some(pen)
          and press.has_no_better_fold(back, fold) {
        result.0.applied_to(transcript.text) == press.text_with(back, pen)
          and @follows(earlier, 0, pen)
      }
    }
  }

  claim if press.has_no_entry() and press.has_no_fold() {
    pen = earlier.pen.after_raw(raw_form(stroke))
    result.0 == pen.ending and @follows(earlier, 0, pen)
  }

  claim if press.has_no_entry() { @keeps_starts(earlier, 0) }
  claim if dictionary.translation([stroke]) is not none { not press.has_no_entry() }
  claim if makes_nothing(stroke, dictionary) { press.has_no_entry() and press.has_no_fold() }

  strokes = @strokes + [stroke]
  entry = @longest_entry(strokes, dictionary, transcript)

  // Only an entry stops later ones from beginning at the strokes that it takes in.
  taken_in = entry?.back else 0
  found = entry else @best_fold(strokes, dictionary, transcript) else @raw(stroke, transcript)
  rewind = @record(stroke, found, taken_in, dictionary.longest, transcript)
  (found.ending, rewind)
}

// Adds the stroke, with what was written for it. It and the `taken_in` strokes before it are one
// translation from now on, so no other can begin inside them.
fn Window.record(
  edit self,
  stroke: Stroke,
  found: Match,
  taken_in: Size,
  longest: Size,
  transcript: Transcript,
) -> Rewind {
  proved require @belongs_to(transcript.text), @shields_raw_strokes(transcript.text)
  proved require found.fits(self, transcript), taken_in <= @reach()
  claim @belongs_to(found.ending.applied_to(transcript.text))
  claim @shields_raw_strokes(found.ending.applied_to(transcript.text))
  claim result.turns(self, old self) and @remembers(old self, transcript.text)
  claim @strokes == (old @strokes + [stroke]).last_items(max(longest - 1, 0))
  claim @follows(old self, taken_in, found.pen)

  // The next stroke is the last of any entry that it completes, so it needs one fewer than that.
  dropped = (@strokes.size + 2 - longest).clamp(0, @strokes.size + 1)
  gone = min(dropped, @strokes.size)
  last_start = @strokes.size - taken_in
  rewind = Rewind {
    strokes: @strokes[..gone],
    starts: @starts[..gone],
    ways_back: @ways_back[..gone],
    replaced: @starts[(last_start + 1).clamp(gone, @starts.size)..],
    pen: @pen,
  }

  spec text = found.ending.applied_to(transcript.text)
  pen = found.pen.trimmed()
  prove is_at_end(pen, text)
  prove pen.shields_all(text)

  @strokes.push(stroke)
  @starts.push(replace(edit @pen, pen))
  @ways_back.push(transcript.way_back_from(found.ending))
  @starts[last_start + 1..].fill(none)
  @strokes.remove_range(0, dropped)
  @starts.remove_range(0, dropped)
  @ways_back.remove_range(0, dropped)

  // Each start that's left is the one it was, up to `last_start`.
  prove every i in 0..@reach() {
    @starts[i]
      == if dropped + i <= last_start {
        (old self).pen_before(old @reach() - dropped - i)
      } else {
        none
      }
  }

  rewind
}

// Makes the window as it was before its last stroke.
pub fn Window.go_back(edit self, rewind: Rewind, earlier: ProofOnly<Window>) {
  proved require rewind.turns(self, earlier)
  claim identical(self, earlier)

  kept = max(@strokes.size - 1, 0)
  self = Window {
    strokes: rewind.strokes + @strokes[..kept],
    starts: rewind.starts + @starts[..kept - rewind.replaced.size] + rewind.replaced,
    ways_back: rewind.ways_back + @ways_back[..kept],
    pen: rewind.pen,
  }
}

// What's written for a new stroke and the `back` before it. The pen's ending is for the text as it
// was just before them, and `ending` makes the same of the text as it is now.
data Match { back: Size, pen: Pen, ending: Ending }

// Returns the pen from before the last `back` strokes, if a translation can begin there.
fn Window.pen_at(self, back: Size) -> read Pen? {
  proved require back <= @reach()

  if back == 0 { @pen } else { @starts[@starts.size - back] }
}

fn Window.raw(self, stroke: Stroke, transcript: Transcript) -> Match {
  proved require @belongs_to(transcript.text), @shields_raw_strokes(transcript.text)
  claim result.fits(self, transcript) and result.back == 0
  claim result.pen == @pen.after_raw(raw_form(stroke)) and result.ending == result.pen.ending

  pen = @pen.after_raw(raw_form(stroke))
  Match { back: 0, pen, ending: pen.ending }
}

// Finds the longest entry that ends the strokes, which are the window's and a new one. It passes
// over any entry that would change final text.
fn Window.longest_entry(
  self,
  strokes: [Stroke],
  dictionary: Dictionary,
  transcript: Transcript,
) -> Match? {
  proved require strokes.size == @reach() + 1, strokes == @strokes + [strokes[@reach()]]
  proved require @belongs_to(transcript.text), @shields_raw_strokes(transcript.text)
  spec press = Press { window: self, stroke: strokes[@reach()], dictionary, transcript }
  claim if result is some(found) {
    found.fits(self, transcript)
      and press.entry(found.back) == found.pen
      and press.has_no_longer_entry(found.back)
  } else {
    press.has_no_entry()
  }

  claim if dictionary.translation([press.stroke]) is not none { result is not none }

  for back in reverse 0..strokes.size {
    invariant every further in back..strokes.size { press.entry(further) is none }
    invariant back > 0 or dictionary.translation([press.stroke]) is none

    if @pen_at(back) is none { continue }
    translation = dictionary.translation(strokes[@strokes.size - back..]) else continue
    return @write(back, translation, transcript) else continue
  }

  none
}

// Does the same for the fold that takes in the most strokes.
fn Window.best_fold(
  self,
  strokes: [Stroke],
  dictionary: Dictionary,
  transcript: Transcript,
) -> Match? {
  proved require strokes.size == @reach() + 1, strokes == @strokes + [strokes[@reach()]]
  proved require @belongs_to(transcript.text), @shields_raw_strokes(transcript.text)
  spec press = Press { window: self, stroke: strokes[@reach()], dictionary, transcript }
  claim if result is some(found) {
    found.fits(self, transcript) and any fold: Fold {
      press.folded(found.back, fold) == found.pen and press.has_no_better_fold(found.back, fold)
    }
  } else {
    press.has_no_fold()
  }

  for back in reverse 0..strokes.size {
    invariant every further in back..strokes.size {
      every fold: Fold { press.folded(further, fold) is none }
    }

    if @pen_at(back) is none { continue }
    for rank, fold in Fold.all {
      invariant every other: Fold {
        if Int(other) < rank { press.folded(back, other) is none }
      }

      prove Int(fold) == rank
      translation = fold.translation(strokes[@strokes.size - back..], dictionary) else continue
      found = @write(back, translation, transcript) else continue
      return found
    }
  }

  none
}

// Writes the translation in place of the last `back` strokes, if it can. This is the first of
// the three steps that fit final text, which fitting.stet describes.
fn Window.write(self, back: Size, translation: [Piece], transcript: Transcript) -> Match? {
  proved require back <= @reach()
  proved require @belongs_to(transcript.text), @shields_raw_strokes(transcript.text)
  claim result?.pen == @written(back, translation, transcript)
  claim if result is some(found) { found.back == back and found.fits(self, transcript) }

  // Final text can't rule out a translation that begins at the end of the text.
  claim if back == 0 { result is not none }

  pen = try @pen_for(back, translation, transcript)
  spec earlier = @text_before(back, transcript.text)

  // The usual spelling may repeat a change that the final text already has.
  usual = @in_place_of(back, pen.after(translation), proof_only(transcript.text))
  if transcript.allows(usual.ending) { return usual }

  // A misspelled suffix is better than none, so the pen now leaves out changes as it has to.
  fitted = @in_place_of(
    back,
    pen.after(translation, transcript.final_from(pen.ending.at)),
    proof_only(transcript.text),
  )

  if transcript.allows(fitted.ending) { fitted } else { none }
}

// Returns the pen from just before the last `back` strokes, with enough text for the translation.
fn Window.pen_for(self, back: Size, translation: [Piece], transcript: Transcript) -> Pen? {
  proved require back <= @reach()
  proved require @belongs_to(transcript.text), @shields_raw_strokes(transcript.text)
  spec earlier = @str_before(back, transcript.text)
  claim (result is none) == (@pen_before(back) is none)
  claim if @pen_before(back) is some(pen) { result == pen.ready_for(translation, earlier) }
  claim if result is some(pen) {
    is_at_end(pen, @text_before(back, transcript.text))
      and pen.shields_all(@text_before(back, transcript.text))
  }

  pen = try @pen_at(back)
  if not closes_up(translation) { return pen }

  // The text from then is the transcript, with this ending.
  ending = @in_place_of(back, pen, proof_only(transcript.text)).ending
  pen.widened(translation, transcript.text[..ending.at], ending.text, proof_only(earlier))
}

// A pen keeps only the end of its text. If the last `back` strokes changed any before that, the
// match's ending puts it back.
fn Window.in_place_of(self, back: Size, take pen: Pen, text: ProofOnly<Text>) -> Match {
  proved require back <= @reach(),
    @belongs_to(text),
    @text_before(back, text).is_boundary(pen.ending.at)
  claim result.back == back and result.pen == pen and result.is_in_place(self, text)

  var ending = pen.ending
  for later in reverse 0..back {
    // Each pass moves the ending on by a stroke, to the text from before the last `later` of them.
    // It always makes the same text of that.
    invariant ending.applied_to(@text_before(later, text))
      == pen.ending.applied_to(@text_before(back, text))

    ending =
      @ways_back[@ways_back.size - 1 - later].then(ending, proof_only(@text_before(later, text)))
  }

  Match { back, pen, ending }
}
