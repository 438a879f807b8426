// Finds the longest entry that a new stroke completes, or else the best fold.
//
// An entry may only begin where an earlier translation began, so it replaces whole translations.
// That gives the same text as reading all of the strokes from the left, and taking the longest
// entry at each place. A fold is only a guess, so it leaves those places as a raw stroke would.

part window_specs

import ./dictionary { Dictionary }
import ./fold { Fold, makes_nothing }
import ./notation { Piece }
import ./pen { Pen, closes_up }
import ./stroke { Stroke, raw_form }
import ./transcript { Ending, Transcript, WayBack }

// The last few strokes, which a later one could still make into a longer entry.
pub type Window {
  pub readonly strokes: List<Stroke> = [],
  // For each stroke where a translation can begin, the pen as it was just before.
  starts: List<Pen?> = [],
  // For each stroke, the way back to the text from just before it.
  ways_back: List<WayBack> = [],
  pub readonly pen: Pen = Pen.new(),
} where starts.size == strokes.size and ways_back.size == strokes.size

// What a stroke took out of the window, which is all that's needed to get the earlier one back. The
// undo history has one for each stroke, and a whole window is as long as the longest entry.
pub type Rewind {
  // The strokes that went out of reach, with their starts and their ways back.
  strokes: List<Stroke>,
  starts: List<Pen?>,
  ways_back: List<WayBack>,
  // The starts of the strokes that are still in reach, and that the stroke's entry took in.
  replaced: List<Pen?>,
  pen: Pen,
} where starts.size == strokes.size and ways_back.size == strokes.size

pub fn Window.new() -> Window { Window {} }

// Takes one more stroke, and returns how the transcript should then end, and the way back.
pub fn Window.advance(
  edit self,
  stroke: Stroke,
  dictionary: Dictionary,
  transcript: Transcript,
) -> (Ending, Rewind) {
  proved require @belongs_to(transcript.text), @shields_raw_strokes(transcript.text)
  spec earlier = old self
  claim transcript.text.is_boundary(result.0.at) and transcript.allows(result.0)
  claim @belongs_to(result.0.applied_to(transcript.text))
  claim @shields_raw_strokes(result.0.applied_to(transcript.text))
  claim result.1.turns(self, earlier)
  claim @remembers(earlier, transcript.text)

  // The window keeps the latest strokes, and enough of them for the longest entry.
  claim @strokes == (earlier.strokes + [stroke]).last_items(max(dictionary.longest - 1, 0))

  // The longest entry that the stroke completes is written, or else its best fold or raw form.
  claim every back in 0..=earlier.reach() {
    if earlier.completed(back, stroke, dictionary, transcript) is some(pen)
        and earlier.completes_none_beyond(back, stroke, dictionary, transcript) {
      result.0.applied_to(transcript.text)
          == pen.ending.applied_to(earlier.text_before(back, transcript.text))
        and @follows(earlier, back, pen)
    }
  }

  claim every back in 0..=earlier.reach() {
    every fold: Fold {
      if earlier.completes_none_beyond(-1, stroke, dictionary, transcript)
          and earlier.folded(back, fold, stroke, dictionary, transcript) is some(pen)
          and earlier.folds_none_better(back, fold, stroke, dictionary, transcript) {
        result.0.applied_to(transcript.text)
            == pen.ending.applied_to(earlier.text_before(back, transcript.text))
          and @follows(earlier, 0, pen)
      }
    }
  }

  claim if earlier.completes_none_beyond(-1, stroke, dictionary, transcript)
      and earlier.folds_none_better(-1, :z, stroke, dictionary, transcript) {
    pen = earlier.pen.after_raw(raw_form(stroke))
    result.0 == pen.ending and @follows(earlier, 0, pen)
  }

  claim if earlier.completes_none_beyond(-1, stroke, dictionary, transcript) {
    @keeps_starts(earlier, 0)
  }

  claim if dictionary.translation([stroke]) is not none {
    not earlier.completes_none_beyond(-1, stroke, dictionary, transcript)
  }

  claim if makes_nothing(stroke, dictionary) {
    earlier.completes_none_beyond(-1, stroke, dictionary, transcript)
      and earlier.folds_none_better(-1, :z, stroke, dictionary, transcript)
  }

  strokes = @strokes + [stroke]
  prove every back in 0..=@reach() {
    @completed(back, stroke, dictionary, transcript)
      == @entry_at(@reach() - back, strokes, dictionary, transcript)
  }

  prove every back in 0..=@reach() {
    every fold: Fold {
      @folded(back, fold, stroke, dictionary, transcript)
        == @fold_at(@reach() - back, fold, strokes, dictionary, transcript)
    }
  }

  entry = @longest_entry(strokes, dictionary, transcript)

  // Only an entry stops later ones from beginning at the strokes that it takes in.
  last_start = entry?.first else @strokes.size
  found = entry else @best_fold(strokes, dictionary, transcript) else @raw(stroke, transcript)
  rewind = @record(stroke, found, last_start, dictionary.longest, transcript)
  (found.ending, rewind)
}

// Adds the stroke, with what was written for it. No translation can then begin after `last_start`,
// until the next stroke.
fn Window.record(
  edit self,
  stroke: Stroke,
  found: Match,
  last_start: Size,
  longest: Size,
  transcript: Transcript,
) -> Rewind {
  proved require @belongs_to(transcript.text), @shields_raw_strokes(transcript.text)
  proved require found.fits(self, transcript), last_start <= @reach()
  claim @belongs_to(found.ending.applied_to(transcript.text))
  claim @shields_raw_strokes(found.ending.applied_to(transcript.text))
  claim result.turns(self, old self) and @remembers(old self, transcript.text)
  claim @strokes == (old @strokes + [stroke]).last_items(max(longest - 1, 0))
  claim @follows(old self, old @reach() - last_start, found.pen)

  // The next stroke is the last of any entry that it completes, so it needs one fewer than that.
  dropped = (@strokes.size + 2 - longest).clamp(0, @strokes.size + 1)
  gone = min(dropped, @strokes.size)
  rewind = Rewind {
    strokes: @strokes[..gone],
    starts: @starts[..gone],
    ways_back: @ways_back[..gone],
    replaced: @starts[(last_start + 1).clamp(gone, @starts.size)..],
    pen: @pen,
  }

  spec text = found.ending.applied_to(transcript.text)
  pen = found.pen.trimmed()
  prove is_at_end(pen, text)
  prove pen.shields_all(text)

  @strokes.push(stroke)
  @starts.push(replace(edit @pen, pen))
  @ways_back.push(transcript.way_back_from(found.ending))
  @starts[last_start + 1..].fill(none)
  @strokes.remove_range(0, dropped)
  @starts.remove_range(0, dropped)
  @ways_back.remove_range(0, dropped)

  // Each start that's left is the one it was, up to `last_start`.
  prove every i in 0..@reach() {
    @starts[i] == if dropped + i <= last_start { (old self).start(dropped + i) } else { none }
  }

  rewind
}

// Makes the window as it was before its last stroke.
pub fn Window.go_back(edit self, rewind: Rewind, earlier: ProofOnly<Window>) {
  proved require rewind.turns(self, earlier)
  claim identical(self, earlier)

  kept = max(@strokes.size - 1, 0)
  self = Window {
    strokes: rewind.strokes + @strokes[..kept],
    starts: rewind.starts + @starts[..kept - rewind.replaced.size] + rewind.replaced,
    ways_back: rewind.ways_back + @ways_back[..kept],
    pen: rewind.pen,
  }
}

// What's written for the strokes from `first` on. The pen's ending is for the text as it was just
// before them, and `ending` makes the same of the text as it is now.
data Match { first: Size, pen: Pen, ending: Ending }

fn Window.pen_at(self, index: Size) -> read Pen? {
  if index < @starts.size { @starts[index] } else { @pen }
}

fn Window.raw(self, stroke: Stroke, transcript: Transcript) -> Match {
  proved require @belongs_to(transcript.text), @shields_raw_strokes(transcript.text)
  claim result.fits(self, transcript) and result.first == @reach()
  claim result.pen == @pen.after_raw(raw_form(stroke)) and result.ending == result.pen.ending

  pen = @pen.after_raw(raw_form(stroke))
  Match { first: @strokes.size, pen, ending: pen.ending }
}

// Finds the longest entry that ends the strokes, which are the window's and a new one. It passes
// over any entry that would change final text.
fn Window.longest_entry(
  self,
  strokes: [Stroke],
  dictionary: Dictionary,
  transcript: Transcript,
) -> Match? {
  proved require strokes.size == @reach() + 1
  proved require @belongs_to(transcript.text), @shields_raw_strokes(transcript.text)
  claim if result is some(found) {
    found.fits(self, transcript)
      and @entry_at(found.first, strokes, dictionary, transcript) == found.pen
  }

  claim every longer in 0..(result?.first else strokes.size) {
    @entry_at(longer, strokes, dictionary, transcript) is none
  }

  claim if dictionary.translation(strokes[@reach()..]) is not none { result is not none }

  for first in 0..strokes.size {
    invariant every longer in 0..first {
      @entry_at(longer, strokes, dictionary, transcript) is none
    }

    invariant first <= @reach() or dictionary.translation(strokes[@reach()..]) is none

    if @pen_at(first) is none { continue }
    translation = dictionary.translation(strokes[first..]) else continue
    return @write(first, translation, transcript) else continue
  }

  none
}

// Does the same for the fold that takes in the most strokes.
fn Window.best_fold(
  self,
  strokes: [Stroke],
  dictionary: Dictionary,
  transcript: Transcript,
) -> Match? {
  proved require strokes.size == @reach() + 1
  proved require @belongs_to(transcript.text), @shields_raw_strokes(transcript.text)
  claim if result is some(found) {
    found.fits(self, transcript) and any fold: Fold {
      @fold_at(found.first, fold, strokes, dictionary, transcript) == found.pen
        and every other: Fold {
          if Int(other) < Int(fold) {
            @fold_at(found.first, other, strokes, dictionary, transcript) is none
          }
        }
    }
  }

  claim every longer in 0..(result?.first else strokes.size) {
    every fold: Fold {
      @fold_at(longer, fold, strokes, dictionary, transcript) is none
    }
  }

  for first in 0..strokes.size {
    invariant every longer in 0..first {
      every fold: Fold {
        @fold_at(longer, fold, strokes, dictionary, transcript) is none
      }
    }

    if @pen_at(first) is none { continue }
    for rank, fold in Fold.all {
      invariant every other: Fold {
        if Int(other) < rank {
          @fold_at(first, other, strokes, dictionary, transcript) is none
        }
      }

      prove Int(fold) == rank
      translation = fold.translation(strokes[first..], dictionary) else continue
      found = @write(first, translation, transcript) else continue
      return found
    }
  }

  none
}

// Writes the translation in place of the strokes from `first` on, if it can. This is the first of
// the three steps that fit final text, which fitting.stet describes.
fn Window.write(self, first: Size, translation: [Piece], transcript: Transcript) -> Match? {
  proved require first <= @reach()
  proved require @belongs_to(transcript.text), @shields_raw_strokes(transcript.text)
  claim result?.pen == @written(first, translation, transcript)
  claim if result is some(found) { found.first == first and found.fits(self, transcript) }

  // Final text can't rule out a translation that begins at the end of the text.
  claim if first == @reach() { result is not none }

  pen = try @pen_for(first, translation, transcript)
  spec earlier = @version(first, transcript.text)

  // The usual spelling may repeat a change that the final text already has.
  usual = @in_place_of(first, pen.after(translation), proof_only(transcript.text))
  if transcript.allows(usual.ending) { return usual }

  // A misspelled suffix is better than none, so the pen now leaves out changes as it has to.
  fitted = @in_place_of(
    first,
    pen.after(translation, transcript.final_from(pen.ending.at)),
    proof_only(transcript.text),
  )

  if transcript.allows(fitted.ending) { fitted } else { none }
}

// Returns the pen from just before the strokes from `first` on, with enough text for the
// translation.
fn Window.pen_for(self, first: Size, translation: [Piece], transcript: Transcript) -> Pen? {
  proved require first <= @reach()
  proved require @belongs_to(transcript.text), @shields_raw_strokes(transcript.text)
  spec earlier = @text_version(first, transcript.text)
  claim (result is none) == (@start(first) is none)
  claim if @start(first) is some(pen) { result == pen.ready_for(translation, earlier) }
  claim if result is some(pen) {
    is_at_end(pen, @version(first, transcript.text))
      and pen.shields_all(@version(first, transcript.text))
  }

  pen = try @pen_at(first)
  if not closes_up(translation) { return pen }

  // The text from then is the transcript, with this ending.
  ending = @in_place_of(first, pen, proof_only(transcript.text)).ending
  pen.widened(translation, transcript.text[..ending.at], ending.text, proof_only(earlier))
}

// A pen keeps only the end of its text. If the strokes from `first` on changed any before that, the
// match's ending puts it back.
fn Window.in_place_of(self, first: Size, take pen: Pen, text: ProofOnly<Text>) -> Match {
  proved require first <= @reach(),
    @belongs_to(text),
    @version(first, text).is_boundary(pen.ending.at)
  claim result.first == first and result.pen == pen and result.is_in_place(self, text)

  var ending = pen.ending
  for index in first..@ways_back.size {
    // The ending is for a later version each time, and always makes the same text of it.
    invariant ending.applied_to(@version(index, text))
      == pen.ending.applied_to(@version(first, text))

    ending = @ways_back[index].then(ending, proof_only(@version(index + 1, text)))
  }

  Match { first, pen, ending }
}
