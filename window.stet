// Finds the longest entry that a new stroke completes, or else the best fold.
//
// An entry may only begin where an earlier translation began, so it replaces whole translations.
// That gives the same text as reading all of the strokes from the left, and taking the longest
// entry at each place. A fold is only a guess, so it leaves those places as a raw stroke would.

import ./dictionary { Dictionary }
import ./fold { Fold, makes_nothing }
import ./notation { Piece }
import ./pen { Pen, closes_up }
import ./stroke { Stroke, raw_form }
import ./transcript { Ending, Transcript, WayBack }

// The last few strokes, which a later one could still make into a longer entry.
pub type Window {
  pub readonly strokes: List<Stroke> = [],
  // For each stroke where a translation can begin, the pen as it was just before.
  starts: List<Pen?> = [],
  // For each stroke, the way back to the text from just before it.
  ways_back: List<WayBack> = [],
  pub readonly pen: Pen = Pen.new(),
} where starts.size == strokes.size and ways_back.size == strokes.size

// What a stroke took out of the window, which is all that's needed to get the earlier one back. The
// undo history has one for each stroke, and a whole window is as long as the longest entry.
pub type Rewind {
  // The strokes that went out of reach, with their starts and their ways back.
  strokes: List<Stroke>,
  starts: List<Pen?>,
  ways_back: List<WayBack>,
  // The starts of the strokes that are still in reach, and that the stroke's entry took in.
  replaced: List<Pen?>,
  pen: Pen,
} where starts.size == strokes.size and ways_back.size == strokes.size

// Says that this turns the later window back into the earlier one.
pub spec fn Rewind.turns(self, later: Window, earlier: Window) -> Bool {
  kept = max(later.reach() - 1, 0)
  @replaced.size <= kept
    and earlier.strokes == @strokes + later.strokes[..kept]
    and earlier.starts == @starts + later.starts[..kept - @replaced.size] + @replaced
    and earlier.ways_back == @ways_back + later.ways_back[..kept]
    and earlier.pen == @pen
}

// The text as it was just before the stroke at this index, or past the last one, as it is now.
spec fn Window.version(self, index: Int, now: [u8]) -> [u8] {
  if 0 <= index < @ways_back.size { @ways_back[index].whole_text.bytes } else { now }
}

// The same, as text and not as bytes.
spec fn Window.text_version(self, index: Int, now: Str) -> Str {
  if 0 <= index < @ways_back.size { @ways_back[index].whole_text } else { now }
}

// The same for the pen, if a translation can begin there.
spec fn Window.start(self, index: Int) -> Pen? {
  if 0 <= index < @starts.size { @starts[index] } else { @pen }
}

// Says that the ways back lead from this text to each earlier version of it, and that every pen is
// at the end of its own version.
pub spec fn Window.belongs_to(self, text: [u8]) -> Bool {
  is_at_end(@pen, text) and every index in 0..@reach() {
    @ways_back[index].leads_from(@version(index + 1, text))
      and if @starts[index] is some(pen) { is_at_end(pen, @ways_back[index].whole_text) }
  }
}

spec fn is_at_end(pen: Pen, text: [u8]) -> Bool {
  text.is_boundary(pen.ending.at)
    and text[pen.ending.at..] == pen.ending.text.bytes
    and (pen.ending.at == 0 or not pen.ending.text.is_empty())
}

// Says that no pen, now or from earlier, has let a key follow any of its raw strokes.
pub spec fn Window.shields_raw_strokes(self, text: [u8]) -> Bool {
  opaque
  @pen.shields_all(text) and every index in 0..@reach() {
    if @starts[index] is some(pen) { pen.shields_all(@ways_back[index].whole_text) }
  }
}

// The pen once it has written the translation in place of the strokes from `first` on. It's none if
// no translation can begin there, or if that would change final text.
spec fn Window.written(self, first: Int, translation: [Piece], transcript: Transcript) -> Pen? {
  pen = (try @start(first)).ready_for(translation, @text_version(first, transcript.text))
  earlier = @version(first, transcript.text)
  usual = pen.after(translation)
  if transcript.keeps_final_text(usual.ending.applied_to(earlier)) { return usual }

  fitted = pen.after(translation, transcript.final_from(pen.ending.at))
  if transcript.keeps_final_text(fitted.ending.applied_to(earlier)) { fitted } else { none }
}

// The same for the entry of the strokes from `first` on, which are the window's and a new one.
spec fn Window.entry_at(
  self,
  first: Int,
  strokes: [Stroke],
  dictionary: Dictionary,
  transcript: Transcript,
) -> Pen? {
  if not 0 <= first < strokes.size { return none }
  @written(first, try dictionary.translation(strokes[first..]), transcript)
}

// The same for one of their folds.
spec fn Window.fold_at(
  self,
  first: Int,
  fold: Fold,
  strokes: [Stroke],
  dictionary: Dictionary,
  transcript: Transcript,
) -> Pen? {
  if not 0 <= first < strokes.size { return none }
  @written(first, try fold.translation(strokes[first..], dictionary), transcript)
}

// How many of the latest strokes an entry can still take in.
pub spec fn Window.reach(self) -> Int { @strokes.size }

// The pen as it was before the last `back` strokes, if a translation can begin there.
pub spec fn Window.pen_before(self, back: Int) -> Pen? {
  if back == 0 { @pen } else if 0 < back <= @reach() { @starts[@reach() - back] } else { none }
}

// The text as it was before the last `back` strokes.
pub spec fn Window.text_before(self, back: Int, now: [u8]) -> [u8] {
  @version(@reach() - back, now)
}

// The pen once it has written the entry for the last `back` strokes and this one, if it can.
pub spec fn Window.completed(
  self,
  back: Int,
  stroke: Stroke,
  dictionary: Dictionary,
  transcript: Transcript,
) -> Pen? {
  @entry_at(@reach() - back, @strokes + [stroke], dictionary, transcript)
}

// Says that the stroke completes no entry that takes in more than `back` earlier strokes.
pub spec fn Window.completes_none_beyond(
  self,
  back: Int,
  stroke: Stroke,
  dictionary: Dictionary,
  transcript: Transcript,
) -> Bool {
  every further in back + 1..=@reach() {
    @completed(further, stroke, dictionary, transcript) is none
  }
}

// The pen once it has written the fold of the last `back` strokes and this one, if it can.
pub spec fn Window.folded(
  self,
  back: Int,
  fold: Fold,
  stroke: Stroke,
  dictionary: Dictionary,
  transcript: Transcript,
) -> Pen? {
  @fold_at(@reach() - back, fold, @strokes + [stroke], dictionary, transcript)
}

// Says that the stroke makes no fold that takes in more than `back` earlier strokes, and none that
// takes in as many with a key that comes before `fold`.
pub spec fn Window.folds_none_better(
  self,
  back: Int,
  fold: Fold,
  stroke: Stroke,
  dictionary: Dictionary,
  transcript: Transcript,
) -> Bool {
  every further in 0..=@reach() {
    every other: Fold {
      if further > back or (further == back and Int(other) < Int(fold)) {
        @folded(further, other, stroke, dictionary, transcript) is none
      }
    }
  }
}

// Says that this is the earlier window, once `pen` has written the last `back` of its strokes and a
// new one as a single translation. All of the translations before that one begin where they did.
pub spec fn Window.follows(self, earlier: Window, back: Int, pen: Pen) -> Bool {
  @pen.carries_on(pen) and @keeps_starts(earlier, back)
}

pub spec fn Window.keeps_starts(self, earlier: Window, back: Int) -> Bool {
  every count in 1..=@reach() {
    @pen_before(count) == if count <= back { none } else { earlier.pen_before(count - 1) }
  }
}

// Says that this has the text from before each of its strokes, given the window and the text from
// before its last one.
pub spec fn Window.remembers(self, earlier: Window, text: [u8]) -> Bool {
  every count in 1..=@reach() {
    @text_before(count, []) == earlier.text_before(count - 1, text)
  }
}

pub fn Window.new() -> Window { Window {} }

// Takes one more stroke, and returns how the transcript should then end, and the way back.
pub fn Window.advance(
  edit self,
  stroke: Stroke,
  dictionary: Dictionary,
  transcript: Transcript,
) -> (Ending, Rewind) {
  proved require @belongs_to(transcript.text), @shields_raw_strokes(transcript.text)
  spec earlier = old self
  claim transcript.text.is_boundary(result.0.at) and transcript.allows(result.0)
  claim @belongs_to(result.0.applied_to(transcript.text))
  claim @shields_raw_strokes(result.0.applied_to(transcript.text))
  claim result.1.turns(self, earlier)
  claim @remembers(earlier, transcript.text)

  // The window keeps the latest strokes, and enough of them for the longest entry.
  claim @strokes == (earlier.strokes + [stroke]).last_items(max(dictionary.longest - 1, 0))

  // The longest entry that the stroke completes is written, or else its best fold or raw form.
  claim every back in 0..=earlier.reach() {
    if earlier.completed(back, stroke, dictionary, transcript) is some(pen)
        and earlier.completes_none_beyond(back, stroke, dictionary, transcript) {
      result.0.applied_to(transcript.text)
          == pen.ending.applied_to(earlier.text_before(back, transcript.text))
        and @follows(earlier, back, pen)
    }
  }

  claim every back in 0..=earlier.reach() {
    every fold: Fold {
      if earlier.completes_none_beyond(-1, stroke, dictionary, transcript)
          and earlier.folded(back, fold, stroke, dictionary, transcript) is some(pen)
          and earlier.folds_none_better(back, fold, stroke, dictionary, transcript) {
        result.0.applied_to(transcript.text)
            == pen.ending.applied_to(earlier.text_before(back, transcript.text))
          and @follows(earlier, 0, pen)
      }
    }
  }

  claim if earlier.completes_none_beyond(-1, stroke, dictionary, transcript)
      and earlier.folds_none_better(-1, :z, stroke, dictionary, transcript) {
    pen = earlier.pen.after_raw(raw_form(stroke))
    result.0 == pen.ending and @follows(earlier, 0, pen)
  }

  claim if earlier.completes_none_beyond(-1, stroke, dictionary, transcript) {
    @keeps_starts(earlier, 0)
  }

  claim if dictionary.translation([stroke]) is not none {
    not earlier.completes_none_beyond(-1, stroke, dictionary, transcript)
  }

  claim if makes_nothing(stroke, dictionary) {
    earlier.completes_none_beyond(-1, stroke, dictionary, transcript)
      and earlier.folds_none_better(-1, :z, stroke, dictionary, transcript)
  }

  strokes = @strokes + [stroke]
  prove every back in 0..=@reach() {
    @completed(back, stroke, dictionary, transcript)
      == @entry_at(@reach() - back, strokes, dictionary, transcript)
  }

  prove every back in 0..=@reach() {
    every fold: Fold {
      @folded(back, fold, stroke, dictionary, transcript)
        == @fold_at(@reach() - back, fold, strokes, dictionary, transcript)
    }
  }

  entry = @longest_entry(strokes, dictionary, transcript)

  // Only an entry stops later ones from beginning at the strokes that it takes in.
  last_start = entry?.first else @strokes.size
  found = entry else @best_fold(strokes, dictionary, transcript) else @raw(stroke, transcript)
  rewind = @record(stroke, found, last_start, dictionary.longest, transcript)
  (found.ending, rewind)
}

// Adds the stroke, with what was written for it. No translation can then begin after `last_start`,
// until the next stroke.
fn Window.record(
  edit self,
  stroke: Stroke,
  found: Match,
  last_start: Size,
  longest: Size,
  transcript: Transcript,
) -> Rewind {
  proved require @belongs_to(transcript.text), @shields_raw_strokes(transcript.text)
  proved require found.fits(self, transcript), last_start <= @reach()
  claim @belongs_to(found.ending.applied_to(transcript.text))
  claim @shields_raw_strokes(found.ending.applied_to(transcript.text))
  claim result.turns(self, old self) and @remembers(old self, transcript.text)
  claim @strokes == (old @strokes + [stroke]).last_items(max(longest - 1, 0))
  claim @follows(old self, old @reach() - last_start, found.pen)

  // The next stroke is the last of any entry that it completes, so it needs one fewer than that.
  dropped = (@strokes.size + 2 - longest).clamp(0, @strokes.size + 1)
  gone = min(dropped, @strokes.size)
  rewind = Rewind {
    strokes: @strokes[..gone],
    starts: @starts[..gone],
    ways_back: @ways_back[..gone],
    replaced: @starts[(last_start + 1).clamp(gone, @starts.size)..],
    pen: @pen,
  }

  spec text = found.ending.applied_to(transcript.text)
  pen = found.pen.trimmed()
  prove is_at_end(pen, text)
  prove pen.shields_all(text)

  @strokes.push(stroke)
  @starts.push(replace(edit @pen, pen))
  @ways_back.push(transcript.way_back_from(found.ending))
  @starts[last_start + 1..].fill(none)
  @strokes.remove_range(0, dropped)
  @starts.remove_range(0, dropped)
  @ways_back.remove_range(0, dropped)

  // Each start that's left is the one it was, up to `last_start`.
  prove every i in 0..@reach() {
    @starts[i] == if dropped + i <= last_start { (old self).start(dropped + i) } else { none }
  }

  rewind
}

// Makes the window as it was before its last stroke.
pub fn Window.go_back(edit self, rewind: Rewind, earlier: ProofOnly<Window>) {
  proved require rewind.turns(self, earlier)
  claim identical(self, earlier)

  kept = max(@strokes.size - 1, 0)
  self = Window {
    strokes: rewind.strokes + @strokes[..kept],
    starts: rewind.starts + @starts[..kept - rewind.replaced.size] + rewind.replaced,
    ways_back: rewind.ways_back + @ways_back[..kept],
    pen: rewind.pen,
  }
}

// What's written for the strokes from `first` on. The pen's ending is for the text as it was just
// before them, and `ending` makes the same of the text as it is now.
data Match { first: Size, pen: Pen, ending: Ending }

// Says that the match's two endings give the same text, and that the transcript can take it.
spec fn Match.fits(self, window: Window, transcript: Transcript) -> Bool {
  earlier = window.version(@first, transcript.text)
  @is_in_place(window, transcript.text)
    and transcript.keeps_final_text(@ending.applied_to(transcript.text))
    and earlier.is_boundary(@pen.ending.at)
    and (@pen.ending.at == 0 or not @pen.ending.text.is_empty())
    and @pen.shields_all(earlier)
}

spec fn Match.is_in_place(self, window: Window, text: [u8]) -> Bool {
  @first <= window.reach()
    and text.is_boundary(@ending.at)
    and @ending.applied_to(text) == @pen.ending.applied_to(window.version(@first, text))
}

fn Window.pen_at(self, index: Size) -> read Pen? {
  if index < @starts.size { @starts[index] } else { @pen }
}

fn Window.raw(self, stroke: Stroke, transcript: Transcript) -> Match {
  proved require @belongs_to(transcript.text), @shields_raw_strokes(transcript.text)
  claim result.fits(self, transcript) and result.first == @reach()
  claim result.pen == @pen.after_raw(raw_form(stroke)) and result.ending == result.pen.ending

  pen = @pen.after_raw(raw_form(stroke))
  Match { first: @strokes.size, pen, ending: pen.ending }
}

// Finds the longest entry that ends the strokes, which are the window's and a new one. It passes
// over any entry that would change final text.
fn Window.longest_entry(
  self,
  strokes: [Stroke],
  dictionary: Dictionary,
  transcript: Transcript,
) -> Match? {
  proved require strokes.size == @reach() + 1
  proved require @belongs_to(transcript.text), @shields_raw_strokes(transcript.text)
  claim if result is some(found) {
    found.fits(self, transcript)
      and @entry_at(found.first, strokes, dictionary, transcript) == found.pen
  }

  claim every longer in 0..(result?.first else strokes.size) {
    @entry_at(longer, strokes, dictionary, transcript) is none
  }

  claim if dictionary.translation(strokes[@reach()..]) is not none { result is not none }

  for first in 0..strokes.size {
    invariant every longer in 0..first {
      @entry_at(longer, strokes, dictionary, transcript) is none
    }

    invariant first <= @reach() or dictionary.translation(strokes[@reach()..]) is none

    if @pen_at(first) is none { continue }
    translation = dictionary.translation(strokes[first..]) else continue
    return @write(first, translation, transcript) else continue
  }

  none
}

// Does the same for the fold that takes in the most strokes.
fn Window.best_fold(
  self,
  strokes: [Stroke],
  dictionary: Dictionary,
  transcript: Transcript,
) -> Match? {
  proved require strokes.size == @reach() + 1
  proved require @belongs_to(transcript.text), @shields_raw_strokes(transcript.text)
  claim if result is some(found) {
    found.fits(self, transcript) and any fold: Fold {
      @fold_at(found.first, fold, strokes, dictionary, transcript) == found.pen
        and every other: Fold {
          if Int(other) < Int(fold) {
            @fold_at(found.first, other, strokes, dictionary, transcript) is none
          }
        }
    }
  }

  claim every longer in 0..(result?.first else strokes.size) {
    every fold: Fold {
      @fold_at(longer, fold, strokes, dictionary, transcript) is none
    }
  }

  for first in 0..strokes.size {
    invariant every longer in 0..first {
      every fold: Fold {
        @fold_at(longer, fold, strokes, dictionary, transcript) is none
      }
    }

    if @pen_at(first) is none { continue }
    for rank, fold in Fold.all {
      invariant every other: Fold {
        if Int(other) < rank {
          @fold_at(first, other, strokes, dictionary, transcript) is none
        }
      }

      prove Int(fold) == rank
      translation = fold.translation(strokes[first..], dictionary) else continue
      found = @write(first, translation, transcript) else continue
      return found
    }
  }

  none
}

// Writes the translation in place of the strokes from `first` on, if it can. This is the first of
// the three steps that fit final text, which fitting.stet describes.
fn Window.write(self, first: Size, translation: [Piece], transcript: Transcript) -> Match? {
  proved require first <= @reach()
  proved require @belongs_to(transcript.text), @shields_raw_strokes(transcript.text)
  claim result?.pen == @written(first, translation, transcript)
  claim if result is some(found) { found.first == first and found.fits(self, transcript) }

  // Final text can't rule out a translation that begins at the end of the text.
  claim if first == @reach() { result is not none }

  pen = try @pen_for(first, translation, transcript)
  spec earlier = @version(first, transcript.text)

  // The usual spelling may repeat a change that the final text already has.
  usual = @in_place_of(first, pen.after(translation), proof_only(transcript.text))
  if transcript.allows(usual.ending) { return usual }

  // A misspelled suffix is better than none, so the pen now leaves out changes as it has to.
  fitted = @in_place_of(
    first,
    pen.after(translation, transcript.final_from(pen.ending.at)),
    proof_only(transcript.text),
  )

  if transcript.allows(fitted.ending) { fitted } else { none }
}

// Returns the pen from just before the strokes from `first` on, with enough text for the
// translation.
fn Window.pen_for(self, first: Size, translation: [Piece], transcript: Transcript) -> Pen? {
  proved require first <= @reach()
  proved require @belongs_to(transcript.text), @shields_raw_strokes(transcript.text)
  spec earlier = @text_version(first, transcript.text)
  claim (result is none) == (@start(first) is none)
  claim if @start(first) is some(pen) { result == pen.ready_for(translation, earlier) }
  claim if result is some(pen) {
    is_at_end(pen, @version(first, transcript.text))
      and pen.shields_all(@version(first, transcript.text))
  }

  pen = try @pen_at(first)
  if not closes_up(translation) { return pen }

  // The text from then is the transcript, with this ending.
  ending = @in_place_of(first, pen, proof_only(transcript.text)).ending
  pen.widened(translation, transcript.text[..ending.at], ending.text, proof_only(earlier))
}

// A pen keeps only the end of its text. If the strokes from `first` on changed any before that, the
// match's ending puts it back.
fn Window.in_place_of(self, first: Size, take pen: Pen, text: ProofOnly<Text>) -> Match {
  proved require first <= @reach(),
    @belongs_to(text),
    @version(first, text).is_boundary(pen.ending.at)
  claim result.first == first and result.pen == pen and result.is_in_place(self, text)

  var ending = pen.ending
  for index in first..@ways_back.size {
    // The ending is for a later version each time, and always makes the same text of it.
    invariant ending.applied_to(@version(index, text))
      == pen.ending.applied_to(@version(first, text))

    ending = @ways_back[index].then(ending, proof_only(@version(index + 1, text)))
  }

  Match { first, pen, ending }
}
