// Finds the longest entry that a new stroke completes, or else the best fold.
//
// An entry may only begin where an earlier translation began, so it replaces whole translations.
// That gives the same text as reading all of the strokes from the left, and taking the longest
// entry at each place. A fold is only a guess, so it leaves those places as a raw stroke would.

import ./dictionary { Dictionary }
import ./fold { Fold }
import ./notation { Piece }
import ./pen { Pen, still_shields_all }
import ./stroke { Stroke, raw_form }
import ./transcript { Ending, Transcript, WayBack }

// The last few strokes, which a later one could still make into a longer entry.
pub type Window {
  pub readonly strokes: List<Stroke> = [],
  // For each stroke where a translation can begin, the pen as it was just before.
  starts: List<Pen?> = [],
  // For each stroke, the way back to the text from just before it.
  ways_back: List<WayBack> = [],
  pub readonly pen: Pen = Pen.new(),
} where starts.size == strokes.size and ways_back.size == strokes.size

// What a stroke took out of the window, which is all that's needed to get the earlier one back. The
// undo history has one for each stroke, and a whole window is as long as the longest entry.
pub type Rewind {
  // The strokes that went out of reach, with their starts and their ways back.
  strokes: List<Stroke>,
  starts: List<Pen?>,
  ways_back: List<WayBack>,
  // The starts of the strokes that are still in reach, and that the stroke's entry took in.
  replaced: List<Pen?>,
  pen: Pen,
} where starts.size == strokes.size and ways_back.size == strokes.size

// Says that this turns the later window back into the earlier one.
pub spec fn Rewind.turns(self, later: Window, earlier: Window) -> Bool {
  kept = max(later.reach() - 1, 0)
  @replaced.size <= kept
    and earlier.strokes == @strokes + later.strokes[..kept]
    and earlier.starts == @starts + later.starts[..kept - @replaced.size] + @replaced
    and earlier.ways_back == @ways_back + later.ways_back[..kept]
    and earlier.pen == @pen
}

// The text as it was just before the stroke at this index, or past the last one, as it is now.
spec fn Window.version(self, index: Int, now: [u8]) -> [u8] {
  if 0 <= index < @ways_back.size { @ways_back[index].whole_text.bytes } else { now }
}

// The same for the pen, if a translation began there.
spec fn Window.start(self, index: Int) -> Pen? {
  if 0 <= index < @starts.size { @starts[index] } else { @pen }
}

// Says that the ways back lead from this text to each earlier version of it, and that every pen is
// at the end of its own version.
pub spec fn Window.belongs_to(self, text: [u8]) -> Bool {
  is_at_end(@pen, text) and every index in 0..@reach() {
    @ways_back[index].leads_from(@version(index + 1, text))
      and if @starts[index] is some(pen) { is_at_end(pen, @ways_back[index].whole_text) }
  }
}

spec fn is_at_end(pen: Pen, text: [u8]) -> Bool {
  text.is_boundary(pen.ending.at)
    and text[pen.ending.at..] == pen.ending.text.bytes
    and (pen.ending.at == 0 or not pen.ending.text.is_empty())
}

// Says that no pen, now or from earlier, has let a key follow any of its raw strokes.
pub spec fn Window.shields_raw_strokes(self, text: [u8]) -> Bool {
  opaque
  @pen.shields_all(text) and every index in 0..@reach() {
    if @starts[index] is some(pen) { pen.shields_all(@ways_back[index].whole_text) }
  }
}

// The pen once it has written the translation in place of the strokes from `first` on. It's none if
// no translation began there, or if that would change final text.
spec fn Window.written(self, first: Int, translation: [Piece], transcript: Transcript) -> Pen? {
  pen = try @start(first)
  earlier = @version(first, transcript.text)
  usual = pen.after(translation)
  if transcript.keeps_final_text(usual.ending.applied_to(earlier)) { return usual }

  attached = pen.after(translation, transcript.final_from(pen.ending.at))
  if transcript.keeps_final_text(attached.ending.applied_to(earlier)) { attached } else { none }
}

// How many of the latest strokes an entry can still take in.
pub spec fn Window.reach(self) -> Int { @strokes.size }

// The pen as it was before the last `back` strokes, if a translation began there.
pub spec fn Window.pen_before(self, back: Int) -> Pen? {
  if back == 0 { @pen } else if 0 < back <= @reach() { @starts[@reach() - back] } else { none }
}

// The text as it was before the last `back` strokes.
pub spec fn Window.text_before(self, back: Int, now: [u8]) -> [u8] {
  @version(@reach() - back, now)
}

// The pen once it has written the entry for the last `back` strokes and this one, if it can.
pub spec fn Window.completed(
  self,
  back: Int,
  stroke: Stroke,
  dictionary: Dictionary,
  transcript: Transcript,
) -> Pen? {
  if not 0 <= back <= @reach() { return none }
  first = @reach() - back
  @written(first, try dictionary.translation(@strokes[first..] + [stroke]), transcript)
}

// Says that the stroke completes no entry that takes in more than `back` earlier strokes.
pub spec fn Window.completes_none_beyond(
  self,
  back: Int,
  stroke: Stroke,
  dictionary: Dictionary,
  transcript: Transcript,
) -> Bool {
  every further in back + 1..=@reach() {
    @completed(further, stroke, dictionary, transcript) is none
  }
}

// The pen once it has written the fold of the last `back` strokes and this one, if it can.
pub spec fn Window.folded(
  self,
  back: Int,
  fold: Fold,
  stroke: Stroke,
  dictionary: Dictionary,
  transcript: Transcript,
) -> Pen? {
  if not 0 <= back <= @reach() { return none }
  first = @reach() - back
  @written(first, try fold.translation(@strokes[first..] + [stroke], dictionary), transcript)
}

// Says that the stroke makes no fold that takes in more than `back` earlier strokes, and none that
// takes in as many with a key that comes before `fold`.
pub spec fn Window.folds_none_better(
  self,
  back: Int,
  fold: Fold,
  stroke: Stroke,
  dictionary: Dictionary,
  transcript: Transcript,
) -> Bool {
  every further in 0..=@reach() {
    every other: Fold {
      if further > back or (further == back and Int(other) < Int(fold)) {
        @folded(further, other, stroke, dictionary, transcript) is none
      }
    }
  }
}

// Says that this is the earlier window, once `pen` has written the last `back` of its strokes and a
// new one as a single translation. All of the translations before that one begin where they did.
pub spec fn Window.follows(self, earlier: Window, back: Int, pen: Pen) -> Bool {
  @pen.carries_on(pen) and every count in 1..=@reach() {
    @pen_before(count) == if count <= back { none } else { earlier.pen_before(count - 1) }
  }
}

// Says that this has the text from before each of its strokes, given the window and the text from
// before its last one.
pub spec fn Window.remembers(self, earlier: Window, text: [u8]) -> Bool {
  every count in 1..=@reach() {
    @text_before(count, []) == earlier.text_before(count - 1, text)
  }
}

pub fn Window.new() -> Window { Window {} }

// Takes one more stroke, and returns how the transcript should then end, and the way back.
pub fn Window.advance(
  edit self,
  stroke: Stroke,
  dictionary: Dictionary,
  transcript: Transcript,
) -> (Ending, Rewind) {
  proved require @belongs_to(transcript.text), @shields_raw_strokes(transcript.text)
  spec earlier = old self
  claim transcript.text.is_boundary(result.0.at) and transcript.allows(result.0)
  claim @belongs_to(result.0.applied_to(transcript.text))
  claim @shields_raw_strokes(result.0.applied_to(transcript.text))
  claim result.1.turns(self, earlier)
  claim @remembers(earlier, transcript.text)

  // The window keeps the latest strokes, and enough of them for the longest entry.
  claim @strokes == (earlier.strokes + [stroke]).last_items(max(dictionary.longest - 1, 0))

  // The longest entry that the stroke completes is written, or else its best fold or raw form.
  claim every back in 0..=earlier.reach() {
    if earlier.completed(back, stroke, dictionary, transcript) is some(pen)
        and earlier.completes_none_beyond(back, stroke, dictionary, transcript) {
      result.0.applied_to(transcript.text)
          == pen.ending.applied_to(earlier.text_before(back, transcript.text))
        and @follows(earlier, back, pen)
    }
  }

  claim every back in 0..=earlier.reach() {
    every fold: Fold {
      if earlier.completes_none_beyond(-1, stroke, dictionary, transcript)
          and earlier.folded(back, fold, stroke, dictionary, transcript) is some(pen)
          and earlier.folds_none_better(back, fold, stroke, dictionary, transcript) {
        result.0.applied_to(transcript.text)
            == pen.ending.applied_to(earlier.text_before(back, transcript.text))
          and @follows(earlier, 0, pen)
      }
    }
  }

  claim if earlier.completes_none_beyond(-1, stroke, dictionary, transcript)
      and earlier.folds_none_better(-1, :z, stroke, dictionary, transcript) {
    pen = earlier.pen.after_raw(raw_form(stroke))
    result.0 == pen.ending and @follows(earlier, 0, pen)
  }

  claim if dictionary.translation([stroke]) is not none {
    not earlier.completes_none_beyond(-1, stroke, dictionary, transcript)
  }

  strokes = @strokes + [stroke]
  entry = @longest_entry(strokes, dictionary, transcript)

  // Only an entry stops later ones from beginning at the strokes that it takes in.
  last_start = entry?.first else @strokes.size
  found = entry else @best_fold(strokes, dictionary, transcript) else @raw(stroke)
  spec start = @start(found.first) else @pen
  proof still_shields_all(start, found.pen, @version(found.first, transcript.text))

  // The next stroke is the last of any entry that it completes, so it needs one fewer than that.
  dropped = (strokes.size + 1 - dictionary.longest).clamp(0, strokes.size)
  gone = min(dropped, @strokes.size)
  rewind = Rewind {
    strokes: @strokes[..gone],
    starts: @starts[..gone],
    ways_back: @ways_back[..gone],
    replaced: @starts[(last_start + 1).clamp(gone, @starts.size)..],
    pen: @pen,
  }

  @strokes = strokes[dropped..]
  @starts.push(replace(edit @pen, found.pen.trimmed()))
  for index in last_start + 1..@starts.size { @starts[index] = none }
  @starts.remove_range(0, dropped)
  @ways_back.push(transcript.way_back_from(found.ending))
  @ways_back.remove_range(0, dropped)
  (found.ending, rewind)
}

// Makes the window as it was before its last stroke.
pub fn Window.go_back(edit self, rewind: Rewind, earlier: ProofOnly<Window>) {
  proved require rewind.turns(self, earlier)
  claim identical(self, earlier)

  kept = max(@strokes.size - 1, 0)
  self = Window {
    strokes: rewind.strokes + @strokes[..kept],
    starts: rewind.starts + @starts[..kept - rewind.replaced.size] + rewind.replaced,
    ways_back: rewind.ways_back + @ways_back[..kept],
    pen: rewind.pen,
  }
}

// What's written for the strokes from `first` on. The pen's ending is for the text as it was just
// before them, and `ending` makes the same of the text as it is now.
data Match { first: Size, pen: Pen, ending: Ending }

fn Window.pen_at(self, index: Size) -> read Pen? {
  if index < @starts.size { @starts[index] } else { @pen }
}

fn Window.raw(self, stroke: Stroke) -> Match {
  pen = @pen.after_raw(raw_form(stroke))
  Match { first: @strokes.size, pen, ending: pen.ending }
}

// Finds the longest entry that ends the strokes, which are the window's and a new one. It passes
// over any entry that would change final text.
fn Window.longest_entry(
  self,
  strokes: [Stroke],
  dictionary: Dictionary,
  transcript: Transcript,
) -> Match? {
  for first in 0..strokes.size {
    if @pen_at(first) is none { continue }
    translation = dictionary.translation(strokes[first..]) else continue
    return @write(first, translation, transcript) else continue
  }

  none
}

// Does the same for the fold that takes in the most strokes.
fn Window.best_fold(
  self,
  strokes: [Stroke],
  dictionary: Dictionary,
  transcript: Transcript,
) -> Match? {
  for first in 0..strokes.size {
    if @pen_at(first) is none { continue }
    for fold in Fold.all {
      translation = fold.translation(strokes[first..], dictionary) else continue
      return @write(first, translation, transcript) else continue
    }
  }

  none
}

// Writes the translation in place of the strokes from `first` on, if it can.
fn Window.write(self, first: Size, translation: [Piece], transcript: Transcript) -> Match? {
  pen = try @pen_at(first)

  // The usual spelling may repeat a change that the final text already has.
  respelled = @in_place_of(first, pen.after(translation))
  if transcript.allows(respelled.ending) { return respelled }

  // A misspelled suffix is better than none.
  plain = @in_place_of(first, pen.after(translation, transcript.final_from(pen.ending.at)))
  if transcript.allows(plain.ending) { plain } else { none }
}

// A pen keeps only the end of its text. If the strokes from `first` on changed any before that, the
// match's ending puts it back.
fn Window.in_place_of(self, first: Size, take pen: Pen) -> Match {
  var ending = pen.ending
  for index in first..@ways_back.size {
    earlier = @ways_back[index].ending
    if earlier.at < ending.at {
      ending = Ending { at: earlier.at, text: earlier.text[..ending.at - earlier.at] + ending.text }
    }
  }

  Match { first, pen, ending }
}
