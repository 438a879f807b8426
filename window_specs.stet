// The terms that the claims on a window use. None of this is built.

part of window

// Says that this turns the later window back into the earlier one.
pub spec fn Rewind.turns(self, later: Window, earlier: Window) -> Bool {
  kept = max(later.reach() - 1, 0)
  @replaced.size <= kept
    and earlier.strokes == @strokes + later.strokes[..kept]
    and earlier.starts == @starts + later.starts[..kept - @replaced.size] + @replaced
    and earlier.ways_back == @ways_back + later.ways_back[..kept]
    and earlier.pen == @pen
}

// The text as it was just before the stroke at this index, or past the last one, as it is now.
spec fn Window.version(self, index: Int, now: [u8]) -> [u8] {
  if 0 <= index < @ways_back.size { @ways_back[index].whole_text.bytes } else { now }
}

// The same, as text and not as bytes.
spec fn Window.text_version(self, index: Int, now: Str) -> Str {
  if 0 <= index < @ways_back.size { @ways_back[index].whole_text } else { now }
}

// The same for the pen, if a translation can begin there.
spec fn Window.start(self, index: Int) -> Pen? {
  if 0 <= index < @starts.size { @starts[index] } else { @pen }
}

// Says that the ways back lead from this text to each earlier version of it, and that every pen is
// at the end of its own version.
pub spec fn Window.belongs_to(self, text: [u8]) -> Bool {
  is_at_end(@pen, text) and every index in 0..@reach() {
    @ways_back[index].leads_from(@version(index + 1, text))
      and if @starts[index] is some(pen) { is_at_end(pen, @ways_back[index].whole_text) }
  }
}

spec fn is_at_end(pen: Pen, text: [u8]) -> Bool {
  text.is_boundary(pen.ending.at)
    and text[pen.ending.at..] == pen.ending.text.bytes
    and (pen.ending.at == 0 or not pen.ending.text.is_empty())
}

// Says that no pen, now or from earlier, has let a key follow any of its raw strokes.
pub spec fn Window.shields_raw_strokes(self, text: [u8]) -> Bool {
  opaque
  @pen.shields_all(text) and every index in 0..@reach() {
    if @starts[index] is some(pen) { pen.shields_all(@ways_back[index].whole_text) }
  }
}

// The pen once it has written the translation in place of the strokes from `first` on. It's none if
// no translation can begin there, or if that would change final text.
spec fn Window.written(self, first: Int, translation: [Piece], transcript: Transcript) -> Pen? {
  pen = (try @start(first)).ready_for(translation, @text_version(first, transcript.text))
  earlier = @version(first, transcript.text)
  usual = pen.after(translation)
  if transcript.keeps_final_text(usual.ending.applied_to(earlier)) { return usual }

  fitted = pen.after(translation, transcript.final_from(pen.ending.at))
  if transcript.keeps_final_text(fitted.ending.applied_to(earlier)) { fitted } else { none }
}

// The same for the entry of the strokes from `first` on, which are the window's and a new one.
spec fn Window.entry_at(
  self,
  first: Int,
  strokes: [Stroke],
  dictionary: Dictionary,
  transcript: Transcript,
) -> Pen? {
  if not 0 <= first < strokes.size { return none }
  @written(first, try dictionary.translation(strokes[first..]), transcript)
}

// The same for one of their folds.
spec fn Window.fold_at(
  self,
  first: Int,
  fold: Fold,
  strokes: [Stroke],
  dictionary: Dictionary,
  transcript: Transcript,
) -> Pen? {
  if not 0 <= first < strokes.size { return none }
  @written(first, try fold.translation(strokes[first..], dictionary), transcript)
}

// How many of the latest strokes an entry can still take in.
pub spec fn Window.reach(self) -> Int { @strokes.size }

// The pen as it was before the last `back` strokes, if a translation can begin there.
pub spec fn Window.pen_before(self, back: Int) -> Pen? {
  if back == 0 { @pen } else if 0 < back <= @reach() { @starts[@reach() - back] } else { none }
}

// The text as it was before the last `back` strokes.
pub spec fn Window.text_before(self, back: Int, now: [u8]) -> [u8] {
  @version(@reach() - back, now)
}

// The pen once it has written the entry for the last `back` strokes and this one, if it can.
pub spec fn Window.completed(
  self,
  back: Int,
  stroke: Stroke,
  dictionary: Dictionary,
  transcript: Transcript,
) -> Pen? {
  @entry_at(@reach() - back, @strokes + [stroke], dictionary, transcript)
}

// Says that the stroke completes no entry that takes in more than `back` earlier strokes.
pub spec fn Window.completes_none_beyond(
  self,
  back: Int,
  stroke: Stroke,
  dictionary: Dictionary,
  transcript: Transcript,
) -> Bool {
  every further in back + 1..=@reach() {
    @completed(further, stroke, dictionary, transcript) is none
  }
}

// The pen once it has written the fold of the last `back` strokes and this one, if it can.
pub spec fn Window.folded(
  self,
  back: Int,
  fold: Fold,
  stroke: Stroke,
  dictionary: Dictionary,
  transcript: Transcript,
) -> Pen? {
  @fold_at(@reach() - back, fold, @strokes + [stroke], dictionary, transcript)
}

// Says that the stroke makes no fold that takes in more than `back` earlier strokes, and none that
// takes in as many with a key that comes before `fold`.
pub spec fn Window.folds_none_better(
  self,
  back: Int,
  fold: Fold,
  stroke: Stroke,
  dictionary: Dictionary,
  transcript: Transcript,
) -> Bool {
  every further in 0..=@reach() {
    every other: Fold {
      if further > back or (further == back and Int(other) < Int(fold)) {
        @folded(further, other, stroke, dictionary, transcript) is none
      }
    }
  }
}

// Says that this is the earlier window, once `pen` has written the last `back` of its strokes and a
// new one as a single translation. All of the translations before that one begin where they did.
pub spec fn Window.follows(self, earlier: Window, back: Int, pen: Pen) -> Bool {
  @pen.carries_on(pen) and @keeps_starts(earlier, back)
}

pub spec fn Window.keeps_starts(self, earlier: Window, back: Int) -> Bool {
  every count in 1..=@reach() {
    @pen_before(count) == if count <= back { none } else { earlier.pen_before(count - 1) }
  }
}

// Says that this has the text from before each of its strokes, given the window and the text from
// before its last one.
pub spec fn Window.remembers(self, earlier: Window, text: [u8]) -> Bool {
  every count in 1..=@reach() {
    @text_before(count, []) == earlier.text_before(count - 1, text)
  }
}

// Says that the match's two endings give the same text, and that the transcript can take it.
spec fn Match.fits(self, window: Window, transcript: Transcript) -> Bool {
  earlier = window.version(@first, transcript.text)
  @is_in_place(window, transcript.text)
    and transcript.keeps_final_text(@ending.applied_to(transcript.text))
    and earlier.is_boundary(@pen.ending.at)
    and (@pen.ending.at == 0 or not @pen.ending.text.is_empty())
    and @pen.shields_all(earlier)
}

spec fn Match.is_in_place(self, window: Window, text: [u8]) -> Bool {
  @first <= window.reach()
    and text.is_boundary(@ending.at)
    and @ending.applied_to(text) == @pen.ending.applied_to(window.version(@first, text))
}
