// The terms that the claims on a window use. None of this is built.
//
// As in the code, `back` counts strokes from the window's end, so 0 is now.

part of window

// The window's past

// How many of the latest strokes an entry can still take in.
pub spec fn Window.reach(self) -> Int { @strokes.size }

// The pen as it was before the last `back` strokes, if a translation can begin there.
pub spec fn Window.pen_before(self, back: Int) -> Pen? {
  if back == 0 { @pen } else if 0 < back <= @reach() { @starts[@reach() - back] } else { none }
}

// The text as it was then.
pub spec fn Window.text_before(self, back: Int, now: [u8]) -> [u8] {
  if 0 < back <= @reach() { @ways_back[@reach() - back].whole_text.bytes } else { now }
}

// The same as a Str, which a pen needs in order to tell where its characters begin.
spec fn Window.str_before(self, back: Int, now: Str) -> Str {
  if 0 < back <= @reach() { @ways_back[@reach() - back].whole_text } else { now }
}

// What's always true of a window

// Says that the ways back lead from this text to each earlier version of it, and that every pen is
// at the end of its own version.
pub spec fn Window.belongs_to(self, text: [u8]) -> Bool {
  is_at_end(@pen, text) and every index in 0..@reach() {
    @ways_back[index].leads_from(@text_before(@reach() - index - 1, text))
      and if @starts[index] is some(pen) { is_at_end(pen, @ways_back[index].whole_text) }
  }
}

spec fn is_at_end(pen: Pen, text: [u8]) -> Bool {
  text.is_boundary(pen.ending.at)
    and text[pen.ending.at..] == pen.ending.text.bytes
    and (pen.ending.at == 0 or not pen.ending.text.is_empty())
}

// Says that no pen, now or from earlier, has let a key follow any of its raw strokes.
pub spec fn Window.shields_raw_strokes(self, text: [u8]) -> Bool {
  opaque
  @pen.shields_all(text) and every index in 0..@reach() {
    if @starts[index] is some(pen) { pen.shields_all(@ways_back[index].whole_text) }
  }
}

// What that comes to for a reader of the text.
pub proof fn raw_strokes_read_back(window: Window, text: [u8]) {
  require window.belongs_to(text), window.shields_raw_strokes(text)
  claim every end in window.pen.raw_ends { no_key_follows(text, end) }

  prove window.pen.ending.applied_to(text) == text
}

// What a stroke could write

// The pen once it has written the translation in place of the last `back` strokes. It's none if no
// translation can begin there, or if that would change final text.
spec fn Window.written(self, back: Int, translation: [Piece], transcript: Transcript) -> Pen? {
  pen = (try @pen_before(back)).ready_for(translation, @str_before(back, transcript.text))
  earlier = @text_before(back, transcript.text)
  usual = pen.after(translation)
  if transcript.keeps_final_text(usual.ending.applied_to(earlier)) { return usual }

  fitted = pen.after(translation, transcript.final_from(pen.ending.at))
  if transcript.keeps_final_text(fitted.ending.applied_to(earlier)) { fitted } else { none }
}

// A new stroke, with all that decides what it writes.
pub spec data Press {
  window: Window,
  stroke: Stroke,
  dictionary: Dictionary,
  transcript: Transcript,
}

// The window's last `back` strokes, and then the new one.
spec fn Press.outline(self, back: Int) -> [Stroke]? {
  reach = @window.reach()
  if 0 <= back <= reach { (@window.strokes + [@stroke])[reach - back..] } else { none }
}

// The pen once it has written the entry for that outline, if it can.
pub spec fn Press.entry(self, back: Int) -> Pen? {
  @window.written(back, try @dictionary.translation(try @outline(back)), @transcript)
}

// The same for one of the outline's folds.
pub spec fn Press.folded(self, back: Int, fold: Fold) -> Pen? {
  @window.written(back, try fold.translation(try @outline(back), @dictionary), @transcript)
}

// Says that the stroke can write no entry at all.
pub spec fn Press.has_no_entry(self) -> Bool {
  every back in 0..=@window.reach() { @entry(back) is none }
}

// Says that it can write none that takes in more than `back` earlier strokes.
pub spec fn Press.has_no_longer_entry(self, back: Int) -> Bool {
  every further in back + 1..=@window.reach() { @entry(further) is none }
}

// Says that the stroke can write no fold at all.
pub spec fn Press.has_no_fold(self) -> Bool {
  every back in 0..=@window.reach() {
    every fold: Fold { @folded(back, fold) is none }
  }
}

// Says that it can write none that takes in more than `back` earlier strokes, and none that takes
// in as many with a key that comes before `fold`.
pub spec fn Press.has_no_better_fold(self, back: Int, fold: Fold) -> Bool {
  every further in 0..=@window.reach() {
    every other: Fold {
      if further > back or (further == back and Int(other) < Int(fold)) {
        @folded(further, other) is none
      }
    }
  }
}

// The whole transcript, once this pen has written in place of the last `back` strokes.
pub spec fn Press.text_with(self, back: Int, pen: Pen) -> [u8] {
  pen.ending.applied_to(@window.text_before(back, @transcript.text))
}

// Says that the match's two endings give the same text, and that the transcript can take it.
spec fn Match.fits(self, window: Window, transcript: Transcript) -> Bool {
  earlier = window.text_before(@back, transcript.text)
  @is_in_place(window, transcript.text)
    and transcript.keeps_final_text(@ending.applied_to(transcript.text))
    and earlier.is_boundary(@pen.ending.at)
    and (@pen.ending.at == 0 or not @pen.ending.text.is_empty())
    and @pen.shields_all(earlier)
}

spec fn Match.is_in_place(self, window: Window, text: [u8]) -> Bool {
  @back <= window.reach()
    and text.is_boundary(@ending.at)
    and @ending.applied_to(text) == @pen.ending.applied_to(window.text_before(@back, text))
}

// How a stroke changes the window

// Says that this is the earlier window, once `pen` has written the last `back` of its strokes and a
// new one as a single translation.
pub spec fn Window.follows(self, earlier: Window, back: Int, pen: Pen) -> Bool {
  @pen.carries_on(pen) and @keeps_starts(earlier, back)
}

// Says that no translation can now begin inside that one, and that the others begin where they did.
pub spec fn Window.keeps_starts(self, earlier: Window, back: Int) -> Bool {
  every count in 1..=@reach() {
    @pen_before(count) == if count <= back { none } else { earlier.pen_before(count - 1) }
  }
}

// Says that this has the text from before each of its strokes, given the window and the text from
// before its last one.
pub spec fn Window.remembers(self, earlier: Window, text: [u8]) -> Bool {
  every count in 1..=@reach() {
    @text_before(count, []) == earlier.text_before(count - 1, text)
  }
}

// Says that this turns the later window back into the earlier one.
pub spec fn Rewind.turns(self, later: Window, earlier: Window) -> Bool {
  kept = max(later.reach() - 1, 0)
  @replaced.size <= kept
    and earlier.strokes == @strokes + later.strokes[..kept]
    and earlier.starts == @starts + later.starts[..kept - @replaced.size] + @replaced
    and earlier.ways_back == @ways_back + later.ways_back[..kept]
    and earlier.pen == @pen
}
