// Translates a reporter's strokes into text, for a program that keeps the keyboard and the display.
pub module

// A panic would abort the transcript program in the middle of a hearing.
must not panic

// README.md calls the claims proved, so none may be left to tests.
must be proved

import ./dictionary
import ./fold { Fold, makes_nothing }
import ./notation
import ./pen { no_key_follows, with_word }
import ./stroke { Stroke }
import ./transcript { Transcript, WayBack }
import ./window { Press, Rewind, Window }

pub type Key = stroke.Key
pub type Dictionary = dictionary.Dictionary
pub type BadEntry = notation.BadEntry
pub type BadFile = dictionary.BadFile
pub type RefusedEntry = dictionary.RefusedEntry
pub type Edit = transcript.Edit
pub type BadPosition = transcript.BadPosition

// Why a stroke changed nothing.
pub table Refusal | reason: Str {
  not_a_stroke    | "no key was pressed, or one that the machine doesn't have"
  nothing_to_undo | "the undo history is empty"
  text_is_final   | "undoing the stroke would change final text"
}

// The state of one transcript.
pub type Translator {
  transcript: Transcript,
  window: Window,
  // A checkpoint for each stroke that can be undone, with the latest last.
  history: Deque<Checkpoint>,
  undo_depth: u32,
}
  claim @history.size <= @undo_depth
  claim @window.belongs_to(@transcript.text)
  claim @window.shields_raw_strokes(@transcript.text)

  // Each checkpoint leads back from what its stroke left. `back` is how many strokes followed it.
  claim every index in 0..@history.size {
    back = @history.size - index - 1
    @history[index].leads_back(@text_before(back))
  }

  claim every index in 0..@history.size {
    back = @history.size - index - 1
    @history[index].rewind.turns(@window_before(back), @window_before(back + 1))
  }

// Says that final text is still final and just as it was, and that the undo depth is the same. Each
// export that changes a translator claims this itself, since the C header lists an
// `every pub method` claim as not proved, even when it is. test/header.sh checks that none forgets.
spec fn Translator.keeps_final_text_and_depth(self, earlier: Translator) -> Bool {
  @final_size() >= earlier.final_size()
    and earlier.text().bytes[..earlier.final_size()].is_prefix_of(@text())
    and @undo_depth == earlier.undo_depth
}

// How to get back to the text and the window from just before a stroke.
data Checkpoint { way_back: WayBack, rewind: Rewind, window: ProofOnly<Window> }

// Says that the checkpoint restores its text from the one that the stroke left.
spec fn Checkpoint.leads_back(self, later: [u8]) -> Bool {
  @way_back.leads_from(later)
    and @window.belongs_to(@way_back.whole_text)
    and @window.shields_raw_strokes(@way_back.whole_text)
}

// How many strokes the history holds.
pub spec fn Translator.history_size(self) -> Int { @history.size }

// The text as it was `back` strokes ago, not counting those that were undone.
pub spec fn Translator.text_before(self, back: Int) -> [u8] {
  if 0 < back <= @history.size {
    @history[@history.size - back].way_back.whole_text.bytes
  } else {
    @transcript.text.bytes
  }
}

// The window as it was then. Besides the text, it's all that a later stroke is translated from.
internal spec fn Translator.window_before(self, back: Int) -> Window {
  if 0 < back <= @history.size { @history[@history.size - back].window } else { @window }
}

// The stroke with all that decides what it writes.
internal spec fn Translator.press(self, pressed: Stroke, dictionary: Dictionary) -> Press {
  Press { window: @window, stroke: pressed, dictionary, transcript: @transcript }
}

// The same for any keys. It's none if they're the undo stroke, or aren't a stroke.
spec fn Translator.ordinary_press(self, keys: u32, dictionary: Dictionary) -> Press? {
  if keys == stroke.undo { none } else { @press(try Stroke.of(keys), dictionary) }
}

// Begins an empty transcript, which remembers the last `undo_depth` strokes for undoing.
export fn Translator.new(undo_depth: u32) -> Translator {
  claim result.text() == "" and result.history_size() == 0 and result.undo_depth == undo_depth

  Translator { transcript: Transcript.new(), window: Window.new(), history: Deque(), undo_depth }
}

// Returns the whole transcript, which is what a display shows once it has applied every edit.
export fn Translator.text(self) -> Str { @transcript.text }

// Returns how many bytes at the start of the transcript are final.
export fn Translator.final_size(self) -> Size { @transcript.final_size }

// Declares the first `size` bytes of the transcript final, so that no later edit erases any of
// them. What's final already stays so.
export fn Translator.declare_final(edit self, size: Int) fails BadPosition {
  claim @keeps_final_text_and_depth(old self)
  claim succeeds == @text().is_boundary(size)
  claim (fails :outside_text) == (size < 0 or size > @text().size)
  claim @final_size() == if succeeds { max(old @final_size(), size) } else { old @final_size() }
  claim @text() == old @text() and identical(@history, old @history)
  claim identical(@window, old @window)

  @transcript.declare_final(size)
}

// Takes the reporter's next stroke, and returns the edit to make to the display. The star by itself
// undoes the previous stroke. The dictionary may change between strokes.
export fn Translator.push(edit self, dictionary: Dictionary, keys: u32) -> Edit fails Refusal {
  claim terminates
  claim @keeps_final_text_and_depth(old self)

  // Only the caller makes text final.
  claim @final_size() == old @final_size()

  // The edit does to the display what was done to the transcript, and stays out of final text.
  claim if succeeds { result.turns(old @text(), @text(), kept: @final_size()) }
  claim if succeeds { result.is_smallest(old @text()) }
  claim if fails { identical(self, old self) }

  // Keys that aren't a stroke are refused, and each refusal gives the true reason.
  claim (fails :not_a_stroke) == (keys == 0 or keys >= 1 << Key.all.size)
  claim (fails :nothing_to_undo) == (keys == stroke.undo and (old self).history_size() == 0)

  // An ordinary stroke is any but an undo. It's always taken, and the history remembers the text
  // from before it.
  spec ordinary = (old self).ordinary_press(keys, dictionary)
  claim if ordinary is not none {
    succeeds
      and @history_size() == min((old self).history_size() + 1, @undo_depth)
      and every back in 1..=@history_size() {
        @text_before(back) == (old self).text_before(back - 1)
      }
  }

  // The longest entry wins, of those that the stroke completes and that leave final text alone. Its
  // translation follows the text as it was just before its first stroke.
  claim if ordinary is some(press) {
    every back in 0..=press.window.reach() {
      if press.entry(back) is some(written) and press.has_no_longer_entry(back) {
        @text().bytes == press.text_with(back, written)
          and @window.follows(press.window, back, written)
      }
    }
  }

  // If there's no such entry, the best fold is written in the same way. But later translations can
  // begin just where they could have if the stroke had stayed raw.
  claim if ordinary is some(press) and press.has_no_entry() {
    every back in 0..=press.window.reach() {
      every fold: Fold {
        if press.folded(back, fold) is some(written) and press.has_no_better_fold(back, fold) {
          @text().bytes == press.text_with(back, written)
            and @window.follows(press.window, 0, written)
        }
      }
    }
  }

  // If there's no fold either, the stroke is added in raw form as a word by itself, and erases
  // nothing.
  claim if ordinary is some(press)
      and (makes_nothing(press.stroke, dictionary)
        or (press.has_no_entry() and press.has_no_fold())) {
    raw = stroke.raw_form(press.stroke)
    @text().bytes == with_word(old @text(), raw)
      and @window.follows(press.window, 0, press.window.pen.after_raw(raw))
      and @window.pen.raw_ends == press.window.pen.raw_ends + [@text().size]
  }

  // Only an entry ever stops a later translation from beginning somewhere.
  claim if ordinary is some(press) and press.has_no_entry() {
    @window.keeps_starts(press.window, 0)
  }

  // A stroke that has an entry of its own or is a number is never folded or raw, whatever text is
  // final.
  claim if ordinary is some(press)
      and (dictionary.get([press.stroke]) is not none or stroke.is_number(press.stroke)) {
    not press.has_no_entry()
  }

  // Nothing that follows a raw stroke can be read as more of its keys.
  claim every end in @window.pen.raw_ends { no_key_follows(@text(), end) } by {
    window.raw_strokes_read_back(@window, @text())
  }

  // Enough of the latest strokes stay in reach for the dictionary's longest entry.
  claim if ordinary is some(press) {
    @window.strokes
      == (press.window.strokes + [press.stroke]).last_items(max(dictionary.longest - 1, 0))
  }

  // The text from just before each of them is remembered exactly.
  claim if keys != stroke.undo and succeeds { @window.remembers(old @window, old @text()) }

  // An undo restores exactly the earlier text, unless the history is empty or final text would
  // change.
  claim if keys == stroke.undo {
    succeeds
      == ((old self).history_size() > 0
        and (old @text()).bytes[..old @final_size()].is_prefix_of((old self).text_before(1)))
  }

  claim if keys == stroke.undo and succeeds {
    @text().bytes == (old self).text_before(1)
      and @history_size() == (old self).history_size() - 1
      and every back in 1..=@history_size() {
        @text_before(back) == (old self).text_before(back + 1)
      }
  }

  // The window is remembered and restored in the same way, so an undone stroke leaves no trace on
  // how later ones are matched or spelled.
  claim if keys != stroke.undo and succeeds {
    every back in 1..=@history_size() {
      identical(@window_before(back), (old self).window_before(back - 1))
    }
  }

  claim if keys == stroke.undo and succeeds {
    every back in 0..=@history_size() {
      identical(@window_before(back), (old self).window_before(back + 1))
    }
  }

  pressed = Stroke.of(keys) else fail :not_a_stroke
  if pressed == stroke.undo { @undo() } else { @translate(pressed, dictionary) }
}

fn Translator.translate(edit self, pressed: Stroke, dictionary: Dictionary) -> Edit {
  // `push` claims this too. It's much quicker to prove here.
  claim every back in 1..=@history_size() {
    identical(@window_before(back), (old self).window_before(back - 1))
  }

  spec earlier = @window
  (ending, rewind) = @window.advance(pressed, dictionary, @transcript)
  @history.push_back(Checkpoint {
    way_back: @transcript.way_back_from(ending),
    rewind,
    window: proof_only(earlier),
  })

  if @history.size > @undo_depth { @history.pop_front() }
  @transcript.revise(ending)
}

fn Translator.undo(edit self) -> Edit fails Refusal {
  latest = @history.last() else fail :nothing_to_undo
  if not @transcript.allows(latest.way_back.ending) { fail :text_is_final }

  checkpoint = @history.pop_back() else never
  @window.go_back(checkpoint.rewind, checkpoint.window)
  @transcript.revise(checkpoint.way_back.ending)
}

// Returns a phrase that says why the stroke changed nothing.
export fn Refusal.message(self) -> Str { @reason }

// Returns the keys of a stroke in raw form, such as "KAT" or "-G", or none if it isn't one.
export fn parse_stroke(raw: [u8]) -> u32? { stroke.parse(raw) }

// Returns the raw form of a stroke, or none if `keys` is 0 or has a bit that isn't a key's.
export fn format_stroke(keys: u32) -> Text? { stroke.raw_form(try Stroke.of(keys)) }
