// Claims about a run of strokes. They hardly mention the translator's own record of where entries
// may begin, so they hold the claims on `push` to what a reporter expects.

import ./pen { Pen, space_before_last_word, without }
import ./steno { Dictionary, Refusal, Translator }
import ./stroke { Stroke }
import ./window { Press, Window }

// An entry of any length wins over all of the shorter ones that its strokes make along the way.
pub fn transcript_of(outline: [Stroke], dictionary: Dictionary, undo_depth: u32) -> Text
    fails Refusal {
  require not outline.is_empty(), not outline.has(stroke.undo), dictionary.get(outline) is not none
  claim succeeds
  claim if succeeds
      and dictionary.get(outline) is some(translation)
      and Pen.new().after(translation) returns written {
    result == written.ending.text
  }

  var translator = Translator.new(undo_depth)
  for done, keys in outline {
    invariant if done < outline.size {
      translator.window_before(0).strokes == outline[..done]
        and translator.window_before(0).pen_before(done) == Pen.new()
    }

    invariant if done == outline.size
        and dictionary.get(outline) is some(translation)
        and Pen.new().after(translation) returns written {
      translator.text() == written.ending.text
    }

    spec window = translator.window_before(0)
    spec press = translator.press(keys, dictionary)
    spec back = furthest_back(press, done)
    prove if done + 1 == outline.size
        and dictionary.get(outline) is some(translation)
        and Pen.new().after(translation) returns written {
      press.entry(done) == written
    }

    _ = translator.push(dictionary, keys)
    prove if done + 1 < outline.size {
      translator.window_before(0).pen_before(done + 1) == window.pen_before(done)
    } by {
      cases back >= 0
    }
  }

  translator.text()
}

// Folds never cost an entry. Whatever came before it, and whatever its own strokes fold into along
// the way, an entry follows the text from just before them, unless an earlier entry takes them in.
pub fn text_after(take translator: Translator, outline: [Stroke], dictionary: Dictionary) -> Text
    fails Refusal {
  require not outline.is_empty(), not outline.has(stroke.undo), dictionary.get(outline) is not none
  require translator.final_size() == 0
  proved require none_runs_into(translator.window_before(0), outline, dictionary)
  spec first = (old translator).window_before(0)
  spec start = (old translator).text()
  spec text = start.bytes
  claim succeeds
  claim if succeeds
      and dictionary.get(outline) is some(translation)
      and first.pen.ready_for(translation, start).after(translation) returns written {
    result.bytes == written.ending.applied_to(text)
  }

  for done, keys in outline {
    invariant translator.final_size() == 0
    invariant if done < outline.size {
      is_partway(translator.window_before(0), first, outline[..done])
        and translator.window_before(0).text_before(done, translator.text()) == text
    }

    invariant if done == outline.size
        and dictionary.get(outline) is some(translation)
        and first.pen.ready_for(translation, start).after(translation) returns written {
      translator.text().bytes == written.ending.applied_to(text)
    }

    spec window = translator.window_before(0)
    spec press = translator.press(keys, dictionary)
    spec back = furthest_back(press, done)
    prove every further in done + 1..=window.reach() { press.entry(further) is none } by {
      prove (window.strokes + [keys])[window.reach() - further..]
        == first.strokes[first.reach() - (further - done)..] + outline[..done + 1]
    }

    prove if done + 1 == outline.size
        and dictionary.get(outline) is some(translation)
        and first.pen.ready_for(translation, start).after(translation) returns written {
      press.entry(done) == written
    } by {
      prove (window.strokes + [keys])[window.reach() - done..] == outline
    }

    _ = translator.push(dictionary, keys)
    spec next = translator.window_before(0)
    prove outline.size <= dictionary.longest
    prove next.keeps_starts(window, max(back, 0)) by { cases back >= 0 }
    prove if done + 1 < outline.size { is_partway(next, first, outline[..done + 1]) }
  }

  translator.text()
}

// A stroke for {*!} takes out the space before the last word of the whole transcript, and changes
// nothing else. The space stays just if it's final, or is kept for a speaker label or a raw stroke.
pub fn closed_up(take translator: Translator, keys: Stroke, dictionary: Dictionary) -> Text
    fails Refusal {
  require keys != stroke.undo, dictionary.get([keys]) == [:close_up]
  spec press = (old translator).press(keys, dictionary)
  spec window = press.window
  spec transcript = press.transcript
  spec text = transcript.text.bytes
  spec pen = window.pen.ready_for([:close_up], transcript.text)
  spec final = transcript.final_from(pen.ending.at)
  proved require translator.window_before(0).reach() < Size.max_items()
  proved require translator.press(keys, dictionary).has_no_longer_entry(0)
  claim succeeds
  claim if succeeds
      and pen.after([:close_up]) returns _
      and pen.after([:close_up], final) returns _ {
    if space_before_last_word(text) is some(space)
        and space >= max(transcript.final_size, window.pen.shield.closable_from) {
      result.bytes == without(text, space)
    } else {
      result.bytes == text
    }
  }

  spec at = pen.ending.at
  prove text[at..] == pen.ending.text.bytes and (at == 0 or pen.ending.text.size > 30)
  prove space_before_last_word(text)
    == space_before_last_word(pen.ending.text).map(space => at + space)
  prove (window.strokes + [keys])[window.reach()..] == [keys]
  spec written = press.entry(0)
  _ = translator.push(dictionary, keys)
  prove written is some(next) and translator.text().bytes == next.ending.applied_to(text)
  prove if pen.after([:close_up]) returns usual and pen.after([:close_up], final) returns fitted {
    written
      == if transcript.keeps_final_text(usual.ending.applied_to(text)) { usual } else { fitted }
  }

  prove if space_before_last_word(pen.ending.text) is some(space) {
    without(text, at + space) == text[..at] + without(pen.ending.text, space)
      and pen.ending.text.bytes[..space + 1].is_prefix_of(final)
        == (at + space < transcript.final_size)
      and if at + space >= transcript.final_size {
        transcript.keeps_final_text(without(text, at + space))
      }
  }

  prove if space_before_last_word(text) is some(space) and space < transcript.final_size {
    not transcript.keeps_final_text(without(text, space))
  } by {
    spec space = space_before_last_word(text) else 0
    prove without(text, space)[space] != text[space]
  }

  translator.text()
}

// Says that no entry can begin among the window's strokes and end among the outline's.
pub spec fn none_runs_into(window: Window, outline: [Stroke], dictionary: Dictionary) -> Bool {
  window.reach() + outline.size < Size.max_items() and every back in 1..=window.reach() {
    every count in 1..=outline.size {
      window.pen_before(back) is none
        or dictionary.get(window.strokes[window.reach() - back..] + outline[..count]) is none
    }
  }
}

// Says that this is the first window after these strokes, with all of them in reach, and that a
// translation can begin before them just where it could then.
spec fn is_partway(window: Window, first: Window, pressed: [Stroke]) -> Bool {
  pressed.size <= window.reach() <= first.reach() + pressed.size
    and window.strokes == (first.strokes + pressed).last_items(window.reach())
    and every back in pressed.size..=window.reach() {
      window.pen_before(back) == first.pen_before(back - pressed.size)
    }
}

// How many earlier strokes, up to `limit`, are in the longest entry that the stroke completes.
// It's -1 if it completes none.
spec fn furthest_back(press: Press, limit: Int) -> Int {
  require press.window.reach() < Size.max_items()
  claim -1 <= result <= max(limit, -1)
  claim result == -1 or press.entry(result) is not none
  claim every back in result + 1..=limit { press.entry(back) is none }

  if limit < 0 { return -1 }
  if press.entry(limit) is not none { return limit }
  furthest_back(press, limit - 1)
}
