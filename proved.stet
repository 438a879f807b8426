// A claim about a run of strokes. It doesn't mention the translator's own record of where entries
// may begin, so it holds the claims on `push` to what a reporter expects.

import ./pen { Pen }
import ./steno { Dictionary, Refusal, Translator }
import ./stroke { Stroke }
import ./transcript { Transcript }
import ./window { Window }

// An entry of any length wins over all of the shorter ones that its strokes make along the way.
pub fn transcript_of(outline: [Stroke], dictionary: Dictionary, undo_depth: u32) -> Text
    fails Refusal {
  require not outline.is_empty(), not outline.has(stroke.undo), dictionary.get(outline) is not none
  claim succeeds
  claim if succeeds
      and dictionary.get(outline) is some(translation)
      and Pen.new().after(translation) returns written {
    result == written.ending.text
  }

  var translator = Translator.new(undo_depth)
  for done, keys in outline {
    invariant if done < outline.size {
      translator.window_before(0).strokes == outline[..done]
        and translator.window_before(0).pen_before(done) == Pen.new()
    }

    invariant if done == outline.size
        and dictionary.get(outline) is some(translation)
        and Pen.new().after(translation) returns written {
      translator.text() == written.ending.text
    }

    spec window = translator.window_before(0)
    spec transcript = translator.whole_transcript()
    spec back = furthest_back(window, done, keys, dictionary, transcript)
    prove if done + 1 == outline.size
        and dictionary.get(outline) is some(translation)
        and Pen.new().after(translation) returns written {
      window.completed(done, keys, dictionary, transcript) == written
    }

    _ = translator.push(dictionary, keys)
    prove if done + 1 < outline.size {
      translator.window_before(0).pen_before(done + 1) == window.pen_before(done)
    } by {
      cases back >= 0
    }
  }

  translator.text()
}

// How many earlier strokes, up to `limit`, are in the longest entry that the keys complete. It's -1
// if they complete none.
spec fn furthest_back(
  window: Window,
  limit: Int,
  keys: Stroke,
  dictionary: Dictionary,
  transcript: Transcript,
) -> Int {
  require window.reach() < Size.max_items()
  claim -1 <= result <= max(limit, -1)
  claim result == -1 or window.completed(result, keys, dictionary, transcript) is not none
  claim every back in result + 1..=limit {
    window.completed(back, keys, dictionary, transcript) is none
  }

  if limit < 0 { return -1 }
  if window.completed(limit, keys, dictionary, transcript) is not none { return limit }
  furthest_back(window, limit - 1, keys, dictionary, transcript)
}
