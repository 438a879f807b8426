// What the tests use to drive the library, as a transcript program would. It has no tests itself.

import steno { Dictionary, Edit, Translator }

pub fn keys(raw: Str) -> u32 { steno.parse_stroke(raw) else panic("{raw} isn't a stroke") }

pub fn raw_form(stroke: u32) -> Text {
  steno.format_stroke(stroke) else panic("{stroke} isn't a stroke")
}

pub fn apply(edit display: Text, change: Edit) {
  display.truncate(display.size - change.erase)
  display.add(change.insert)
}

// Entries for the tests that need no special ones.
pub const everyday = `
  "-T": "the", "KAT": "cat", "HROG": "log", "KAT/HROG": "catalog", "SET": "set", "PWABG": "back",
  "SET/PWABG": "setback", "PWABG/KWRARD/TPEPBS": "backyard fence", "KWRARD": "yard",
  "TPEPBS": "fence", "SPERB/AOUS/PERPLT": "Special Use Permit", "SPERB": "special", "AOUS": "use",
  "KA/TPAEU": "café", "TP-PL": "{.}", "TP-PL/TP-PL": "{^...}", "TKPHAOEU": "deny", "-D": "{^ed}",
  "-D/-G": "{^ing}", "STPHAO": "{:speaker:THE CHAIR}", "STPHAO/SR-S": "{:speaker:THE VICE CHAIR}"
  `

// A reporter's dictionary and translator.
pub data Hearing { dictionary: Dictionary, translator: Translator }

// Begins an empty transcript. The dictionary has `entries` and then `more`, which are each the
// members of a JSON object, such as `"KAT": "cat", "-S": "{^s}"`.
pub fn Hearing.new(entries: Str = "", more: Str = "", undo_depth: u32 = 100) -> Hearing {
  var dictionary = Dictionary.new()
  for members in [entries, more] { dictionary.load("\{{members}\}") }
  Hearing { dictionary, translator: Translator.new(undo_depth) }
}

pub fn Hearing.text(self) -> Text { @translator.text() }

pub fn Hearing.press(edit self, raw: Str) -> Edit { @translator.push(@dictionary, keys(raw)) }

// Makes the translation the entry for the stroke WORD, and presses that.
pub fn Hearing.press_for(edit self, translation: Str) -> Edit {
  @dictionary.add("WORD", translation)
  @press("WORD")
}

// Declares the text final but for its last `open` bytes, and any character that they split.
pub fn Hearing.declare_final(edit self, open: Size = 0) {
  text = @translator.text()
  @translator.declare_final(text.first_bytes(max(text.size - open, 0)).size)
}

// Takes the steps, which have spaces between them, and returns the transcript.
// - A stroke, such as KAT, 1-9 or *, is pressed.
// - The word "final" declares all of the text final.
// - Anything else is a translation, with _ for a space, and gets a stroke of its own. One that
//   would pass for a stroke goes in square brackets, as [HUD] does.
pub fn Hearing.hear(edit self, steps: Str) -> Text {
  for step in steps.words() {
    if step == "final" {
      @declare_final()
    } else if steno.parse_stroke(step) is not none {
      _ = @press(step)
    } else {
      translation = step.strip_prefix("[")?.strip_suffix("]") else step
      _ = @press_for(translation.replace("_", " "))
    }
  }

  @text()
}

// Returns the transcript of a new hearing that takes these steps.
pub fn heard(steps: Str, entries: Str = "", more: Str = "") -> Text {
  var hearing = Hearing.new(entries, more)
  hearing.hear(steps)
}
