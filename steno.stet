// Translates a reporter's strokes into text, for a program that keeps the keyboard and the display.
pub module

import ./dictionary
import ./stroke { Stroke }
import ./transcript { Transcript }
import ./window { Window }

pub type Key = stroke.Key
pub type Dictionary = dictionary.Dictionary
pub type BadEntry = dictionary.BadEntry
pub type Edit = transcript.Edit

// Why a stroke changed nothing.
pub table Refusal | reason: Str {
  not_a_stroke    | "no key was pressed, or one that the machine doesn't have"
}

// The state of one transcript.
pub type Translator { transcript: Transcript, window: Window }

// Begins an empty transcript.
export fn Translator.new() -> Translator {
  Translator { transcript: Transcript.new(), window: Window.new() }
}

// Returns the whole transcript, which is what a display shows once it has applied every edit.
export fn Translator.text(self) -> Str { @transcript.text }

// Takes the reporter's next stroke, and returns the edit to make to the display. The dictionary may
// change between strokes.
export fn Translator.push(edit self, dictionary: Dictionary, keys: u32) -> Edit fails Refusal {
  pressed = Stroke.of(keys) else fail :not_a_stroke
  (next, ending) = @window.after(pressed, dictionary)
  @window = next
  @transcript.revise(ending)
}

// Returns a phrase that says why the stroke changed nothing.
export fn Refusal.message(self) -> Str { @reason }

// Returns the keys of a stroke in raw form, such as "KAT" or "-G", or none if it isn't one.
export fn parse_stroke(raw: [u8]) -> u32? { stroke.parse(raw) }

// Returns the raw form of a stroke, or none if `keys` is 0 or has a bit that isn't a key's.
export fn format_stroke(keys: u32) -> Text? { stroke.raw_form(try Stroke.of(keys)) }
