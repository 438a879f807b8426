// Reads the two halves of a dictionary entry, which are written in Plover's notation.

import ./stroke { Stroke }

// Why an entry was refused.
pub table BadEntry | reason: Str {
  bad_stroke       | "its outline isn't strokes in steno order, with / between them"
  has_undo_stroke  | "its outline has the undo stroke, so it could never match"
  not_utf8         | "its translation isn't UTF-8"
  unmatched_brace  | "its translation has an unmatched brace"
  unknown_command  | "its translation has a command that isn't supported"
  no_speaker_name  | "its translation has a speaker label with no name"
}

// Returns a phrase that says what's wrong with the entry.
export fn BadEntry.message(self) -> Str { @reason }

// How text meets its neighbor on one side. Glue only sticks to other glue, as spelled letters do.
pub type Joint = space | glue | attach

// What becomes of the next word's first letter.
pub type Case = as_written | capital | lower

pub data Words { text: Text, before: Joint = :space, after: Joint = :space }

// A suffix is whatever attaches on its left and not on its right. That takes in {^ing} and
// {^owner}, and also {,} and {}. Two jobs want only some of them, and `Piece.may_fold` and
// `Piece.may_respell` say which.
pub fn Words.is_suffix(self) -> Bool { @before == :attach and @after != :attach }

// A translation is a list of these. `period` is the one that ends a sentence.
pub type Piece = words(Words) | period | next_case(Case) | speaker(Text) | close_up

// Returns true for a suffix that has any text at all, such as {^'s}. A key whose whole entry is one
// of these can be folded.
pub fn Piece.may_fold(self) -> Bool {
  self is :words(words) and words.is_suffix() and not words.text.is_empty()
}

// Returns true for a suffix that begins with a lowercase letter, as all of those that change a
// spelling do. Fitting final text has no choice to make about any other.
pub fn Piece.may_respell(self) -> Bool {
  self is :words(words) and words.is_suffix() and words.text.get(0) is some('a'..='z')
}

pub fn parse_outline(outline: [u8]) -> List<Stroke> fails BadEntry {
  var strokes = List<Stroke>()
  for raw in outline.split('/') { strokes.push(stroke.parse(raw) else fail :bad_stroke) }
  if strokes.has(stroke.undo) { fail :has_undo_stroke }
  strokes
}

// A command that isn't supported is refused, since it would otherwise be printed in the record.
pub fn parse_translation(translation: [u8]) -> List<Piece> fails BadEntry {
  var rest = translation.utf8() else fail :not_utf8
  if is_macro(rest) { fail :unknown_command }

  whole = rest.trim_chars(" ")
  if not whole.is_empty() and whole.bytes.all(byte => byte.is_digit()) { return number(whole) }

  var pieces = List<Piece>(), text = "", is_in_braces = false
  while rest.next_char() is some(char) {
    match char {
      '\\' if rest.get(0) is some('{' | '}') => text.push_char(rest.next_char() else never)
      '{' | '}' => {
        if is_in_braces != (char == '}') { fail :unmatched_brace }
        pieces.append(if is_in_braces { command(text) } else { plain(text) })
        text.clear()
        is_in_braces = not is_in_braces
      }
      else => text.push_char(char)
    }
  }

  if is_in_braces { fail :unmatched_brace }
  pieces + plain(text)
}

// A translation that's all digits is glued, so that several of them build up a number.
pub fn number(digits: Str) -> List<Piece> {
  [:words(Words { text: digits, before: :glue, after: :glue })]
}

// Plover's macros look like "=repeat_last_stroke".
fn is_macro(translation: Str) -> Bool {
  translation.get(0) == '=' and translation.get(1) is some(byte) and byte.is_letter()
}

// Reads what's outside braces.
fn plain(written: Str) -> List<Piece> {
  text = written.trim_chars(" ")
  if text.is_empty() { [] } else { [:words(Words { text })] }
}

// Reads what's between a pair of braces.
fn command(text: Str) -> List<Piece> fails BadEntry {
  if text.strip_prefix(":speaker:") is some(name) {
    if name.is_blank() { fail :no_speaker_name }
    return [:speaker(name.trim())]
  }

  match text {
    "." => [:period, :next_case(:capital)]
    "?" | "!" => [:words(Words { text, before: :attach }), :next_case(:capital)]
    "," | ":" | ";" | "" => [:words(Words { text, before: :attach }), :next_case(:as_written)]
    "-|" => [:next_case(:capital)]
    ">" => [:next_case(:lower)]
    "*!" => [:close_up]
    "^" => [:words(Words { text: "", before: :attach, after: :attach })]
    _ if is_named_command(text) => fail :unknown_command
    else => [:words(joined_words(text) else fail :unknown_command)]
  }
}

// Plover's other commands begin with a name, as "#Return" does. One such as ":attach:re^" would
// otherwise pass for a prefix.
fn is_named_command(text: Str) -> Bool {
  if text.bytes is [':' | '#', second, ..] { return second.is_letter() }
  ["plover:", "mode:"].any(name => text.bytes.starts_with_no_case_ascii(name))
}

// Reads a spelled letter such as "&a", a suffix such as "^ing", a prefix such as "re^", or "^-^".
fn joined_words(command: Str) -> Words? {
  if command.strip_prefix("&") is some(text) { return Words { text, before: :glue, after: :glue } }

  // Plover needs ~| to carry a capital past a quotation mark. Here that always happens.
  text = command.trim_prefix("^").trim_prefix("~|").trim_suffix("^")
  if text == command { return none }

  Words {
    text,
    before: if command.starts_with("^") { :attach } else { :space },
    after: if command.ends_with("^") { :attach } else { :space },
  }
}
