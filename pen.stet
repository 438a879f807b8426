// Writes translations one after another, with their spaces, capitals, spelling and speaker labels.

part shielding

import unicode
import ./joins { Joins }
import ./notation { Case, Joint, Piece, Words }
import ./spelling
import ./transcript { Ending }

// The end of the text at some moment, with all that's needed to carry on from there. An earlier pen
// can write something else in place of whatever followed it.
pub type Pen {
  pub readonly ending: Ending = Ending {},
  // No space before this place in the whole text can be closed up.
  closable_from: Int = 0,
  // Where the last raw stroke and the hyphens that touch it end, in the whole text. It's none once
  // anything but hyphens and spaces follows.
  open_raw_end: Int? = none,
  // What the last words asked for on their right.
  joint: Joint = :space,
  next_case: Case = :capital,
  // Where each raw stroke ends in the whole text.
  pub readonly raw_ends: ProofOnly<List<Int>> = proof_only([]),
  // This comes after the one-byte fields, so that they pack. Each stroke copies many pens.
  joins: Joins = Joins.new(),
}

// How much of the text a pen keeps, which is room for the last word.
const kept_bytes = 32

// A last word with more bytes than this isn't closed up.
const longest_closed_word = 30

pub fn Pen.new() -> Pen { Pen {} }

// Returns the pen as it is after writing a translation. `final` is the final text, from where the
// pen's begins. A suffix makes its spelling change unless it fits that text better as it stands,
// and a space is closed up unless that text has it.
pub fn Pen.after(self, translation: [Piece], final: [u8] = []) -> Pen {
  claim result.ending.at == @ending.at
  claim if result.ending.text.is_empty() { @ending.text.is_empty() }
  claim result.spares(self, final)
  claim result.still_shields(self) and result.raw_ends == @raw_ends

  var pen = copy self
  for piece in translation {
    // Both promises hold after each piece, and not only at the end.
    invariant pen.spares(self, final)
    invariant pen.still_shields(self) and pen.raw_ends == @raw_ends

    match piece {
      :words(words) => pen.write_words(words, final)
      :next_case(case) => pen.next_case = case
      :speaker(name) => pen.write_label(name)
      :close_up => pen.close_up(final)
    }
  }

  pen
}

// Says that the earlier pen's text is still there, apart from lowercase letters that aren't final.
// A raw stroke has none of those, so it stays whole. Final text that goes on past the pen's, or
// differs from it, may itself call for a change.
pub spec fn Pen.spares(self, earlier: Pen, final: [u8]) -> Bool {
  final_size = if final.is_prefix_of(earlier.ending.text) { final.size } else { 0 }
  every at, byte in earlier.ending.text.bytes {
    if byte is not 'a'..='z' or at < final_size { @ending.text.get(at) == byte }
  }
}

// Returns the pen as it is after writing an unknown stroke. That's apart from the word before, and
// keeps its capitals, so that it can be read back.
pub fn Pen.after_raw(self, raw: Str) -> Pen {
  claim result.ending.at == @ending.at
  claim result.ending.text.bytes == with_word(@ending.text, raw)
  claim result.still_shields(self)
  claim result.raw_ends == @raw_ends + [@ending.at + result.ending.text.size]
  claim if raw.bytes.last() is some('A'..='Z' | '0'..='9' | '#' | '*' | '-') {
    result.shields(result.ending.text, result.ending.text.size)
  }

  var pen = copy self
  pen.keep_space_after_raw()

  // A key or a hyphen would run into the stroke. So might whatever is behind a pen full of spaces.
  before = @ending.text.trim_end_chars(" ")
  could_run_in = if before.bytes.last() is some(last) {
    is_key(last) or last == '-'
  } else {
    @ending.at > 0
  }

  if could_run_in { pen.keep_space_at(@ending.at + before.size) }

  add_space(edit pen.ending.text)
  pen.ending.text.add(raw)
  pen.joins.grow(raw.size)
  pen.joint = :space
  pen.next_case = :as_written
  pen.open_raw_end = pen.end()
  pen.raw_ends = proof_only(@raw_ends + [pen.end()])
  pen
}

// The text and then the word, with a space between unless the text is empty or ends in white space.
pub spec fn with_word(text: [u8], word: [u8]) -> [u8] {
  if text.last() is some(last) and not last.is_space() { text + [' '] + word } else { text + word }
}

// Says that this is the other pen, with just the end of its text.
pub spec fn Pen.carries_on(self, other: Pen) -> Bool {
  @ending.text == other.ending.text.last_bytes(kept_bytes)
    and self == Pen { ..other, ending: @ending }
}

// Returns the same pen without the text that's too far back to matter.
pub fn Pen.trimmed(self) -> Pen {
  proved require @ending.at <= 1 << 48  // No text is longer.
  claim result.carries_on(self)
  claim if result.ending.text.is_empty() { @ending.text.is_empty() }

  proof boundary_is_near(@ending.text, @ending.text.size - kept_bytes)
  text = @ending.text.last_bytes(kept_bytes)
  Pen { ..self, ending: Ending { at: @ending.at + @ending.text.size - text.size, text } }
}

// Returns the same pen with enough text for the translation, since each space that it closes up
// uses a byte. The whole text is `start` and then `rest`.
pub fn Pen.widened(self, translation: [Piece], start: Str, rest: Str = "") -> Pen {
  size = kept_bytes + translation.count(piece => piece is :close_up)
  near = start.last_bytes(size) + rest
  text = near.last_bytes(size)
  Pen { ..self, ending: Ending { at: start.size + rest.size - text.size, text } }
}

// Says that the translation closes up, and so may need more of the text than a pen keeps.
pub fn closes_up(translation: [Piece]) -> Bool { translation.any(piece => piece is :close_up) }

// No character has more than four bytes, so one begins or the text ends soon after any place.
proof fn boundary_is_near(text: [u8], at: Int) {
  require is_utf8(text)
  decreases text.size
  claim if 0 <= at <= text.size {
    text.is_boundary(at)
      or text.is_boundary(at + 1)
      or text.is_boundary(at + 2)
      or text.is_boundary(at + 3)
  }

  if text.size > 0 {
    width = utf8_width(text[0])
    boundary_is_near(text[width..], at - width)
  }
}

fn Pen.write_words(edit self, words: Words, final: [u8]) {
  claim @still_shields(old self)

  if needs_space(@joint, words) { add_space(edit @ending.text) }

  // A capital waits for a letter or a number, so it passes over quotation marks and brackets. But
  // an ending such as "'s" is part of the word before, and takes none.
  (marks, rest) = unicode.split_prefix_where(words.text, char => not is_alphanumeric(char))
  continues_word = words.before == :attach and marks is "'" | "’"
  text = marks + in_case(rest, if continues_word { :as_written } else { @next_case })
  is_suffix = words.before == :attach and words.after != :attach
  if @joint == :attach and words.before != :attach { @joins.mark() }
  if is_suffix { @add_suffix(text, final) } else { @add(text) }
  if not rest.is_empty() { @next_case = :as_written }
  @joint = words.after
}

// Adds text as it stands, but for a space before what would read as another key of a raw stroke.
fn Pen.add(edit self, text: Str) {
  claim @still_shields(old self)

  rest = text.trim_start_chars("-")
  hyphens = text[..text.size - rest.size]
  touches_raw = @open_raw_end == @end()
  if touches_raw { @open_raw_end = @end() + hyphens.size }
  if touches_raw and rest.get(0) is some(first) and is_key(first) {
    @ending.text.add("{hyphens} {rest}")
  } else {
    @ending.text.add(text)
  }

  @joins.grow(text.size - text.bytes.count(byte => byte == ' '))
  if text.bytes.first_where(byte => byte is not '-' | ' ') is some(first) {
    if is_key(first) { @keep_space_after_raw() }
    @open_raw_end = none
  }
}

// A key is about to be next after a raw stroke, but for hyphens and spaces. So one space has to
// stay.
fn Pen.keep_space_after_raw(edit self) {
  if @open_raw_end is some(end) { @keep_space_at(end) }
}

// Once a space stays, no earlier one can ever be just before the last word.
fn Pen.keep_space_at(edit self, at: Int) { @closable_from = max(@closable_from, at + 1) }

fn is_key(byte: u8) -> Bool { byte is 'A'..='Z' | '0'..='9' | '#' | '*' }

// Begins a line with the speaker's name, exactly as the dictionary has it.
fn Pen.write_label(edit self, name: Str) {
  claim @still_shields(old self)

  if @ending.text.bytes.last() is some(last) and last != '\n' { @ending.text.push('\n') }
  @ending.text.add("{name}:")
  @keep_space_at(@end())
  @open_raw_end = none
  @joins = Joins.new()
  @joint = :space
  @next_case = :capital
}

// Takes out the space just before the last word, unless it has to stay.
fn Pen.close_up(edit self, final: [u8]) {
  near = @ending.text.bytes.last_items(longest_closed_word + 1)
  found = near.find_last_where(byte => byte.is_space()) else return
  space = @ending.text.size - near.size + found
  if @ending.text[space] != ' ' or found == near.size - 1 { return }
  if @ending.at + space < @closable_from { return }
  if final.starts_with(@ending.text.bytes[..space + 1]) { return }

  word = copy @ending.text[space + 1..]
  @ending.text.truncate(space)
  @ending.text.add(word)
  @joins.mark(word.size)

  // The word has the raw stroke in it, or else is hyphens that now touch it.
  if @open_raw_end is some(end) and end >= @ending.at + space { @open_raw_end = @end() }
}

// The size of the whole text.
fn Pen.end(self) -> Int { @ending.at + @ending.text.size }

fn needs_space(previous: Joint, words: Words) -> Bool {
  is_joined =
    previous == :attach or words.before == :attach or (previous == :glue and words.before == :glue)
  not is_joined and words.text.get(0) is some(first) and not first.is_space()
}

fn Pen.add_suffix(edit self, suffix: Str, final: [u8]) {
  claim @still_shields(old self)

  change = spelling.change_before(@ending.text, suffix, @joins)
  kept = @ending.text.size - change.erase
  wanted = final_after(@ending.text.bytes[..kept], final)
  if not wanted.is_empty() {
    // Neither may fit in full, since the next suffix can still change this one's last letters.
    plain_fit = wanted.common_prefix(@ending.text[kept..] + suffix).size
    if plain_fit > wanted.common_prefix(change.link + suffix).size { return @add(suffix) }
  }

  @ending.text.truncate(kept)
  @joins.shrink(change.erase)
  @add(change.link + suffix)
}

// Returns what's left of the final text after this text. A space that it lacks takes up none of it,
// since the rest of the entry may close that up.
fn final_after(text: [u8], final: [u8]) -> [u8] {
  from final

  var at = 0
  for byte in text {
    if at == final.size { break }
    if byte != ' ' or final[at] == ' ' { at += 1 }
  }

  final[at..]
}

// Adds a space, unless the text is empty or already ends with one or a line break.
fn add_space(edit text: Text) {
  if text.bytes.last() is some(last) and not last.is_space() { text.push(' ') }
}

fn is_alphanumeric(char: Char) -> Bool {
  unicode.is_letter(char)
    or unicode.category(char) is :decimal_number | :letter_number | :other_number
}

fn in_case(text: Str, case: Case) -> Text {
  var rest = text
  first = rest.next_char() else return ""
  match case {
    :as_written => text
    :capital => "{unicode.title_char(first)}{rest}"
    :lower => "{unicode.lower_char(first)}{rest}"
  }
}
