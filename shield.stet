// Keeps raw strokes readable, and speaker labels whole.
//
// A raw stroke is read back from its characters, so no key's character may touch it, even across
// hyphens: "KAT" and then "S" would read as KATS. That takes two things. A space is put in when
// such a character is joined on, and a space that's doing this job is never closed up. The pen
// tells the shield of all that it writes, and shielding.stet proves that this is enough.

import ./limits { Place }
import ./transcript { Ending }

pub type Shield {
  // No space before this place in the whole text can be closed up. One place is enough, since once
  // a space stays, no earlier one can ever be just before the last word.
  pub readonly closable_from: Int = 0,
  // Where the last raw stroke and the hyphens that touch it end, in the whole text. It's none once
  // anything but hyphens and spaces follows, since no later key can then run into the stroke.
  pub readonly open_raw_end: Place? = none,
}

// What may stand between a raw stroke and a key that's kept off it.
pub const fillers = ascii_set("- ")

fn is_key(byte: u8) -> Bool { byte is 'A'..='Z' | '0'..='9' | '#' | '*' }

pub fn Shield.new() -> Shield { Shield {} }

// Returns how far into the text a space has to go, if it's written after `before`.
pub fn Shield.gap_in(self, text: Str, before: Ending) -> Size? {
  if @open_raw_end != before.end() { return none }

  rest = text.trim_start_chars("-")
  if is_key(try rest.get(0)) { text.size - rest.size } else { none }
}

// Returns true if the space at this place can be taken out.
pub fn Shield.lets_close(self, space: Place) -> Bool { space >= @closable_from }

// Notes that a raw stroke was written after `before`, and ends at `end`.
pub fn Shield.note_raw(edit self, before: Ending, end: Place) {
  @keep_space_after_raw()

  // A key or a hyphen would run into the stroke. So might whatever is behind a pen full of spaces.
  text = before.text.trim_end_chars(" ")
  could_run_in = if text.bytes.last() is some(last) {
    is_key(last) or last == '-'
  } else {
    before.at > 0
  }

  if could_run_in { @keep_space_at(before.at + text.size) }
  @open_raw_end = end
}

// Notes that the text is written after `before`, with any space that `gap_in` asked for.
pub fn Shield.note_text(edit self, text: Str, before: Ending) {
  if @open_raw_end == before.end() { @open_raw_end = before.end() + text.bytes.skip(0, "-") }
  if text.get(text.bytes.skip(0, fillers)) is some(first) {
    if is_key(first) { @keep_space_after_raw() }
    @open_raw_end = none
  }
}

// Notes that a speaker label ends at `end`. The spaces in it stay, and so does one just after it.
pub fn Shield.note_label(edit self, end: Place) {
  @keep_space_at(end)
  @open_raw_end = none
}

// Notes that the space at this place was closed up, and that the text now ends at `end`.
pub fn Shield.note_closed(edit self, space: Place, end: Place) {
  // The last word has the raw stroke in it, or else is hyphens that now touch it.
  if @open_raw_end is some(raw_end) and raw_end >= space { @open_raw_end = end }
}

// A key is next after a raw stroke, but for hyphens and spaces. So one space has to stay.
fn Shield.keep_space_after_raw(edit self) {
  if @open_raw_end is some(end) { @keep_space_at(end) }
}

fn Shield.keep_space_at(edit self, at: Place) { @closable_from = max(@closable_from, at + 1) }
