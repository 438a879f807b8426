// Writes translations one after another, with their spaces, capitals, spelling and speaker labels.

part fitting, shielding

import ./capitals { with_case }
import ./joins { Joins }
import ./limits { kept_bytes, longest_closed_word, longest_text }
import ./notation { Case, Joint, Piece, Words }
import ./shield { Shield, fillers }
import ./spelling
import ./transcript { Ending }
import ./utf8 { at_least_last }

// The end of the text at some moment, with all that's needed to carry on from there. An earlier pen
// can write something else in place of whatever followed it.
pub type Pen {
  pub readonly ending: Ending = Ending {},
  pub readonly shield: Shield = Shield.new(),
  // What the last words asked for on their right.
  joint: Joint = :space,
  next_case: Case = :capital,
  // Whether `{.}` wrote or took the last period, with no words since.
  is_period_used: Bool = false,
  // Where each raw stroke ends in the whole text.
  pub readonly raw_ends: ProofOnly<List<Int>> = proof_only([]),
  // This comes after the one-byte fields, so that they pack. Each stroke copies many pens.
  joins: Joins = Joins.new(),
}

pub fn Pen.new() -> Pen { Pen {} }

// Returns the pen as it is after writing a translation. `final` is the final text, from where the
// pen's begins. A suffix makes its spelling change unless the translation would then not fit that
// text, and a space is closed up unless that text has it.
pub fn Pen.after(self, translation: [Piece], final: [u8] = []) -> Pen {
  claim result.ending.at == @ending.at
  claim if result.ending.text.is_empty() { @ending.text.is_empty() }
  claim if final.is_prefix_of(@ending.text) { final.is_prefix_of(result.ending.text) }
  claim result.still_shields(self) and result.raw_ends.size == @raw_ends.size

  // Only closing up moves any of the earlier text.
  claim closes_up(translation) or (result.spares(self) and result.raw_ends == @raw_ends)
  claim if translation == [:close_up] { result.has_closed_up(self, final) }

  plain = @plain_suffixes(translation, final)
  var pen = copy self
  for index, piece in translation {
    // Final text and raw strokes are safe after each piece, and not only at the end.
    invariant pen.ending.at == @ending.at
    invariant if final.is_prefix_of(@ending.text) { final.is_prefix_of(pen.ending.text) }
    invariant pen.still_shields(self) and pen.raw_ends.size == @raw_ends.size

    pen.write(piece, final, respells: not plain.has(index))
  }

  pen
}

fn Pen.write(edit self, piece: Piece, final: [u8], respells: Bool) {
  match piece {
    :words(words) => @write_words(words, final, respells)
    :period => @write_period()
    :next_case(case) => @next_case = case
    :speaker(name) => @write_label(name)
    :close_up => @close_up(final)
  }
}

// Says that the earlier pen's text is still there, apart from lowercase letters. A raw stroke has
// none of those, so it stays whole.
pub spec fn Pen.spares(self, earlier: Pen) -> Bool {
  every at, byte in earlier.ending.text.bytes {
    if byte is not 'a'..='z' { @ending.text.get(at) == byte }
  }
}

// Says that the pen is the earlier one, but for the space before the last word. That goes unless
// it's final, or the pen was keeping it for a speaker label or a raw stroke.
pub spec fn Pen.has_closed_up(self, earlier: Pen, final: [u8]) -> Bool {
  text = earlier.ending.text.bytes
  @joint == earlier.joint
    and @next_case == earlier.next_case
    and if space_before_last_word(text) is some(space)
        and earlier.ending.at + space >= earlier.shield.closable_from
        and not text[..space + 1].is_prefix_of(final) {
          @ending.text.bytes == without(text, space)
        } else {
          self == earlier
        }
}

// Where the last white space is, if it's a space, and a word of up to 30 bytes follows it.
pub spec fn space_before_last_word(text: [u8]) -> Int? {
  space = try text.find_last_where(byte => byte.is_space())
  if text[space] == ' ' and 1 <= text.size - space - 1 <= 30 { space } else { none }
}

pub spec fn without(text: [u8], at: Int) -> [u8] {
  if 0 <= at < text.size { text[..at] + text[at + 1..] } else { text }
}

// Says that the pen has written words or a label, and erased only lowercase letters that aren't
// final. Final text that goes on past the pen's, or differs from it, may itself call for a change.
spec fn Pen.goes_on_from(self, earlier: Pen, final: [u8]) -> Bool {
  @ending.at == earlier.ending.at
    and @spares(earlier)
    and (if @ending.text.is_empty() { earlier.ending.text.is_empty() })
    and (if final.is_prefix_of(earlier.ending.text) { final.is_prefix_of(@ending.text) })
    and @raw_ends == earlier.raw_ends
}

// Returns the pen as it is after writing an unknown stroke. That's apart from the word before, and
// keeps its capitals, so that it can be read back.
pub fn Pen.after_raw(self, raw: Str) -> Pen {
  claim result.ending.at == @ending.at
  claim result.ending.text.bytes == with_word(@ending.text, raw)
  claim result.raw_ends == @raw_ends + [@ending.at + result.ending.text.size]
  claim if is_raw_form(raw) { result.still_shields(self) }

  var pen = copy self
  add_space(edit pen.ending.text)
  pen.ending.text.add(raw)
  pen.joins.grow(raw.size)
  pen.joint = :space
  pen.next_case = :as_written
  pen.shield.note_raw(@ending, pen.ending.end())
  pen.raw_ends = proof_only(@raw_ends + [pen.ending.end()])
  prove if is_raw_form(raw) { pen.still_shields(self) } by { adding_shields(self, pen) }
  pen
}

// The text and then the word, with a space between unless the text is empty or ends in white space.
pub spec fn with_word(text: [u8], word: [u8]) -> [u8] {
  if text.last() is some(last) and not last.is_space() { text + [' '] + word } else { text + word }
}

// Says that this is the other pen, with just the end of its text.
pub spec fn Pen.carries_on(self, other: Pen) -> Bool {
  @ending.text == other.ending.text.last_bytes(kept_bytes)
    and self == Pen { ..other, ending: @ending }
}

// Returns the same pen without the text that's too far back to matter.
pub fn Pen.trimmed(self) -> Pen {
  proved require @ending.at <= longest_text
  claim result.carries_on(self)
  claim if result.ending.text.is_empty() { @ending.text.is_empty() }

  proof utf8.boundary_is_near(@ending.text, @ending.text.size - kept_bytes)
  text = @ending.text.last_bytes(kept_bytes)
  Pen { ..self, ending: Ending { at: @ending.at + @ending.text.size - text.size, text } }
}

// Returns true if the translation closes up, and so may need more of the text than a pen keeps.
pub fn closes_up(translation: [Piece]) -> Bool { translation.any(piece => piece is :close_up) }

// Each space that's closed up uses a byte of the pen's text.
fn bytes_needed(translation: [Piece]) -> Int {
  kept_bytes + translation.count(piece => piece is :close_up)
}

// The pen that writes the translation, given the whole text that this one is at the end of.
pub spec fn Pen.ready_for(self, translation: [Piece], whole: Str) -> Pen {
  if not closes_up(translation) or whole.size > longest_text { return self }
  text = at_least_last(whole, bytes_needed(translation))
  Pen { ..self, ending: Ending { at: whole.size - text.size, text } }
}

// Returns the same pen with enough text for a translation that closes up. The whole text is `start`
// and then `rest`.
pub fn Pen.widened(
  self,
  translation: [Piece],
  start: Str,
  rest: Str,
  whole: ProofOnly<Text>,
) -> Pen {
  proved require closes_up(translation),
    whole.bytes == start.bytes + rest.bytes,
    whole.size <= longest_text
  claim result == @ready_for(translation, whole) and result.raw_ends == @raw_ends
  claim whole.is_boundary(result.ending.at)
    and whole.bytes[result.ending.at..] == result.ending.text.bytes
  claim result.ending.at == 0 or not result.ending.text.is_empty()
  claim if @shields_all(whole) and @ending.applied_to(whole) == whole.bytes {
    result.shields_all(whole)
  }

  size = bytes_needed(translation)
  near = at_least_last(start, size) + rest
  text = at_least_last(near, size)
  Pen { ..self, ending: Ending { at: start.size + rest.size - text.size, text } }
}

// Writes the space, and then the words with their case and any spelling change.
fn Pen.write_words(edit self, words: Words, final: [u8], respells: Bool) {
  claim @goes_on_from(old self, final) and @still_shields(old self)
  claim @joint == words.after

  // After a prefix, an infix or a bare join, nothing is erased. Nor does anything come between,
  // unless a change of case is due or a raw stroke has to be kept apart.
  claim if old @joint == :attach { (old @ending.text).bytes.is_prefix_of(@ending.text) }
  claim if old @joint == :attach
      and old @next_case == :as_written
      and old @shield.open_raw_end is none {
    @ending.text.bytes == (old @ending.text).bytes + words.text.bytes
  }

  if needs_space(@joint, words) { add_space(edit @ending.text) }
  proof adding_shields(old self, self)

  (text, still_due) = with_case(words, @next_case, @last_text())
  if begins_joined_word(@joint, words) { @joins.mark() }
  if respells and meets_word_end(@joint, words) { @add_suffix(text, final) } else { @add(text) }

  if not text.is_empty() { @is_period_used = false }
  @next_case = still_due
  @joint = words.after
}

// Each of the next three goes by what the last words asked for on their right, and by the new
// words.

fn needs_space(previous: Joint, words: Words) -> Bool {
  is_joined =
    previous == :attach or words.before == :attach or (previous == :glue and words.before == :glue)
  not is_joined and words.text.get(0) is some(first) and not first.is_space()
}

// Returns true for a word after a prefix, an infix or a bare join, which doubles as it would alone.
fn begins_joined_word(previous: Joint, words: Words) -> Bool {
  previous == :attach and words.before != :attach
}

// Returns true for a suffix with no join due. Only then can it change a spelling.
fn meets_word_end(previous: Joint, words: Words) -> Bool {
  previous != :attach and words.is_suffix()
}

// Ends a sentence. An abbreviation's period serves for that, but only once.
fn Pen.write_period(edit self) {
  if @is_period_used or not @ending.text.ends_with(".") { @add(".") }
  @is_period_used = true
  @joint = :space
}

// Adds text as it stands, but for a space before what would read as another key of a raw stroke.
fn Pen.add(edit self, text: Str) {
  claim @adds_to(old self) and @raw_ends == old @raw_ends and @still_shields(old self)

  gap = @shield.gap_in(text, @ending)
  @shield.note_text(text, @ending)
  if gap is some(at) {
    @ending.text.add("{text[..at]} {text[at..]}")
  } else {
    @ending.text.add(text)
  }

  @joins.grow(text.size - text.bytes.count(byte => byte == ' '))
  proof adding_shields(old self, self)
}

// Begins a line with the speaker's name, exactly as the dictionary has it.
fn Pen.write_label(edit self, name: Str) {
  claim @still_shields(old self)

  // No space in the label, or just after it, can be closed up.
  claim @shield.closable_from > @ending.end()

  if @ending.text.bytes.last() is some(last) and last != '\n' { @ending.text.push('\n') }
  @ending.text.add("{name}:")
  @shield.note_label(@ending.end())
  @joins = Joins.new()
  @joint = :space
  @next_case = :capital
  proof labeling_shields(old self, self)
}

// Takes out the space just before the last word, unless it has to stay.
fn Pen.close_up(edit self, final: [u8]) {
  claim @has_closed_up(old self, final) and @ending.at == old @ending.at
  claim @still_shields(old self) and @raw_ends.size == old @raw_ends.size

  near = @ending.text.bytes.last_items(longest_closed_word + 1)
  found = near.find_last_where(byte => byte.is_space()) else return
  space = @ending.text.size - near.size + found
  if @ending.text[space] != ' ' or found == near.size - 1 { return }
  if not @shield.lets_close(@ending.at + space) { return }
  if final.starts_with(@ending.text.bytes[..space + 1]) { return }

  word = copy @ending.text[space + 1..]
  @ending.text.truncate(space)
  @ending.text.add(word)
  @joins.mark(word.size)
  @shield.note_closed(@ending.at + space, @ending.end())
  @raw_ends = proof_only(@raw_ends.map(end => moved(end, @ending.at + space)))
  proof closing_shields(old self, self, space)
}

// All of the text that a suffix goes by, even partway through a long entry.
fn Pen.last_text(self) -> Str { @ending.text.last_bytes(kept_bytes) }

fn Pen.add_suffix(edit self, suffix: Str, final: [u8]) {
  claim @goes_on_from(old self, final) and @still_shields(old self)

  change = spelling.change_before(@last_text(), suffix, @joins)
  kept = @ending.text.size - change.erase
  respelled = change.link + suffix
  erases_final = kept < final.size and @ending.text.bytes.starts_with(final)
  if erases_final and not respelled.bytes.starts_with(final[kept..]) { return @add(suffix) }

  @ending.text.truncate(kept)
  @joins.shrink(change.erase)
  @add(respelled)
  prove @still_shields(old self) by {
    if change.erase > 0 { respelling_shields(old self, self, kept) }
  }
}

// Adds a space, unless the text is empty or already ends with one or a line break.
fn add_space(edit text: Text) {
  if text.bytes.last() is some(last) and not last.is_space() { text.push(' ') }
}
