// Writes translations one after another, with their spaces, capitals, spelling and speaker labels.
//
// Its other parts are closing.stet for {*!} and fitting.stet for final text, and pen_specs.stet and
// shielding.stet for the proofs.

part closing, fitting, pen_specs, shielding

import ./capitals { with_case }
import ./joins { Joins }
import ./limits { kept_bytes, longest_closed_word, longest_text }
import ./notation { Case, Joint, Piece, Words }
import ./shield { Shield, fillers }
import ./spelling
import ./transcript { Ending }
import ./utf8 { at_least_last }

// The end of the text at some moment, with all that's needed to carry on from there. An earlier pen
// can write something else in place of whatever followed it.
pub type Pen {
  pub readonly ending: Ending = Ending {},
  pub readonly shield: Shield = Shield.new(),
  // What the last words asked for on their right.
  joint: Joint = :space,
  next_case: Case = :capital,
  // Whether `{.}` wrote or took the last period, with no words since.
  is_period_used: Bool = false,
  // Where each raw stroke ends in the whole text.
  pub readonly raw_ends: ProofOnly<List<Int>> = proof_only([]),
  // This comes after the one-byte fields, so that they pack. Each stroke copies many pens.
  joins: Joins = Joins.new(),
}

pub fn Pen.new() -> Pen { Pen {} }

// Returns the pen as it is after writing a translation. `final` is the final text, from where the
// pen's begins. A suffix makes its spelling change unless the translation would then not fit that
// text, and a space is closed up unless that text has it.
pub fn Pen.after(self, translation: [Piece], final: [u8] = []) -> Pen {
  claim result.ending.at == @ending.at
  claim if result.ending.text.is_empty() { @ending.text.is_empty() }
  claim if final.is_prefix_of(@ending.text) { final.is_prefix_of(result.ending.text) }
  claim result.still_shields(self) and result.raw_ends.size == @raw_ends.size

  // Only closing up moves any of the earlier text.
  claim closes_up(translation) or (result.spares(self) and result.raw_ends == @raw_ends)
  claim if translation == [:close_up] { result.has_closed_up(self, final) }

  verbatim = @verbatim_suffixes(translation, final)
  var pen = copy self
  for index, piece in translation {
    // Final text and raw strokes are safe after each piece, and not only at the end.
    invariant pen.ending.at == @ending.at
    invariant if final.is_prefix_of(@ending.text) { final.is_prefix_of(pen.ending.text) }
    invariant pen.still_shields(self) and pen.raw_ends.size == @raw_ends.size

    pen.write(piece, final, respells: not verbatim.has(index))
  }

  pen
}

// Returns the pen as it is after writing an unknown stroke. That's apart from the word before, and
// keeps its capitals, so that it can be read back.
pub fn Pen.after_raw(self, raw: Str) -> Pen {
  claim result.ending.at == @ending.at
  claim result.ending.text.bytes == with_word(@ending.text, raw)
  claim result.raw_ends == @raw_ends + [@ending.at + result.ending.text.size]
  claim if is_raw_form(raw) { result.still_shields(self) }

  var pen = copy self
  add_space(edit pen.ending.text)
  pen.ending.text.add(raw)
  pen.joins.grow(raw.size)
  pen.joint = :space
  pen.next_case = :as_written
  pen.shield.note_raw(@ending, pen.ending.end())
  pen.raw_ends = proof_only(@raw_ends + [pen.ending.end()])
  prove if is_raw_form(raw) { pen.still_shields(self) } by { adding_shields(self, pen) }
  pen
}

// Returns the same pen without the text that's too far back to matter.
pub fn Pen.trimmed(self) -> Pen {
  proved require @ending.at <= longest_text
  claim result.carries_on(self)
  claim if result.ending.text.is_empty() { @ending.text.is_empty() }

  proof utf8.boundary_is_near(@ending.text, @ending.text.size - kept_bytes)
  text = @ending.text.last_bytes(kept_bytes)
  Pen { ..self, ending: Ending { at: @ending.at + @ending.text.size - text.size, text } }
}

fn Pen.write(edit self, piece: Piece, final: [u8], respells: Bool) {
  match piece {
    :words(words) => @write_words(words, final, respells)
    :period => @write_period()
    :next_case(case) => @next_case = case
    :speaker(name) => @write_label(name)
    :close_up => @close_up(final)
  }
}

// Writes the space, and then the words with their case and any spelling change.
fn Pen.write_words(edit self, words: Words, final: [u8], respells: Bool) {
  claim @goes_on_from(old self, final) and @still_shields(old self)
  claim @joint == words.after

  // After a prefix, an infix or a bare join, nothing is erased. Nor does anything come between,
  // unless a change of case is due or a raw stroke has to be kept apart.
  claim if old @joint == :attach { (old @ending.text).bytes.is_prefix_of(@ending.text) }
  claim if old @joint == :attach
      and old @next_case == :as_written
      and old @shield.open_raw_end is none {
    @ending.text.bytes == (old @ending.text).bytes + words.text.bytes
  }

  if needs_space(@joint, words) { add_space(edit @ending.text) }
  proof adding_shields(old self, self)

  (text, still_due) = with_case(words, @next_case, @last_text())
  if begins_joined_word(@joint, words) { @joins.mark() }
  if respells and meets_word_end(@joint, words) { @add_suffix(text, final) } else { @add(text) }

  if not text.is_empty() { @is_period_used = false }
  @next_case = still_due
  @joint = words.after
}

// Ends a sentence. An abbreviation's period serves for that, but only once.
fn Pen.write_period(edit self) {
  if @is_period_used or not @ending.text.ends_with(".") { @add(".") }
  @is_period_used = true
  @joint = :space
}

// Begins a line with the speaker's name, exactly as the dictionary has it.
fn Pen.write_label(edit self, name: Str) {
  claim @still_shields(old self)

  // No space in the label, or just after it, can be closed up.
  claim @shield.closable_from > @ending.end()

  if @ending.text.bytes.last() is some(last) and last != '\n' { @ending.text.push('\n') }
  @ending.text.add("{name}:")
  @shield.note_label(@ending.end())
  @joins = Joins.new()
  @joint = :space
  @next_case = :capital
  proof labeling_shields(old self, self)
}

// Adds a suffix with its spelling change, or verbatim if final text rules that out.
fn Pen.add_suffix(edit self, suffix: Str, final: [u8]) {
  claim @goes_on_from(old self, final) and @still_shields(old self)

  change = spelling.change_before(@last_text(), suffix, @joins)
  kept = @ending.text.size - change.erase
  respelled = change.link + suffix
  if @would_spoil_final(kept, respelled, final) { return @add(suffix) }

  @ending.text.truncate(kept)
  @joins.shrink(change.erase)
  @add(respelled)
  prove @still_shields(old self) by {
    if change.erase > 0 { respelling_shields(old self, self, kept) }
  }
}

// Adds text as it stands, but for a space before what would read as another key of a raw stroke.
fn Pen.add(edit self, text: Str) {
  claim @adds_to(old self) and @raw_ends == old @raw_ends and @still_shields(old self)

  gap = @shield.gap_in(text, @ending)
  @shield.note_text(text, @ending)
  if gap is some(at) {
    @ending.text.add("{text[..at]} {text[at..]}")
  } else {
    @ending.text.add(text)
  }

  @joins.grow(text.size - text.bytes.count(byte => byte == ' '))
  proof adding_shields(old self, self)
}

// All of the text that a suffix goes by, even partway through a long entry.
fn Pen.last_text(self) -> Str { @ending.text.last_bytes(kept_bytes) }

// Spacing and joins. `previous` is what the last words asked for on their right.

fn needs_space(previous: Joint, words: Words) -> Bool {
  is_joined =
    previous == :attach or words.before == :attach or (previous == :glue and words.before == :glue)
  not is_joined and words.text.get(0) is some(first) and not first.is_space()
}

// Returns true for a word after a prefix, an infix or a bare join, which doubles as it would alone.
fn begins_joined_word(previous: Joint, words: Words) -> Bool {
  previous == :attach and words.before != :attach
}

// Returns true for a suffix with no join due. Only then can it change a spelling.
fn meets_word_end(previous: Joint, words: Words) -> Bool {
  previous != :attach and words.is_suffix()
}

// Adds a space, unless the text is empty or already ends with one or a line break.
fn add_space(edit text: Text) {
  if text.bytes.last() is some(last) and not last.is_space() { text.push(' ') }
}
