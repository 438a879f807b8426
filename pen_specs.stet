// The terms that the claims on a pen use. shielding.stet has those for raw strokes. None of this is
// built.

part of pen

// Writing

// Says that the earlier pen's text is still there, apart from lowercase letters. A raw stroke has
// none of those, so it stays whole.
pub spec fn Pen.spares(self, earlier: Pen) -> Bool {
  every at, byte in earlier.ending.text.bytes {
    if byte is not 'a'..='z' { @ending.text.get(at) == byte }
  }
}

// Says that the pen has written words or a label, and erased only lowercase letters that aren't
// final. Final text that goes on past the pen's, or differs from it, may itself call for a change.
spec fn Pen.goes_on_from(self, earlier: Pen, final: [u8]) -> Bool {
  @ending.at == earlier.ending.at
    and @spares(earlier)
    and (if @ending.text.is_empty() { earlier.ending.text.is_empty() })
    and (if final.is_prefix_of(earlier.ending.text) { final.is_prefix_of(@ending.text) })
    and @raw_ends == earlier.raw_ends
}

// The text and then the word, with a space between unless the text is empty or ends in white space.
pub spec fn with_word(text: [u8], word: [u8]) -> [u8] {
  if text.last() is some(last) and not last.is_space() { text + [' '] + word } else { text + word }
}

// Says that this is the other pen, with just the end of its text.
pub spec fn Pen.carries_on(self, other: Pen) -> Bool {
  @ending.text == other.ending.text.last_bytes(kept_bytes)
    and self == Pen { ..other, ending: @ending }
}

// Closing up

// Says that the pen is the earlier one, but for the space before the last word. That goes unless
// it's final, or the pen was keeping it for a speaker label or a raw stroke.
pub spec fn Pen.has_closed_up(self, earlier: Pen, final: [u8]) -> Bool {
  text = earlier.ending.text.bytes
  @joint == earlier.joint
    and @next_case == earlier.next_case
    and if space_before_last_word(text) is some(space)
        and earlier.ending.at + space >= earlier.shield.closable_from
        and not text[..space + 1].is_prefix_of(final) {
          @ending.text.bytes == without(text, space)
        } else {
          self == earlier
        }
}

// Where the last white space is, if it's a space, and a word of up to 30 bytes follows it.
pub spec fn space_before_last_word(text: [u8]) -> Int? {
  space = try text.find_last_where(byte => byte.is_space())
  if text[space] == ' ' and 1 <= text.size - space - 1 <= 30 { space } else { none }
}

pub spec fn without(text: [u8], at: Int) -> [u8] {
  if 0 <= at < text.size { text[..at] + text[at + 1..] } else { text }
}

// The pen that writes the translation, given the whole text that this one is at the end of.
pub spec fn Pen.ready_for(self, translation: [Piece], whole: Str) -> Pen {
  if not closes_up(translation) or whole.size > longest_text { return self }
  text = at_least_last(whole, bytes_needed(translation))
  Pen { ..self, ending: Ending { at: whole.size - text.size, text } }
}
