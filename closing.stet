// Closes up the last two words, for {*!}.
//
// A pen keeps only the end of the text, and each space that goes brings earlier text into play. So
// before a translation that closes up, the window gives the pen more by `widened`.

part of pen

// Takes out the space just before the last word, unless it has to stay.
fn Pen.close_up(edit self, final: [u8]) {
  claim @has_closed_up(old self, final) and @ending.at == old @ending.at
  claim @still_shields(old self) and @raw_ends.size == old @raw_ends.size

  near = @ending.text.bytes.last_items(longest_closed_word + 1)
  found = near.find_last_where(byte => byte.is_space()) else return
  space = @ending.text.size - near.size + found
  if @ending.text[space] != ' ' or found == near.size - 1 { return }
  if not @shield.lets_close(@ending.at + space) { return }
  if final.starts_with(@ending.text.bytes[..space + 1]) { return }

  word = copy @ending.text[space + 1..]
  @ending.text.truncate(space)
  @ending.text.add(word)
  @joins.mark(word.size)
  @shield.note_closed(@ending.at + space, @ending.end())
  @raw_ends = proof_only(@raw_ends.map(end => moved(end, @ending.at + space)))
  proof closing_shields(old self, self, space)
}

// Returns true if the translation closes up, and so may need more of the text than a pen keeps.
pub fn closes_up(translation: [Piece]) -> Bool { translation.any(piece => piece is :close_up) }

// Each space that's closed up uses a byte of the pen's text.
fn bytes_needed(translation: [Piece]) -> Int {
  kept_bytes + translation.count(piece => piece is :close_up)
}

// Returns the same pen with enough text for a translation that closes up. The whole text is `start`
// and then `rest`.
pub fn Pen.widened(
  self,
  translation: [Piece],
  start: Str,
  rest: Str,
  whole: ProofOnly<Text>,
) -> Pen {
  proved require closes_up(translation),
    whole.bytes == start.bytes + rest.bytes,
    whole.size <= longest_text
  claim result == @ready_for(translation, whole) and result.raw_ends == @raw_ends
  claim whole.is_boundary(result.ending.at)
    and whole.bytes[result.ending.at..] == result.ending.text.bytes
  claim result.ending.at == 0 or not result.ending.text.is_empty()
  claim if @shields_all(whole) and @ending.applied_to(whole) == whole.bytes {
    result.shields_all(whole)
  }

  size = bytes_needed(translation)
  near = at_least_last(start, size) + rest
  text = at_least_last(near, size)
  Pen { ..self, ending: Ending { at: start.size + rest.size - text.size, text } }
}
