// What it means for a pen to keep other keys off its raw strokes. None of this is built.

part of pen

// Says that no key can be read from `end` on, either at once or after hyphens.
pub spec fn no_key_follows(text: [u8], end: Int) -> Bool {
  0 <= end <= text.size and not has_key_at(text, text.skip(end, "-"))
}

spec fn has_key_at(text: [u8], at: Int) -> Bool {
  text.get(at) is some('A'..='Z' | '0'..='9' | '#' | '*')
}

// Says that this is all keys and hyphens, and ends in a key.
pub spec fn is_raw_form(raw: [u8]) -> Bool {
  has_key_at(raw, raw.size - 1) and every at, byte in raw { byte == '-' or has_key_at(raw, at) }
}

// Says that a raw stroke could end at this place, and that no key follows it. If just hyphens and
// spaces follow, the pen knows it. If a key comes after those, the first space has to stay.
pub spec fn Pen.shields(self, text: [u8], end: Int) -> Bool {
  if not 0 < end <= text.size { return false }

  (gap, next) = (text.skip(end, "-"), text.skip(end, fillers))
  (has_key_at(text, end - 1) or text[end - 1] == '-')
    and (next < text.size or @shield.open_raw_end == gap)
    and if has_key_at(text, next) { gap < next and gap < @shield.closable_from }
}

// Says that the pen shields every raw stroke in its version of the whole transcript.
pub spec fn Pen.shields_all(self, transcript: [u8]) -> Bool {
  opaque
  @ending.at <= transcript.size
    and (@ending.at == 0 or not @ending.text.is_empty())
    and every end in @raw_ends { @shields(@ending.applied_to(transcript), end) }
}

// Says that the pen shields its raw strokes in any transcript where the earlier one did.
pub spec fn Pen.still_shields(self, earlier: Pen) -> Bool {
  every transcript: [u8] {
    if earlier.shields_all(transcript) { @shields_all(transcript) }
  }
}

// Says that the pen took due note when this was added to the earlier one's text.
spec fn Pen.has_noted(self, earlier: Pen, added: [u8]) -> Bool {
  if @shield.closable_from < earlier.shield.closable_from { return false }
  end = earlier.shield.open_raw_end else return true
  touches = end == earlier.ending.at + earlier.ending.text.size

  // No raw stroke ends an empty text, or in white space.
  if touches and earlier.ending.text.bytes.last()?.is_space() != false { return true }

  (hyphens, next) = (added.skip(0, "-"), added.skip(0, fillers))
  gap = if touches { end + hyphens } else { end }
  if next == added.size { return @shield.open_raw_end == gap }
  if has_key_at(added, next) {
    gap < @shield.closable_from and (not touches or hyphens < next)
  }
}

// Says that the pen is the earlier one with more text, of which it took due note.
spec fn Pen.adds_to(self, earlier: Pen) -> Bool {
  @ending.at == earlier.ending.at
    and earlier.ending.text.bytes.is_prefix_of(@ending.text)
    and @has_noted(earlier, @ending.text.bytes[earlier.ending.text.size..])
}

// A raw stroke that's added is shielded too.
proof fn adding_shields(earlier: Pen, later: Pen) {
  require later.adds_to(earlier)

  spec size = later.ending.text.size

  require later.raw_ends == earlier.raw_ends
    or (later.raw_ends == earlier.raw_ends + [later.ending.at + size]
      and later.shield.open_raw_end == later.ending.at + size
      and (has_key_at(later.ending.text, size - 1) or later.ending.text.bytes.last() == '-'))

  claim later.still_shields(earlier)

  prove every transcript: [u8] {
    if earlier.shields_all(transcript) { later.shields_all(transcript) }
  } by {
    spec text = earlier.ending.applied_to(transcript)
    spec added = later.ending.text.bytes[earlier.ending.text.size..]
    prove every end in earlier.raw_ends { later.shields(text + added, end) } by {
      adding_shields_one(earlier, later, text, added, end)
    }
  }
}

proof fn adding_shields_one(earlier: Pen, later: Pen, text: [u8], added: [u8], end: Int) {
  require earlier.shields(text, end), later.has_noted(earlier, added)
  require text.size == earlier.ending.at + earlier.ending.text.size
  require text.last() == earlier.ending.text.bytes.last()
  claim later.shields(text + added, end)
}

// A label follows a line break, which ends any run of hyphens and spaces.
proof fn labeling_shields(earlier: Pen, later: Pen) {
  spec text = earlier.ending.text.bytes

  require later.ending.at == earlier.ending.at, text.is_prefix_of(later.ending.text)
  require later.shield.closable_from >= earlier.shield.closable_from,
    later.raw_ends == earlier.raw_ends
  require text.is_empty() or text.last() == '\n' or later.ending.text.get(text.size) == '\n'

  claim later.still_shields(earlier)
}

// Says that the pen is the earlier one with lowercase letters erased from `kept` on, and that what
// takes their place begins with another.
spec fn Pen.respells(self, earlier: Pen, kept: Int) -> Bool {
  text = earlier.ending.text.bytes
  0 <= kept < text.size
    and (every at in kept..text.size { text[at] is 'a'..='z' })
    and text[..kept].is_prefix_of(@ending.text)
    and @ending.text.get(kept) is some('a'..='z')
    and @ending.at == earlier.ending.at
    and @shield.closable_from >= earlier.shield.closable_from
    and @raw_ends == earlier.raw_ends
}

proof fn respelling_shields(earlier: Pen, later: Pen, kept: Int) {
  require later.respells(earlier, kept)
  claim later.still_shields(earlier)

  prove every transcript: [u8] {
    if earlier.shields_all(transcript) { later.shields_all(transcript) }
  } by {
    spec text = earlier.ending.applied_to(transcript)
    spec next = later.ending.applied_to(transcript)
    prove every end in earlier.raw_ends { later.shields(next, end) } by {
      respelling_shields_one(earlier, later, text, next, earlier.ending.at + kept, end)
    }
  }
}

proof fn respelling_shields_one(
  earlier: Pen,
  later: Pen,
  text: [u8],
  next: [u8],
  kept: Int,
  end: Int,
) {
  require earlier.shields(text, end), later.shield.closable_from >= earlier.shield.closable_from
  require 0 <= kept < min(text.size, next.size), text[..kept] == next[..kept]
  require next[kept] is 'a'..='z', every at in kept..text.size { text[at] is 'a'..='z' }
  claim later.shields(next, end)
}

// Says that the pen is the earlier one without the last space of its text, and has followed that.
spec fn Pen.has_closed(self, earlier: Pen, space: Int) -> Bool {
  text = earlier.ending.text.bytes
  place = earlier.ending.at + space
  is_last_space(text, space)
    and @ending.at == earlier.ending.at
    and @ending.text.bytes == without(text, space)
    and @has_followed(earlier, place, earlier.ending.at + text.size)
    and @raw_ends == earlier.raw_ends.map(end => moved(end, place))
}

spec fn is_last_space(text: [u8], space: Int) -> Bool {
  0 <= space < text.size - 1
    and text[space] == ' '
    and every at in space + 1..text.size { text[at] != ' ' }
}

spec fn Pen.has_followed(self, earlier: Pen, space: Int, size: Int) -> Bool {
  @shield.closable_from == earlier.shield.closable_from <= space
    and if earlier.shield.open_raw_end is some(end) {
      @shield.open_raw_end == if end >= space { size - 1 } else { end }
    }
}

// Where a place in the text is, once the space has gone.
spec fn moved(place: Int, space: Int) -> Int {
  if place > space { place - 1 } else { place }
}

proof fn closing_shields(earlier: Pen, later: Pen, space: Int) {
  require later.has_closed(earlier, space)
  claim later.still_shields(earlier)

  prove every transcript: [u8] {
    if earlier.shields_all(transcript) { later.shields_all(transcript) }
  }
}
