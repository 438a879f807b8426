// What it means for a pen to keep other keys off its raw strokes. None of this is built.

part of pen

// Says that no key can be read from `end` on, either at once or after hyphens.
pub spec fn no_key_follows(text: [u8], end: Int) -> Bool {
  0 <= end <= text.size
    and text.get(text.skip(end, "-")) is not some('A'..='Z' | '0'..='9' | '#' | '*')
}

// Says that a raw stroke could end at this place, that no key follows it, and that the pen knows if
// one still could. The place is 0 if the text begins among the stroke's hyphens.
pub spec fn Pen.shields(self, text: [u8], end: Int) -> Bool {
  not text.is_empty()
    and no_key_follows(text, end)
    and (end == 0 or text[end - 1] is 'A'..='Z' | '0'..='9' | '#' | '*' | '-')
    and (@open_raw_end == @end() or text.skip(end, "-") < text.size)
}

// Says that the pen shields each place that the earlier one did, in the text that they keep.
pub spec fn Pen.still_shields(self, earlier: Pen) -> Bool {
  opaque
  every end in 0..=earlier.ending.text.size {
    if earlier.shields(earlier.ending.text, end) { @shields(@ending.text, end) }
  }
}

// Says that the pen shields every raw stroke in its version of the whole transcript.
pub spec fn Pen.shields_all(self, transcript: [u8]) -> Bool {
  opaque
  every end in @raw_ends { @shields(@ending.applied_to(transcript), end) }
}

// A pen that shields every raw stroke still does, once it has written an entry or one more of them.
pub proof fn still_shields_all(earlier: Pen, later: Pen, transcript: [u8]) {
  require earlier.ending.at == later.ending.at <= transcript.size
  require earlier.ending.at == 0 or not earlier.ending.text.is_empty()
  require earlier.shields_all(transcript), later.still_shields(earlier)
  require later.raw_ends == earlier.raw_ends
    or (later.raw_ends == earlier.raw_ends + [later.ending.at + later.ending.text.size]
      and later.shields(later.ending.text, later.ending.text.size))
  claim later.shields_all(transcript)

  prove every end in earlier.raw_ends {
    later.shields(later.ending.applied_to(transcript), end)
  } by {
    still_shields_one(earlier, later, transcript, end)
  }
}

proof fn still_shields_one(earlier: Pen, later: Pen, transcript: [u8], end: Int) {
  require earlier.ending.at == later.ending.at <= transcript.size
  require earlier.ending.at == 0 or not earlier.ending.text.is_empty()
  require later.still_shields(earlier), earlier.shields(earlier.ending.applied_to(transcript), end)
  claim later.shields(later.ending.applied_to(transcript), end)

  // Only a stroke whose hyphens reach the text that the pens keep can be affected.
  at = earlier.ending.at
  if earlier.ending.applied_to(transcript).skip(end, "-") >= at {
    prove earlier.shields(earlier.ending.text, max(end - at, 0))
  }
}
