// Takes the end of a text, without cutting a character in two.
//
// There are two ways to round. `Str.last_bytes` leaves a split character out, so it suits a limit
// on how much is kept or read. `at_least_last` takes all of it in, so it suits code that needs that
// many bytes.

// Returns the last `size` bytes of the text, with the rest of any character that they split.
pub fn at_least_last(text: Str, size: Int) -> Str {
  proved require size >= 0
  claim terminates
  claim never panics
  spec start = text.size - result.size
  claim 0 <= start <= max(text.size - size, 0)
    and text.is_boundary(start)
    and result == text[start..]
  claim every at in start + 1..=text.size - size { not text.is_boundary(at) }

  var first = max(text.size - size, 0)
  while not text.is_boundary(first) {
    decreases first

    first -= 1
  }

  text[first..]
}

// No character has more than four bytes, so one begins or the text ends soon after any place.
pub proof fn boundary_is_near(text: [u8], at: Int) {
  require is_utf8(text)
  decreases text.size
  claim if 0 <= at <= text.size {
    text.is_boundary(at)
      or text.is_boundary(at + 1)
      or text.is_boundary(at + 2)
      or text.is_boundary(at + 3)
  }

  if text.size > 0 {
    width = utf8_width(text[0])
    boundary_is_near(text[width..], at - width)
  }
}
