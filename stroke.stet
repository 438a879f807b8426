// Strokes, and the raw form that reporters write them in, such as "KAT", "-G" or "1-9".

// The keys of the machine, in steno order. While the number bar is down, a key that has a digit is
// written as that digit.
pub table Key | letter: Char | digit: Char? {
  number_bar  | '#'          | none
  left_s      | 'S'          | '1'
  left_t      | 'T'          | '2'
  left_k      | 'K'          | none
  left_p      | 'P'          | '3'
  left_w      | 'W'          | none
  left_h      | 'H'          | '4'
  left_r      | 'R'          | none
  a           | 'A'          | '5'
  o           | 'O'          | '0'
  star        | '*'          | none
  e           | 'E'          | none
  u           | 'U'          | none
  right_f     | 'F'          | '6'
  right_r     | 'R'          | none
  right_p     | 'P'          | '7'
  right_b     | 'B'          | none
  right_l     | 'L'          | '8'
  right_g     | 'G'          | none
  right_t     | 'T'          | '9'
  right_s     | 'S'          | none
  right_d     | 'D'          | none
  right_z     | 'Z'          | none
}

// One or more keys that were pressed together, with a bit for each.
pub type Stroke = u32 where 0 < it < 1 << 23

// Returns the key's bit. A stroke is the bits of its keys, joined with |.
export fn Key.bit(self) -> u32 { u32(1) << Int(self) }

// The star by itself undoes the previous stroke.
pub const undo: Stroke = Key.star.bit()

fn Key.is_in(self, keys: u32) -> Bool { (keys & @bit()) != 0 }

// The bits of all the keys that have a digit.
const digit_keys = u32(Key.all.filter(key => key.digit is not none).sum(key => key.bit()))

// Returns true if the keys are the number bar and one or more that have a digit, and no other.
pub fn is_number(keys: u32) -> Bool {
  (keys & ~digit_keys) == Key.number_bar.bit() and (keys & digit_keys) != 0
}

// Returns the digits of the stroke's keys, in steno order.
pub fn digits(stroke: Stroke) -> Text {
  var text = ""
  for key in Key.all {
    if key.is_in(stroke) and key.digit is some(digit) { text.push_char(digit) }
  }

  text
}

// Reads a stroke's raw form. Returns none if it isn't one, as when its keys are out of order.
pub fn parse(raw: [u8]) -> Stroke? {
  var keys: u32 = 0, next = 0
  for byte in raw {
    symbol = Char(byte)
    if symbol == '-' {
      if next > Int(Key.e) { return none }
      next = Int(Key.e)
      continue
    }

    key = try Key.all.first_where(key => {
      Int(key) >= next and (key.letter == symbol or key.digit == symbol)
    })

    keys |= key.bit()
    if key.digit == symbol { keys |= Key.number_bar.bit() }
    next = Int(key) + 1
  }

  Stroke.of(keys)
}

// Returns the stroke's raw form, which `parse` reads back.
pub fn raw_form(stroke: Stroke) -> Text {
  claim not result.is_empty()
  claim result.bytes.last() != '-'
  claim every byte in result.bytes { byte is 'A'..='Z' | '0'..='9' | '#' | '*' | '-' }

  has_digits =
    Key.number_bar.is_in(stroke) and Key.all.any(key => key.is_in(stroke) and key.digit is not none)

  // Four letters are on both sides, so a vowel, the star or a hyphen has to mark the middle.
  var raw = "", is_past_middle = false
  for key in Key.all {
    invariant raw.bytes.last() != '-'  // A hyphen is only written just before a key.

    if not key.is_in(stroke) or (key == :number_bar and has_digits) { continue }
    if Int(key) >= Int(Key.right_f) and not is_past_middle { raw.push('-') }
    is_past_middle = Int(key) >= Int(Key.a)
    raw.push_char(if has_digits { key.digit else key.letter } else { key.letter })
  }

  raw
}
