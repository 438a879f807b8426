// The kinds of character that the rules go by.
//
// Three rules ask for "a letter or a digit", and they're meant to differ:
//
//   Rule                        Asks                         a, é or 7   e and U+0301   ½
//   A fold can follow           is_letter_or_digit           yes         no             no
//   A suffix keeps its case     that, or ends_in_letter      yes         yes            no
//   A capital goes no further   is_letter_or_number          yes         at the e       yes
//
// Only `ends_in_letter` and `before_letter` take a combining accent as part of its letter.

import unicode

// Returns true for a letter or a decimal digit, of any script.
pub fn is_letter_or_digit(char: Char) -> Bool { unicode.is_letter(char) or unicode.is_digit(char) }

// Returns true for those, and for any other sign of a number, such as ½ or Ⅳ.
pub fn is_letter_or_number(char: Char) -> Bool {
  is_letter_or_digit(char) or unicode.category(char) is :letter_number | :other_number
}

// Returns true if the text ends in a letter, with any combining accents that it has.
pub fn ends_in_letter(text: Str) -> Bool { before_letter(text) is not none }

// Returns the text without that letter, or none if it doesn't end in one.
pub fn before_letter(text: Str) -> Str? {
  claim if result is some(rest) { rest.size < text.size }

  var rest = unicode.split_suffix_where(text, is_accent).0
  if unicode.is_letter(try rest.next_back()) { rest } else { none }
}

fn is_accent(char: Char) -> Bool {
  unicode.category(char) is :nonspacing_mark | :spacing_mark | :enclosing_mark
}

// Every rule treats the straight one and the curly one alike.
pub fn is_apostrophe(char: Char) -> Bool { char is '\'' | '’' }

// Returns the text without the apostrophe that it ends in, or none if it doesn't end in one.
pub fn before_apostrophe(text: Str) -> Str? {
  var rest = text
  if is_apostrophe(try rest.next_back()) { rest } else { none }
}
