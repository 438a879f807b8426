// Decides what a capital or a lowercase letter that's due does to the next words.

import unicode
import ./characters { ends_in_letter, is_apostrophe, is_letter_or_digit, is_letter_or_number }
import ./notation { Case, Words }

// Returns the words' text as it's written after `before`, and the case that's then still due.
pub fn with_case(words: Words, due: Case, before: Str) -> (Text, Case) {
  claim if due == :as_written { result.0 == words.text }

  if due == :as_written { return (words.text, due) }

  // The case waits for a letter or a number, so it passes over quotation marks and brackets.
  (marks, rest) = unicode.split_prefix_where(words.text, char => not is_letter_or_number(char))
  var others = rest
  first = others.next_char() else return (words.text, due)

  // It was meant for a word. So what's only the end of the word before uses it up, and is
  // unchanged.
  if is_apostrophe_ending(words, marks) or continues_word(words, before) {
    return (words.text, :as_written)
  }

  cased = if due == :capital { unicode.title_char(first) } else { unicode.lower_char(first) }
  ("{marks}{cased}{others}", :as_written)
}

// Returns true for an ending such as {^'s}, which attaches and has just an apostrophe for its
// marks.
fn is_apostrophe_ending(words: Words, marks: Str) -> Bool {
  words.before == :attach and characters.before_apostrophe(marks) == ""
}

// Returns true for a suffix that begins with a letter, if the text before it ends as a word can.
fn continues_word(words: Words, before: Str) -> Bool {
  if not words.is_suffix() { return false }

  var text = before
  last = text.next_back() else return false
  first = words.text.chars.first() else return false
  unicode.is_letter(first)
    and (last == '.' or is_apostrophe(last) or is_letter_or_digit(last) or ends_in_letter(before))
}
