// The regular spelling changes that an American English word takes before a suffix. An irregular
// form, such as "paid", needs an entry of its own, which wins because it's longer.

import unicode
import ./characters { before_apostrophe, before_letter, is_apostrophe }
import ./joins { Joins }

// Erase this many letters from the word, and put `link` between it and the suffix.
pub data Change { erase: Size = 0, link: Text = "" }

const no_change = Change {}

// No change erases more bytes than this, as `change_before` claims. Fitting an entry to final text
// relies on that, to know which bytes are settled.
pub const most_erased = 2

// The suffixes that can change a word. Any other is attached as it is, as in "every" + "one".
const doubling_suffixes = word_set("""
  able ably age al ance ancy ant ed ee en ence ency ened ening ent er ery est ing ish ist or y
  """)
const other_suffixes = word_set("""
  ability ary ate ation ational es eth ful hood ial ic ical ify ion ional ious ism ition ity ive
  ization ize ized izing less ly ment ness ory ous s ure
  """)

// These also have a plural in "ies".
const plural_suffixes = word_set("ability ancy ary ency ery ity ory")

// Longer words double their last letter if the stress is there, which their spelling doesn't show.
const stressed_at_end = word_set("""
  abet abut acquit admit allot annul befit begin commit compel concur confer control debug defer
  deter dispel embed emit equip excel expel forbid forget format handicap incur infer input occur
  offset omit outbid outrun overlap overrun overstep patrol permit prefer program propel rebel rebut
  recap recur refer refit regret remap remit repel replan replat rerun reset submit sublet transfer
  transmit unplug upset
  """)

// Their "ch" sounds like "k", so it takes a plain "s".
const hard_ch = word_set("epoch matriarch monarch patriarch stomach tech")

// These keep or lose their last "e" against the rule.
const keeps_e = word_set("acre+age line+age mile+age singe+ing")
const loses_e = word_set("argue+ment awe+ful due+ly true+ly undue+ly whole+ly")

fn word_set(words: Str) -> Set<Text> { Set.of(words.words().map(word => copy word)) }

// Returns the change to make to the last word of `text`, before the suffix is added. It only ever
// erases lowercase letters, which keeps abbreviations and raw strokes whole.
pub fn change_before(text: Str, suffix: Str, joins: Joins = Joins.new()) -> Change {
  claim result.erase <= min(most_erased, text.size)
  claim result.erase <= result.link.size + suffix.size  // The text never gets shorter.
  claim if suffix.is_empty() { result.erase == 0 }
  claim every at in text.size - result.erase..text.size { text[at] is 'a'..='z' }

  // What takes the place of erased letters begins with a lowercase letter too.
  claim if result.erase > 0 {
    (result.link.bytes + suffix.bytes).first() is some('a'..='z')
  }

  (_, written) = unicode.split_suffix_where(text, unicode.is_letter)
  ending = known_suffix(suffix) else return no_change
  change = regular_change(text, written, ending, joins)
  is_lowercase = written.bytes.last_items(max(change.erase, 1)).all(byte => byte is 'a'..='z')
  if is_lowercase and change.erase <= written.size { change } else { no_change }
}

// Returns the suffix that the text begins with, so "ings" and "ingly" both act as "ing", and
// "ities" as "ity".
fn known_suffix(text: Str) -> Text? {
  claim if result is not none { text.get(0) is some('a'..='z') }

  (word, _) = unicode.split_prefix_where(text, unicode.is_letter)
  if word.strip_suffix("ies") is some(stem) and plural_suffixes.has("{stem}y") { return "{stem}y" }

  for extra in ["", "s", "ly", "ness"] {
    suffix = word.strip_suffix(extra) else continue
    if doubling_suffixes.has(suffix) or other_suffixes.has(suffix) { return suffix }
  }

  none
}

// `written` is the letters that end the text, which are all that any change but doubling goes by.
fn regular_change(text: Str, written: Str, suffix: Str, joins: Joins) -> Change {
  word = written.lower_ascii()
  if suffix == "s" { return plural_change(word) }

  // A capital L can't be erased, so after one the e just goes as any other does.
  ends_in_ble = word.ends_with("ble") and written.ends_with("le")
  if ends_in_ble and (suffix == "ity" or suffix.starts_with("iz")) {
    return Change { erase: 2, link: "il" }  // feasibility, stabilize
  }

  if word.strip_suffix("e") is some(stem) { return change_after_e(stem, suffix) }
  if before_y(word) is some(stem) { return change_after_y(stem, suffix) }

  match suffix {
    "ly" if word.ends_with("ll") => Change { erase: 1 }                              // fully
    "ly" if word.ends_with("ic") and word != "public" => Change { link: "al" }       // basically
    "ed" | "er" | "ing" | "y" if word.ends_with("ic") => Change { link: "k" }        // trafficked
    _ if doubles_at_end(text, suffix, joins) => Change { link: word.last_bytes(1) }  // platted
    else => no_change
  }
}

fn plural_change(word: Str) -> Change {
  if before_y(word) is some(stem) and ends_in_consonant(stem) {
    return Change { erase: 1, link: "ie" }
  }

  hisses = ["s", "x", "z", "sh", "ch"].any(end => word.ends_with(end)) and not hard_ch.has(word)
  if hisses { Change { link: "e" } } else { no_change }
}

// The word is `stem` and then "e".
fn change_after_e(stem: Str, suffix: Str) -> Change {
  if stem.ends_with("i") and suffix == "ing" { return Change { erase: 2, link: "y" } }  // lying
  if suffix == "ly" and stem.strip_suffix("l") is some(rest) and ends_in_consonant(rest) {
    return Change { erase: 2 }  // reasonably
  }

  if drops_e(stem, suffix) { Change { erase: 1 } } else { no_change }
}

fn drops_e(stem: Str, suffix: Str) -> Bool {
  pair = "{stem}e+{suffix}"
  if keeps_e.has(pair) { return false }
  if loses_e.has(pair) or (stem.ends_with("dg") and suffix == "ment") { return true }
  if suffix.starts_with("e") { return true }                                       // agreed
  if suffix.chars.first() is some(first) and is_consonant(first) { return false }  // statement

  is_sounded = not has_vowel(stem) or stem.bytes.last() is some('e' | 'o' | 'y')  // being, agreeing
  softens = stem.bytes.last() is some('c' | 'g') and suffix is "able" | "ably" | "ability" | "ous"
  not is_sounded and not softens  // noticeable
}

// Returns the letters before a last "y". The "u" of "quy" isn't a vowel, so it's left out too.
fn before_y(word: Str) -> Str? {
  word.strip_suffix(if word.ends_with("quy") { "uy" } else { "y" })
}

// The word ends in "y", and `stem` is what `before_y` makes of it.
fn change_after_y(stem: Str, suffix: Str) -> Change {
  if not ends_in_consonant(stem) { return no_change }  // surveyed
  if suffix is "ial" | "ic" | "ical" | "ify" | "ious" or suffix.starts_with("iz") {
    return Change { erase: 1 }  // historic, summarize
  }

  if suffix.starts_with("i") or suffix == "y" { return no_change }         // applying
  if suffix is "ly" | "ness" and not has_vowel(stem) { return no_change }  // dryness
  Change { erase: 1, link: "i" }                                           // variance
}

// The last word doubles its last letter if it would, or if any word that began at a join in it
// would, as in "unplatted".
fn doubles_at_end(text: Str, suffix: Str, joins: Joins) -> Bool {
  if not doubling_suffixes.has(suffix) { return false }

  word = last_word(text).lower_ascii()
  doubles(word, suffix) or joins.words_in(word).any(joined => doubles(last_word(joined), suffix))
}

// Returns the letters that end the text, with their accents and any apostrophe between two of them.
fn last_word(text: Str) -> Str {
  var rest = before_letter(text) else return ""
  loop {
    decreases rest.size

    earlier = before_apostrophe(rest) else rest
    rest = before_letter(earlier) else return text.last_bytes(text.size - rest.size)
  }
}

// A last consonant is doubled after a single vowel that's stressed.
fn doubles(word: Str, suffix: Str) -> Bool {
  // The stress moves, as in "reference".
  if word.ends_with("fer") and suffix is "able" | "ably" | "ee" | "ence" | "ency" | "ent" {
    return false
  }

  if [word, word.trim_prefix("re"), word.trim_prefix("un")].any(root => stressed_at_end.has(root)) {
    return true
  }

  // Otherwise it has to be the only vowel. A first "y" isn't one, and nor is the "u" of "qu".
  letters = word.trim_prefix("y").replace("qu", "q")
  [.., 'a' | 'e' | 'i' | 'o' | 'u', last] = letters.bytes else return false
  vowels = letters.chars.filter(char => not is_apostrophe(char) and not is_consonant(char))
  vowels.size == 1 and last is not 'h' | 'w' | 'x'
}

// A "y" counts as a vowel, and so does any letter or accent that isn't ASCII.
fn is_consonant(letter: Char) -> Bool {
  letter is 'a'..='z' and letter is not 'a' | 'e' | 'i' | 'o' | 'u' | 'y'
}

fn has_vowel(letters: Str) -> Bool { not letters.chars.all(is_consonant) }

fn ends_in_consonant(letters: Str) -> Bool {
  letters.bytes.last() is some(last) and is_consonant(Char(last))
}
