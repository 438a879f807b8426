// Returns the text of the translations, which have " + " between them.
fn written(translations: Str) -> Text {
  var pen = Pen.new()
  for translation in translations.split_text(" + ") {
    pen = pen.after(notation.parse_translation(translation))
  }

  pen.ending.text
}

test "a sentence begins with a capital" {
  expect written(`yes + {,} + sir + {.} + is it + {?} + élan`) == "Yes, sir. Is it? Élan"
  expect written(`etc + {.} + {,} + and`) == "Etc., and"

  // This one character is two letters, and only the first gets the capital.
  expect written("\u{1c6}") == "\u{1c5}"
}

test "each mark attaches, and only those that end a sentence ask for a capital" {
  (ends, continues) = each((".", ","), ("?", ":"), ("!", ";"))
  expect written("no + \{{ends}\} + yes + \{{continues}\} + so") == "No{ends} Yes{continues} so"
}

test "a capital can be asked for, or called off" {
  expect written(`on + {-|} + elm + Mr.{-|} + diaz`) == "On Elm Mr. Diaz"
  expect written(`{>} + Lot + {.} + {} + nine`) == "lot. nine"
  expect written(`{>} + Élan`) == "élan"
}

test "a capital passes over quotation marks, but not over a number" {
  expect written(`{~|"^} + no + {.} + {^"} + (see it)`) == `"No." (See it)`
  expect written(`40 + feet`) == "40 feet"
}

test "a capital doesn't pass over a fraction, or land on a possessive" {
  expect written(`no + {.} + ½ + acre`) == "No. ½ acre"
  expect written(`the + Dr.{-|} + {^'s} + lot`) == "The Dr.'s lot"
}

test "a capital stops at any kind of letter or number, and passes over what's neither" {
  expect written("{each("½¾⅓²Ⅳ①٣7中É".char_list())} + acre").ends_with(" acre")
  expect written("{each("\"'“‘«([¿—…§\n\u{a0}\u{200b}\u{fe0f}".char_list())} + acre")
    .ends_with("Acre")
}

test "an apostrophe that goes on from the word before takes no capital, and one that opens does" {
  (due, mark) = (each(`Inc{.}`, `Inc.{-|}`), each("'", "’"))
  ending = each("s", "d", "ll", "s own")
  expect written("{due} + \{^{mark}{ending}\} + lot") == "Inc.{mark}{ending} lot"

  opening = each("{mark}lot", "\{{mark}^\} + lot", "\{^ {mark}lot\}")
  expect written("{due} + {opening}") == "Inc. {mark}Lot"
  expect written("{due} + \{^{mark}\} + lot") == "Inc.{mark} Lot"
}

// Letters and digits of several kinds, one with a combining accent, a period and the apostrophes.
const word_ends: List<Text> = [
  "zone",
  "plat",
  "HUD",
  "café",
  "cafe\u{301}",
  "中",
  "12",
  "٣",
  "No.",
  "Dr.'",
  "lots’",
]

test "a suffix that continues a word is written as if no case were due, and uses it up" {
  (word, due) = (each(word_ends), each(`{-|}`, `{>}`))
  suffix = each(`{^s}`, `{^ing}`, `{^Ed}`, `{^owner}`, `{^é}`, `{^É}`, `{^s of It}`)
  (join, next) = (each("", `{^}`), each("lot", "Lot"))
  expect written("{word}{join} + {due} + {suffix} + {next}")
    == written("{word}{join} + {suffix} + {next}")
}

test "a suffix anywhere else takes the case that's due" {
  before = each("", "a-", "a,", "a?", `a"`, "a‘", "a)", "½", `a{^ }`, "a\n", "❤\u{fe0f}")
  expect written("{before} + " + `{-|} + {^ing}`).ends_with("Ing")
  expect written("{before} + " + `{>} + {^Ing}`).ends_with("ing")
}

test "so does text that isn't a suffix, or doesn't begin with a letter" {
  text = each("ing", `{^}ing`, `{^ing^}`, `{ing^}`, `{&ing}`, `{^-ing}`, `{^ ing}`, `{^"ing}`)
  expect written("{each(word_ends)} + " + `{-|} + ` + text).ends_with("Ing")
}

test "prefixes and suffixes attach" {
  expect written(`{re^} + build + {^ing} + off + {^-^} + street`) == "Rebuilding off-street"
  expect written(`set + {^} + back + {re^} + {} + it`) == "Setback re it"
}

test "spelled letters and digits stick to each other, but not to words" {
  expect written(`zone + {&R} + 2 + 0 + lot + 7 + {>}{&B}`) == "Zone R20 lot 7b"
  expect written(`12 + 3rd + 4`) == "12 3rd 4"
}

test "a number in a longer translation doesn't run into the one beside it" {
  expect written(`lot + 7 + 20{^-foot} + lane`) == "Lot 7 20-foot lane"
  expect written(`January 6{,} 2027 + 5 + members`) == "January 6, 2027 5 members"
}

test "no space is added beside a line break" {
  expect written("one + \n + two + \{^\n^}\{-|} + three") == "One\ntwo\nThree"
}

test "a raw stroke stands apart, in capitals" {
  pen = Pen.new().after(notation.parse_translation(`{re^}{>}`))
  expect pen.after_raw("STKPW").ending.text == "Re STKPW"
}

test "a spelled letter or a digit doesn't stick to a raw stroke, where it would read as a key" {
  (raw, next, text) = each(("KAT", `{&S}`, "KAT S"), ("1", "2", "1 2"))
  expect Pen.new().after_raw(raw).after(notation.parse_translation(next)).ending.text == text
}

test "a speaker label begins a line, and a sentence" {
  expect written(`{:speaker:THE CHAIR} + next + {:speaker:MS. McCOY} + thanks`)
    == "THE CHAIR: Next\nMS. McCOY: Thanks"
}

test "a label isn't changed by what came before, and adds no blank line" {
  expect written(`{re^}{>} + {:speaker:Q} + {:speaker:A} + no`) == "Re\nQ:\nA: No"
  expect written("one + \n + \{:speaker:Q\}") == "One\nQ:"
  expect written(`one + {^ ^} + {:speaker:Q}`) == "One \nQ:"
}

test "a suffix changes the spelling of the word before it" {
  expect written(`{re^} + zone + {^ing} + plan{^er} + {^s}`) == "Rezoning planners"
}

test "a bare attach or an infix joins text as it stands" {
  expect written(`zone + {^}ing + plan + {^er^} + y`) == "Zoneing planery"
}

test "any suffix is attached as it stands while a join is due, whatever comes between" {
  word = each("zone", "deny", "plat", "stable", "lie", "full", "basic", "porch")
  joined = each("\{{word}^\}", "\{^{word}^\}", "{word} + \{^\}")
  between = each("", `{-|}`, `{>}`, `{*!}`, `{^}`)
  for suffix in ["s", "ed", "ing", "ly", "ity", "ic", "y"] {
    expect written("a + {joined} + {between} + \{^{suffix}\}").ends_with(word + suffix)
  }
}

test "a word after a join doubles as it would by itself, however it was put together" {
  expect written(`{un^} + {&p} + {&l} + {&a} + {&t} + {^ed}`) == "Unplatted"
  expect written(`{non^} + per + {^mit} + {^ed}`) == "Nonpermitted"
  expect written(`{un^} + {sta^} + b + {^ed}`) == "Unstabbed"
  expect written(`the café{^}hop{^ing} + {un^}{-|}plat{^ed}`) == "The caféhopping unPlatted"
}

test "a suffix isn't a word by itself, even after a prefix" {
  expect written(`{un^} + flat + {^en} + {^ed}`) == "Unflattened"
  expect written(`{dark^} + {^en} + {^ed}`) == "Darkened"
  expect written(`{re^} + up + {^er} + {^ish}`) == "Reupperish"
  expect written(`{histor^} + y + {^ic} + {^al}`) == "Historical"
}

test "a join has no effect on a later word" {
  expect written(`{pro^} + fitness + limit + {^ed}`) == "Profitness limited"
  expect written(`{un^} + a + {:speaker:Q} + {^limit} + {^ed}`) == "Una\nQ:Limited"
}
