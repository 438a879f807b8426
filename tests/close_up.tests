// Closing up the last two words, as a reporter meets it.

import steno { Edit }
import ./hearing { Hearing, heard }

const usual = `
  "TK-FPS": "{*!}", "-T": "the", "SAOEUD": "side", "TPHOPB": "non", "WAUBG": "walk",
  "PHRAT": "plat", "-D": "{^ed}", "TP-PL": "{.}", "-S": "{^s}", "STPHAO": "{:speaker:THE CHAIR}"
  `

test "the space before the last word goes by a small edit, and an undo puts it back" {
  var hearing = Hearing.new(usual)
  expect hearing.hear("-T SAOEUD WAUBG") == "The side walk"
  expect hearing.press("TK-FPS") == Edit { erase: 5, insert: "walk" }
  expect hearing.text() == "The sidewalk"
  expect hearing.hear("*") == "The side walk"
  expect heard("-T SAOEUD WAUBG TK-FPS TK-FPS", usual) == "Thesidewalk"
}

test "the last word has its punctuation, and may be part of a longer entry" {
  expect heard("-T SAOEUD WAUBGS TP-PL TK-FPS -T", usual) == "The sidewalks. The"
  expect heard("-T 12 KW-BG 50 TK-FPS", usual, `"KW-BG": "{,}"`) == "The 12,50"
  expect heard("-T PHAEUPB TK-FPS", usual, `"PHAEUPB": "Main Street"`) == "The MainStreet"
}

test "no spelling or capital changes, and what's due is still due" {
  expect heard(`zone ing TK-FPS`, usual) == "Zoneing"
  expect heard(`-T {re^} TK-FPS zone`, usual) == "Therezone"
  expect heard(`SAOEUD WAUBG {-|} TK-FPS -T`, usual) == "Sidewalk The"
  expect heard(`-T 12 TK-FPS 50`, usual) == "The1250"
}

test "a later suffix is spelled as it would be after a bare join" {
  expect heard("TPHOPB PHRAT TK-FPS -D", usual) == "Nonplatted"
  expect heard(`non_plat{*!}{^ed}`, usual) == "Nonplatted"
  expect heard(`{un^} pla t TK-FPS -D`, usual) == "Unplatted"
  expect heard(`non pla t TK-FPS TK-FPS -D`, usual) == "Nonplatted"
  expect heard(`the {un^} plat TK-FPS -D`, usual) == "Theunplatted"
  expect heard(`lo t TK-FPS * -D`, usual) == "Lo ted"
  expect heard(`part y TK-FPS -S`, usual) == "Parties"
}

test "a stroke that does nothing is taken, and counts as one for undo" {
  var hearing = Hearing.new(usual)
  expect hearing.press("TK-FPS") == Edit { erase: 0, insert: "" }
  expect hearing.hear("*") == ""
  expect hearing.press("*") fails :nothing_to_undo
}

test "nothing is closed up at the start of the transcript or a line, or after white space" {
  expect heard("SAOEUD TK-FPS WAUBG", usual) == "Side walk"
  expect heard("SAOEUD R-R WAUBG TK-FPS", usual, `"R-R": "{^\n^}"`) == "Side\nwalk"
  expect heard("-T SAOEUD R-R TK-FPS", usual, `"R-R": "{^\n^}"`) == "The side\n"
  expect heard(`-T SAOEUD {^_^} TK-FPS`, usual) == "The side "
}

test "only a plain space is taken out, and just one" {
  expect heard("-T SAOEUD R-R WAUBG TK-FPS", usual, `"R-R": "{^\t^}"`) == "The side\twalk"
  expect heard("-T side\u{a0}walk TK-FPS", usual) == "Theside\u{a0}walk"
  expect heard("side__walk TK-FPS", usual) == "Side walk"
  expect heard("SAOEUD R-R WAUBG TK-FPS", usual, `"R-R": "{^\n ^}"`) == "Side\nwalk"
}

test "a space inside a speaker label stays, and so does one just after it" {
  expect heard("STPHAO TK-FPS", usual) == "THE CHAIR:"
  expect heard("STPHAO SAOEUD WAUBG TK-FPS TK-FPS", usual) == "THE CHAIR: Sidewalk"
  expect heard(`-T STPHAO {^--} SAOEUD TK-FPS TK-FPS`, usual) == "The\nTHE CHAIR:--Side"
  expect heard("STPHAO KAT TK-FPS", usual) == "THE CHAIR: KAT"
  expect heard("THE_CHAIR: SAOEUD TK-FPS TK-FPS", usual) == "THECHAIR:side"
}

test "it may stand anywhere in a translation, and a longer entry can take in its stroke" {
  expect heard("-T WAUBG WAEU", usual, `"WAEU": "way{*!}"`) == "The walkway"
  expect heard(`SAOEUD WAUBG {*!}café`, usual) == "Sidewalk café"

  var hearing = Hearing.new(usual, `"TK-FPS/-T": "of the"`)
  expect hearing.hear("SAOEUD WAUBG TK-FPS -T") == "Side walk of the"
  expect hearing.hear("*") == "Sidewalk"
}

test "an entry that ends in it takes no fold" {
  expect heard("WAUBG WAEUS", usual, `"WAEU": "way{*!}"`) == "Walk WAEUS"
  expect heard("SAOEUD WAUBG WAEUS", usual, `"WAEU": "{*!}way"`) == "Sidewalk ways"
}

test "a word of 30 bytes is closed up, and a longer one isn't" {
  word = each("abcdefghijklmnopqrstuvwxyzabcd", "é".repeat(15))
  expect heard("-T HROPBG TK-FPS", usual, "\"HROPBG\": \"{word}\"") == "The{word}"
  expect heard("-T HROPBG TK-FPS", usual, "\"HROPBG\": \"{word}e\"") == "The {word}e"
  expect heard("café {word} TK-FPS", usual) == "Café{word}"
}

test "a final space stays, and the rest of the entry is still written" {
  expect heard("SAOEUD WAUBG final TK-FPS", usual) == "Side walk"
  expect heard("SAOEUD final WAUBG TK-FPS", usual) == "Sidewalk"
  expect heard(`SAOEUD WAUBG final way{*!}{*!}`, usual) == "Side walkway"
  expect heard(`TPHOPB PHRAT final {*!}{^ed}`, usual) == "Non platted"

  var hearing = Hearing.new(usual)
  expect hearing.hear("SAOEUD WAUBG TK-FPS final") == "Sidewalk"
  expect hearing.press("*") fails :text_is_final
}

test "a longer entry wins after final text only if it closes up what that has" {
  expect heard("SAOEUD WAUBG TK-FPS final -T", usual, `"TK-FPS/-T": "of the"`) == "Sidewalk the"
  again = `"TK-FPS/-T": "{*!}{*!}of the"`
  expect heard("-T SAOEUD WAUBG TK-FPS final -T", usual, again) == "The sidewalk of the"
}

test "a raw stroke is closed up like any word, if its keys can still be read" {
  expect heard("-T KAT TK-FPS", usual) == "TheKAT"
  expect heard("-T KAT WAUBG TK-FPS TK-FPS", usual) == "TheKATwalk"
  expect heard("KAT -T TK TK-FPS TK-FPS", usual) == "KATtheTK"
  expect heard("KAT -lot TK-FPS", usual) == "KAT-lot"
  expect heard("KAT Elm Street TK-FPS", usual) == "KAT ElmStreet"
  expect heard("HUD_B TK-FPS", usual) == "HUDB"
}

test "a space stays if it keeps a key's character off either end of a raw stroke" {
  expect heard(`KAT {&S} TK-FPS`, usual) == "KAT S"
  expect heard(`KAT {^S} TK-FPS`, usual) == "KAT S"
  expect heard("K5 50 TK-FPS", usual) == "K5 50"
  expect heard("TK -G TK-FPS", usual) == "TK -G"
  expect heard(`TK {&-S} TK-FPS`, usual) == "TK -S"
  expect heard(`{&S} KAT TK-FPS`, usual) == "S KAT"
  expect heard("12 K5 TK-FPS", usual) == "12 K5"
  expect heard("re- S TK-FPS", usual) == "Re- S"
  expect heard("KAT Elm TK TK-FPS TK-FPS", usual) == "KAT ElmTK"
}

test "a raw stroke is still kept apart once hyphens or other spaces have been closed up" {
  expect heard(`TK - TK-FPS {^S}`, usual) == "TK- S"
  expect heard(`TK - {&S} TK-FPS TK-FPS`, usual) == "TK -S"
  expect heard(`-T TK TK-FPS {^S}`, usual) == "TheTK S"
  expect heard(`KAT {^___S} TK-FPS TK-FPS TK-FPS`, usual) == "KAT S"
  expect heard(`{&S} {^___} KAT TK-FPS TK-FPS TK-FPS`, usual) == "S KAT"
}

test "used again and again, it goes on until the word has more than 30 bytes" {
  letter = each("x", "é", "中", "𐐨")
  closed = 30 / letter.size + 1
  wanted = "Side" + " {letter}".repeat(40 - closed) + " " + letter.repeat(closed)
  presses = each("TK-FPS ".repeat(40), `{*!}`.repeat(40), `{*!}{*!}{*!} `.repeat(14))
  expect heard("SAOEUD " + "{letter} ".repeat(40) + presses, usual) == wanted
}

test "any number of spaces can be closed up, one at a time" {
  count = each(1, 31, 32, 33, 99)
  words = "TPHOPB" + ` {^_^}`.repeat(count) + " PHRAT "
  expect heard(words + "TK-FPS ".repeat(count - 1), usual) == "Non plat"
  expect heard(words + each("TK-FPS ", `{*!}`).repeat(count) + " -D", usual) == "Nonplatted"
}

test "a longer entry closes up the text from before its first stroke, however that has changed" {
  many = `{*!}`.repeat(25)
  var hearing =
    Hearing.new(usual, "\"A\": \"{many}\", \"A/O\": \"{many}\{*!\}lot\", \"A/E\": \"lot\"")
  _ = hearing.hear("x ".repeat(30) + "A")
  expect hearing.hear("O") == "X x x " + "x".repeat(27) + " lot"
  expect hearing.hear("* E") == "X " + "x ".repeat(29) + "lot"
}

test "a longer entry keeps a final spelling in a word that it goes on to close up" {
  entries = `"A": "deny{*!}", "A/-D": "deny{^ed}{*!} lot"`
  expect heard("-T A final -D", usual, entries) == "Thedenyed lot"
  expect heard("-T A -D", usual, entries) == "Thedenied lot"
}

// None of these is a listed suffix, and some make a word that doubles only when they're put
// together.
type Letters = un | pl | a | t | pat | rol | e | mbed | part | y | antidisestablishment
type Meeting = space | bare_join | prefix

test "words that are closed up take a suffix just as words with bare joins do" (
  parts: List<(Letters, Meeting)>,
  last: Letters,
) {
  suffix = each(`{^ed}`, `{^s}`)
  var spaced = "", joined = "", size = last.name.size
  for (part, meeting) in reverse parts {
    if size > 30 { break }
    size += part.name.size
    joined = "{part.name} \{^\} {joined}"
    spaced = match meeting {
      :space => "{part.name} {spaced}"
      :bare_join => "{part.name} \{^\} {spaced}"
      :prefix => "\{{part.name}^\} {spaced}"
    }
  }

  presses = "TK-FPS ".repeat(parts.size)
  expect heard("{spaced} {last.name} {presses} {suffix}", usual)
    == heard("{joined} {last.name} {suffix}", usual)
}
