// Closing up the last two words, as a reporter meets it.

import steno { Dictionary, Edit, Translator }
import ./model { keys }

const usual_entries = `
  "TK-FPS": "{*!}", "-T": "the", "SAOEUD": "side", "TPHOPB": "non", "WAUBG": "walk",
  "PHRAT": "plat", "-D": "{^ed}", "TP-PL": "{.}", "-S": "{^s}", "STPHAO": "{:speaker:THE CHAIR}"
  `

type Hearing { dictionary: Dictionary, translator: Translator }

// Begins with the usual entries and then these, which are the members of a JSON object.
fn Hearing.new(entries: Str = "") -> Hearing {
  var dictionary = Dictionary.new()
  dictionary.load("\{{usual_entries}\}")
  dictionary.load("\{{entries}\}")
  Hearing { dictionary, translator: Translator.new(100) }
}

fn Hearing.press(edit self, raw: Str) -> Edit { @translator.push(@dictionary, keys(raw)) }

// Presses the strokes, and returns the transcript. The word "final" declares all of it final. Any
// other word that isn't a stroke is a translation, with _ for a space, and gets a stroke of its
// own.
fn Hearing.write(edit self, steps: Str) -> Text {
  for step in steps.words() {
    if step == "final" {
      @translator.declare_final(@translator.text().size)
    } else if steno.parse_stroke(step) is not none {
      _ = @press(step)
    } else {
      @dictionary.add("WORD", step.replace("_", " "))
      _ = @press("WORD")
    }
  }

  @translator.text()
}

fn heard(steps: Str, entries: Str = "") -> Text {
  var hearing = Hearing.new(entries)
  hearing.write(steps)
}

test "the space before the last word goes by a small edit, and an undo puts it back" {
  var hearing = Hearing.new()
  expect hearing.write("-T SAOEUD WAUBG") == "The side walk"
  expect hearing.press("TK-FPS") == Edit { erase: 5, insert: "walk" }
  expect hearing.translator.text() == "The sidewalk"
  expect hearing.write("*") == "The side walk"
  expect heard("-T SAOEUD WAUBG TK-FPS TK-FPS") == "Thesidewalk"
}

test "the last word has its punctuation, and may be part of a longer entry" {
  expect heard("-T SAOEUD WAUBGS TP-PL TK-FPS -T") == "The sidewalks. The"
  expect heard("-T 12 KW-BG 50 TK-FPS", `"KW-BG": "{,}"`) == "The 12,50"
  expect heard("-T PHAEUPB TK-FPS", `"PHAEUPB": "Main Street"`) == "The MainStreet"
}

test "no spelling or capital changes, and what's due is still due" {
  expect heard(`zone ing TK-FPS`) == "Zoneing"
  expect heard(`-T {re^} TK-FPS zone`) == "Therezone"
  expect heard(`SAOEUD WAUBG {-|} TK-FPS -T`) == "Sidewalk The"
  expect heard(`-T 12 TK-FPS 50`) == "The1250"
}

test "a later suffix is spelled as it would be after a bare join" {
  expect heard("TPHOPB PHRAT TK-FPS -D") == "Nonplatted"
  expect heard(`non_plat{*!}{^ed}`) == "Nonplatted"
  expect heard(`{un^} pla t TK-FPS -D`) == "Unplatted"
  expect heard(`non pla t TK-FPS TK-FPS -D`) == "Nonplatted"
  expect heard(`the {un^} plat TK-FPS -D`) == "Theunplatted"
  expect heard(`lo t TK-FPS * -D`) == "Lo ted"
  expect heard(`part y TK-FPS -S`) == "Parties"
}

test "a stroke that does nothing is taken, and counts as one for undo" {
  var hearing = Hearing.new()
  expect hearing.press("TK-FPS") == Edit { erase: 0, insert: "" }
  expect hearing.write("*") == ""
  expect hearing.press("*") fails :nothing_to_undo
}

test "nothing is closed up at the start of the transcript or a line, or after white space" {
  expect heard("SAOEUD TK-FPS WAUBG") == "Side walk"
  expect heard("SAOEUD R-R WAUBG TK-FPS", `"R-R": "{^\n^}"`) == "Side\nwalk"
  expect heard("-T SAOEUD R-R TK-FPS", `"R-R": "{^\n^}"`) == "The side\n"
  expect heard(`-T SAOEUD {^_^} TK-FPS`) == "The side "
}

test "only a plain space is taken out, and just one" {
  expect heard("-T SAOEUD R-R WAUBG TK-FPS", `"R-R": "{^\t^}"`) == "The side\twalk"
  expect heard("-T side\u{a0}walk TK-FPS") == "Theside\u{a0}walk"
  expect heard("side__walk TK-FPS") == "Side walk"
  expect heard("SAOEUD R-R WAUBG TK-FPS", `"R-R": "{^\n ^}"`) == "Side\nwalk"
}

test "a space inside a speaker label stays, and so does one just after it" {
  expect heard("STPHAO TK-FPS") == "THE CHAIR:"
  expect heard("STPHAO SAOEUD WAUBG TK-FPS TK-FPS") == "THE CHAIR: Sidewalk"
  expect heard(`-T STPHAO {^--} SAOEUD TK-FPS TK-FPS`) == "The\nTHE CHAIR:--Side"
  expect heard("STPHAO KAT TK-FPS") == "THE CHAIR: KAT"
  expect heard("THE_CHAIR: SAOEUD TK-FPS TK-FPS") == "THECHAIR:side"
}

test "it may stand anywhere in a translation, and a longer entry can take in its stroke" {
  expect heard("-T WAUBG WAEU", `"WAEU": "way{*!}"`) == "The walkway"
  expect heard(`SAOEUD WAUBG {*!}café`) == "Sidewalk café"

  var hearing = Hearing.new(`"TK-FPS/-T": "of the"`)
  expect hearing.write("SAOEUD WAUBG TK-FPS -T") == "Side walk of the"
  expect hearing.write("*") == "Sidewalk"
}

test "an entry that ends in it takes no fold" {
  expect heard("WAUBG WAEUS", `"WAEU": "way{*!}"`) == "Walk WAEUS"
  expect heard("SAOEUD WAUBG WAEUS", `"WAEU": "{*!}way"`) == "Sidewalk ways"
}

test "a word of 30 bytes is closed up, and a longer one isn't" {
  word = each("abcdefghijklmnopqrstuvwxyzabcd", "é".repeat(15))
  expect heard("-T HROPBG TK-FPS", "\"HROPBG\": \"{word}\"") == "The{word}"
  expect heard("-T HROPBG TK-FPS", "\"HROPBG\": \"{word}e\"") == "The {word}e"
  expect heard("café {word} TK-FPS") == "Café{word}"
}

test "a final space stays, and the rest of the entry is still written" {
  expect heard("SAOEUD WAUBG final TK-FPS") == "Side walk"
  expect heard("SAOEUD final WAUBG TK-FPS") == "Sidewalk"
  expect heard(`SAOEUD WAUBG final way{*!}{*!}`) == "Side walkway"
  expect heard(`TPHOPB PHRAT final {*!}{^ed}`) == "Non platted"

  var hearing = Hearing.new()
  expect hearing.write("SAOEUD WAUBG TK-FPS final") == "Sidewalk"
  expect hearing.press("*") fails :text_is_final
}

test "a longer entry wins after final text only if it closes up what that has" {
  expect heard("SAOEUD WAUBG TK-FPS final -T", `"TK-FPS/-T": "of the"`) == "Sidewalk the"
  again = `"TK-FPS/-T": "{*!}{*!}of the"`
  expect heard("-T SAOEUD WAUBG TK-FPS final -T", again) == "The sidewalk of the"
}

test "a raw stroke is closed up like any word, if its keys can still be read" {
  expect heard("-T KAT TK-FPS") == "TheKAT"
  expect heard("-T KAT WAUBG TK-FPS TK-FPS") == "TheKATwalk"
  expect heard("KAT -T TK TK-FPS TK-FPS") == "KATtheTK"
  expect heard("KAT -lot TK-FPS") == "KAT-lot"
  expect heard("KAT Elm Street TK-FPS") == "KAT ElmStreet"
  expect heard("HUD_B TK-FPS") == "HUDB"
}

test "a space stays if it keeps a key's character off either end of a raw stroke" {
  expect heard(`KAT {&S} TK-FPS`) == "KAT S"
  expect heard(`KAT {^S} TK-FPS`) == "KAT S"
  expect heard("K5 50 TK-FPS") == "K5 50"
  expect heard("TK -G TK-FPS") == "TK -G"
  expect heard(`TK {&-S} TK-FPS`) == "TK -S"
  expect heard(`{&S} KAT TK-FPS`) == "S KAT"
  expect heard("12 K5 TK-FPS") == "12 K5"
  expect heard("re- S TK-FPS") == "Re- S"
  expect heard("KAT Elm TK TK-FPS TK-FPS") == "KAT ElmTK"
}

test "a raw stroke is still kept apart once hyphens or other spaces have been closed up" {
  expect heard(`TK - TK-FPS {^S}`) == "TK- S"
  expect heard(`TK - {&S} TK-FPS TK-FPS`) == "TK -S"
  expect heard(`-T TK TK-FPS {^S}`) == "TheTK S"
  expect heard(`KAT {^___S} TK-FPS TK-FPS TK-FPS`) == "KAT S"
  expect heard(`{&S} {^___} KAT TK-FPS TK-FPS TK-FPS`) == "S KAT"
}

test "used again and again, it goes on until the word has more than 30 bytes" {
  letter = each("x", "é", "中", "𐐨")
  closed = 30 / letter.size + 1
  wanted = "Side" + " {letter}".repeat(40 - closed) + " " + letter.repeat(closed)
  presses = each("TK-FPS ".repeat(40), `{*!}`.repeat(40), `{*!}{*!}{*!} `.repeat(14))
  expect heard("SAOEUD " + "{letter} ".repeat(40) + presses) == wanted
}

test "any number of spaces can be closed up, one at a time" {
  count = each(1, 31, 32, 33, 99)
  words = "TPHOPB" + ` {^_^}`.repeat(count) + " PHRAT "
  expect heard(words + "TK-FPS ".repeat(count - 1)) == "Non plat"
  expect heard(words + each("TK-FPS ", `{*!}`).repeat(count) + " -D") == "Nonplatted"
}

test "a longer entry closes up the text from before its first stroke, however that has changed" {
  many = `{*!}`.repeat(25)
  var hearing = Hearing.new("\"A\": \"{many}\", \"A/O\": \"{many}\{*!\}lot\", \"A/E\": \"lot\"")
  _ = hearing.write("x ".repeat(30) + "A")
  expect hearing.write("O") == "X x x " + "x".repeat(27) + " lot"
  expect hearing.write("* E") == "X " + "x ".repeat(29) + "lot"
}

test "a longer entry keeps a final spelling in a word that it goes on to close up" {
  entries = `"A": "deny{*!}", "A/-D": "deny{^ed}{*!} lot"`
  expect heard("-T A final -D", entries) == "Thedenyed lot"
  expect heard("-T A -D", entries) == "Thedenied lot"
}

// None of these is a listed suffix, and some make a word that doubles only when they're put
// together.
type Letters = un | pl | a | t | pat | rol | e | mbed | part | y | antidisestablishment
type Meeting = space | bare_join | prefix

test "words that are closed up take a suffix just as words with bare joins do" (
  parts: List<(Letters, Meeting)>,
  last: Letters,
) {
  suffix = each(`{^ed}`, `{^s}`)
  var spaced = "", joined = "", size = last.name.size
  for (part, meeting) in reverse parts {
    if size > 30 { break }
    size += part.name.size
    joined = "{part.name} \{^\} {joined}"
    spaced = match meeting {
      :space => "{part.name} {spaced}"
      :bare_join => "{part.name} \{^\} {spaced}"
      :prefix => "\{{part.name}^\} {spaced}"
    }
  }

  presses = "TK-FPS ".repeat(parts.size)
  expect heard("{spaced} {last.name} {presses} {suffix}") == heard("{joined} {last.name} {suffix}")
}
