// What final text does to entries, undos and spelling changes.

import random
import steno { Edit }
import ./hearing { Hearing, everyday, heard }
import ./page { spelling_choices }

// Entries and undos

test "an entry that would change final text gives way to a shorter one" {
  var hearing = Hearing.new(everyday)
  hearing.dictionary.add("AOUS/PERPLT", "use permit")
  expect hearing.hear("-T SPERB") == "The special"
  hearing.declare_final()
  expect hearing.hear("AOUS PERPLT") == "The special use permit"
}

test "when final text rules out every entry, the stroke appears raw" {
  var hearing = Hearing.new(everyday)
  expect hearing.hear("KA") == "KA"
  hearing.declare_final()
  expect hearing.hear("TPAEU") == "KA TPAEU"
}

test "the longest entry still wins if it leaves the final text as it is" {
  var hearing = Hearing.new(everyday)
  expect hearing.hear("-T SPERB AOUS") == "The special use"
  hearing.translator.declare_final("The ".size)
  expect hearing.hear("PERPLT") == "The Special Use Permit"
}

test "an entry of any length wins after final text" {
  size = each(1..=20)
  var hearing = Hearing.new(everyday)
  hearing.dictionary.add(List.filled(size, "SET").join("/"), "settled")
  expect hearing.hear("-T") == "The"
  hearing.declare_final()
  expect hearing.hear("SET ".repeat(size)) == "The settled"
}

test "undo stops at final text" {
  var hearing = Hearing.new(everyday)
  expect hearing.hear("-T KAT") == "The cat"
  hearing.declare_final()
  expect hearing.hear("HROG *") == "The cat"
  expect hearing.press("*") fails :text_is_final
  expect hearing.hear("SET") == "The cat set" and hearing.translator.final_size() == 7
}

test "a stroke that revised final text can't be undone, though its last words are open" {
  var hearing = Hearing.new(everyday)
  expect hearing.hear("-T SPERB AOUS PERPLT") == "The Special Use Permit"
  hearing.translator.declare_final("The S".size)
  expect hearing.press("*") fails :text_is_final
}

// A suffix just after final text

test "a suffix is attached as it stands if its spelling change would reach final text" {
  var hearing = Hearing.new(everyday)
  expect hearing.hear("TKPHAOEU") == "Deny"
  hearing.declare_final()
  expect hearing.hear("-D") == "Denyed"
  expect hearing.hear("SET") == "Denyed set"
  hearing.declare_final()
  expect hearing.hear("-D") == "Denyed setted"
}

test "a silent e stays once it's final" {
  var hearing = Hearing.new()
  expect hearing.hear("finance") == "Finance"
  hearing.declare_final()
  expect hearing.hear(`{^ial}`) == "Financeial"
}

test "-ble becomes -bil by a small edit, which an undo takes back and final text stops" {
  var hearing = Hearing.new()
  expect hearing.hear("feasible") == "Feasible"
  expect hearing.press_for(`{^ity}`) == Edit { erase: 2, insert: "ility" }
  expect hearing.text() == "Feasibility"
  expect hearing.hear("*") == "Feasible"
  hearing.declare_final()
  expect hearing.hear(`{^ity}`) == "Feasibleity"
}

test "a final word after a prefix still doubles, since that erases nothing" {
  var hearing = Hearing.new()
  expect hearing.hear(`{un^} plat`) == "Unplat"
  hearing.declare_final()
  expect hearing.hear(`{^ed}`) == "Unplatted"
}

test "final text stops only the spelling change that would reach it, and not an entry's others" {
  (word, translation, text) =
    each(("note", `{^ify}{^ed}`, "Noteified"), ("carry", `{^ed} plan{^ing}`, "Carryed planning"))
  var hearing = Hearing.new()
  _ = hearing.hear(word)
  hearing.declare_final()
  _ = hearing.press_for(translation)
  expect hearing.text() == text
}

// A longer entry whose first strokes are final already

test "a longer entry keeps the spelling that's final, and changes what comes right after it" {
  var hearing = Hearing.new(everyday)
  hearing.dictionary.add("-D/SET/-G", `{^ed} set{^ing}`)
  expect hearing.hear("TKPHAOEU") == "Deny"
  hearing.declare_final()
  expect hearing.hear("-D SET") == "Denyed set"
  hearing.declare_final()
  expect hearing.hear("-G") == "Denyed setting"
}

test "a longer entry wins when final text has one of its spelling changes, and stops another" {
  var hearing = Hearing.new(everyday)
  hearing.dictionary.add("-D/TKPHAOEU/-S", `{^ed} deny{^al}`)
  expect hearing.hear("TKPHAOEU -D TKPHAOEU") == "Denied deny"
  hearing.declare_final()
  expect hearing.hear("-S") == "Denied denyal"
}

test "a longer entry wins when it only adds to final text that a shorter one spelled" {
  var hearing = Hearing.new(everyday)
  hearing.dictionary.add("-D/SET", `{^ed} set{^ing}`)
  hearing.dictionary.add("-D/SET/-P", `{^ed} set{^ing} up`)
  expect hearing.hear("TKPHAOEU") == "Deny"
  hearing.declare_final()
  expect hearing.hear("-D SET") == "Denyed setting"
  hearing.declare_final()
  expect hearing.hear("-P") == "Denyed setting up"
}

test "a longer entry wins if a suffix fits final text only once the next one has changed it" {
  var hearing = Hearing.new(`"PHAPB": "man", "EUBG": "{^ic}", "EUBG/KA": "{^y}{^ic}"`)
  expect hearing.hear("PHAPB EUBG") == "Manic"
  hearing.declare_final()
  expect hearing.hear("KA") == "Manic"
}

test "so does a fold of that entry" {
  entries = `"PHAPB": "man", "EUBG": "{^ic}", "EUBG/KA": "{^y}{^ic}", "-S": "{^s}"`
  var hearing = Hearing.new(entries)
  expect hearing.hear("PHAPB EUBG final") == "Manic"
  expect hearing.press("KAS") == Edit { erase: 0, insert: "s" }
  expect hearing.text() == "Manics"
  expect hearing.hear("*") == "Manic"
  expect heard("PHAPB EUBG KAS", entries) == "Mannics"
}

test "that entry's other suffixes make their changes, and all of them do if nothing is final" {
  (is_final, text) = each((true, "Pitifully"), (false, "Pittifully"))
  var hearing = Hearing.new(`"PEUT": "pit", "TPUL": "{^iful}", "TPUL/HREU": "{^y}{^ful}{^ly}"`)
  expect hearing.hear("PEUT TPUL") == "Pitiful"
  if is_final { hearing.declare_final() }
  expect hearing.hear("HREU") == text
  expect hearing.hear("*") == "Pitiful"
}

// Between them, these make each kind of spelling change, and change each other's last letters.
table Part | notation: Str {
  carry    | "carry"
  plan     | "plan"
  lie      | "lie"
  full     | "full"
  stable   | "stable"
  colloquy | "colloquy"
  able     | `{^able}`
  ities    | `{^ities}`
  ity      | `{^ity}`
  ize      | `{^ize}`
  ed       | `{^ed}`
  ify      | `{^ify}`
  ing      | `{^ing}`
  ly       | `{^ly}`
  s        | `{^s}`
  y        | `{^y}`
}

// How many bytes are left open when text is declared final.
type Open = Int where 0 <= it <= 5

test "whatever became final, an entry that goes on from its strokes' words just adds to them" (
  first: Part,
  steps: List<(Open?, Part)>,
) {
  var hearing = Hearing.new(everyday)
  hearing.dictionary.add(
    "WORD/".repeat(steps.size) + "-Z",
    steps.map(step => step.1.notation).join(`{}`) + `{}lot`,
  )

  var text = hearing.hear(first.notation)
  for (open, part) in steps {
    if open is some(size) { hearing.declare_final(size) }
    text = hearing.hear(part.notation)
  }

  hearing.declare_final()
  expect hearing.press("-Z") == Edit { erase: 0, insert: " lot" }
}

// Generated entries, against every way to spell them

// Between them, these make each kind of spelling change, and change each other's last letters.
const words: List<Text> = [
  "man",
  "carry",
  "lie",
  "full",
  "stable",
  "agree",
  "café",
  "e",
  "i",
  "l",
  `{un^}`,
  `{.}`,
  "antidisestablishmentarian",
]

const suffixes: List<Text> = [
  `{^y}`,
  `{^y}`,
  `{^e}`,
  `{^ee}`,
  `{^s}`,
  `{^ic}`,
  `{^ed}`,
  `{^ing}`,
  `{^ly}`,
  `{^ful}`,
  `{^ity}`,
  `{^able}`,
]

// Returns the text of the translations, each with a stroke of its own and with nothing final.
fn text_of(translations: [Text]) -> Text {
  var hearing = Hearing.new(undo_depth: 0)
  for translation in translations { _ = hearing.press_for(translation) }
  hearing.text()
}

// Returns the parts as translations, given a choice for each suffix. A bare join makes a suffix
// attach as it stands, and a space that's final isn't closed up.
fn spelled(first: Str, parts: [Text], respells: [Bool], final: Str = "") -> List<Text> {
  var written: List<Text> = [first], choices = respells
  for part in parts {
    if suffixes.has(part) {
      if not choices[0] { written.push(`{^}`) }
      choices = choices[1..]
    } else if part == `{*!}` and final.starts_with(text_of(written).cut_last(' ').0 + " ") {
      continue
    }

    written.push(part)
  }

  written
}

fn random_part(edit rng: random.Rng) -> Text {
  match rng.below(8) {
    0 => `{*!}`
    1..=2 => rng.choice(words) else never
    else => rng.choice(suffixes) else never
  }
}

// Has the strokes E and A write the first word and `shown`, and declares all but `open` bytes of
// that final. A and O are then the entry. Returns the final text, and the text after O.
fn revised(first: Str, shown: Str, open: Size, entry: Str) -> (Text, Text) {
  var hearing = Hearing.new(undo_depth: 0)
  for (outline, translation) in [("E", first), ("A", shown), ("A/O", entry)] {
    hearing.dictionary.add(outline, translation)
  }

  text = hearing.hear("E A")
  hearing.declare_final(open)
  final = copy text[..hearing.translator.final_size()]
  (final, hearing.hear("O"))
}

test "an entry wins just if some spelling of it fits, and its earlier changes come first" (
  seed: u64,
) {
  var rng = random.new(seed)
  for _ in 0..20 {
    first = rng.choice(words) else never
    parts = List.filled_by(1 + rng.below(7), _ => random_part(edit rng))
    choices = spelling_choices(parts.count(part => suffixes.has(part)))

    // The final text is one spelling of the entry, or of one that's nearly the same.
    var shown = spelled(first, parts, rng.choice(choices) else never)[1..].map(part => copy part)
    if rng.below(3) == 0 { shown[rng.below(shown.size)] = random_part(edit rng) }
    (final, text) = revised(first, shown.join(" "), rng.below(2) * rng.below(8), parts.join(" "))

    var wanted = text_of([first, shown.join(" ")]) + " O"
    for respells in choices {
      spelling = text_of(spelled(first, parts, respells, final))
      if spelling.starts_with(final) {
        wanted = spelling
        break
      }
    }

    expect text == wanted
  }
}

test "any number of suffixes can be attached as they stand, in one word or in many" {
  (shown, entry) = each(
    (" manic", ` man{^y}{^ic}`),
    (`{^manic}`, `{^ man}{^y}{^ic}{*!}`),
    (`{^eing}`, `{^e}{^ing}`),
  )

  (final, text) = revised("lot", shown.repeat(300), 0, entry.repeat(300) + " line")
  expect text == "{final} line"
}

// Each -ee adds one e or two, so all of the spellings can still fit until the entry ends.
test "64 spellings are followed at once, and an entry that needs a later one loses" {
  (count, plain, ending) = each((63, 63, "line"), (200, 63, "line"), (64, 64, "O"))
  shown = "\{^" + "e".repeat(count + plain) + "\} lot"
  (final, text) = revised("agree", shown, 0, `{^ee}`.repeat(count) + " lot line")
  expect text == "{final} {ending}"
}
