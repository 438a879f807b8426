// Completes longer entries after final text, and checks them against every way to spell them.

import random
import ./hearing { Hearing }
import ./page { spelling_choices }

// Between them, these make each kind of spelling change, and change each other's last letters.
const words: List<Text> = [
  "man",
  "carry",
  "lie",
  "full",
  "stable",
  "agree",
  "café",
  "e",
  "i",
  "l",
  `{un^}`,
  `{.}`,
  "antidisestablishmentarian",
]

const suffixes: List<Text> = [
  `{^y}`,
  `{^y}`,
  `{^e}`,
  `{^ee}`,
  `{^s}`,
  `{^ic}`,
  `{^ed}`,
  `{^ing}`,
  `{^ly}`,
  `{^ful}`,
  `{^ity}`,
  `{^able}`,
]

// Returns the text of the translations, each with a stroke of its own and with nothing final.
fn text_of(translations: [Text]) -> Text {
  var hearing = Hearing.new(undo_depth: 0)
  for translation in translations { _ = hearing.press_for(translation) }
  hearing.text()
}

// Returns the parts as translations, given a choice for each suffix. A bare join makes a suffix
// attach as it stands, and a space that's final isn't closed up.
fn spelled(first: Str, parts: [Text], respells: [Bool], final: Str = "") -> List<Text> {
  var written: List<Text> = [first], choices = respells
  for part in parts {
    if suffixes.has(part) {
      if not choices[0] { written.push(`{^}`) }
      choices = choices[1..]
    } else if part == `{*!}` and final.starts_with(text_of(written).cut_last(' ').0 + " ") {
      continue
    }

    written.push(part)
  }

  written
}

fn random_part(edit rng: random.Rng) -> Text {
  match rng.below(8) {
    0 => `{*!}`
    1..=2 => rng.choice(words) else never
    else => rng.choice(suffixes) else never
  }
}

// Has the strokes E and A write the first word and `shown`, and declares all but `open` bytes of
// that final. A and O are then the entry. Returns the final text, and the text after O.
fn revised(first: Str, shown: Str, open: Size, entry: Str) -> (Text, Text) {
  var hearing = Hearing.new(undo_depth: 0)
  for (outline, translation) in [("E", first), ("A", shown), ("A/O", entry)] {
    hearing.dictionary.add(outline, translation)
  }

  text = hearing.hear("E A")
  hearing.declare_final(open)
  final = copy text[..hearing.translator.final_size()]
  (final, hearing.hear("O"))
}

test "an entry wins just if some spelling of it fits, and its earlier changes come first" (
  seed: u64,
) {
  var rng = random.new(seed)
  for _ in 0..20 {
    first = rng.choice(words) else never
    parts = List.filled_by(1 + rng.below(7), _ => random_part(edit rng))
    choices = spelling_choices(parts.count(part => suffixes.has(part)))

    // The final text is one spelling of the entry, or of one that's nearly the same.
    var shown = spelled(first, parts, rng.choice(choices) else never)[1..].map(part => copy part)
    if rng.below(3) == 0 { shown[rng.below(shown.size)] = random_part(edit rng) }
    (final, text) = revised(first, shown.join(" "), rng.below(2) * rng.below(8), parts.join(" "))

    var wanted = text_of([first, shown.join(" ")]) + " O"
    for respells in choices {
      spelling = text_of(spelled(first, parts, respells, final))
      if spelling.starts_with(final) {
        wanted = spelling
        break
      }
    }

    expect text == wanted
  }
}

test "any number of suffixes can be attached as they stand, in one word or in many" {
  (shown, entry) = each(
    (" manic", ` man{^y}{^ic}`),
    (`{^manic}`, `{^ man}{^y}{^ic}{*!}`),
    (`{^eing}`, `{^e}{^ing}`),
  )

  (final, text) = revised("lot", shown.repeat(300), 0, entry.repeat(300) + " line")
  expect text == "{final} line"
}

// Each -ee adds one e or two, so all of the spellings can still fit until the entry ends.
test "64 spellings are followed at once, and an entry that needs a later one loses" {
  (count, plain, ending) = each((63, 63, "line"), (200, 63, "line"), (64, 64, "O"))
  shown = "\{^" + "e".repeat(count + plain) + "\} lot"
  (final, text) = revised("agree", shown, 0, `{^ee}`.repeat(count) + " lot line")
  expect text == "{final} {ending}"
}
