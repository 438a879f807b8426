// Reads raw strokes back from the transcript, as a reporter would, whatever was written after them.

import steno { Dictionary, Edit, Translator }
import ./hearing { Hearing, heard, keys, raw_form }

test "a space keeps a joined capital off a raw stroke, and an undo takes it back" {
  var hearing = Hearing.new()
  expect hearing.hear(`KAT {^}`) == "KAT"
  expect hearing.press_for(`{&S}`) == Edit { erase: 0, insert: " S" }
  expect hearing.text() == "KAT S"
  expect hearing.hear(`* * {^s}`) == "KATs"
}

test heard {
  `TK {^-^} {&S}`      => "TK- S"
  `TK {^-S}`           => "TK- S"
  `KAT {^} {-|} the`   => "KAT The"
  `KAT {^*}`           => "KAT *"
  `K5 {^0}`            => "K5 0"
  `K5 {^} 1`           => "K5 1"
  `1 {^0}`             => "10"
  `KAT {.} yes`        => "KAT. Yes"
  `TK {^-^} lot`       => "TK-lot"
  `K5 {^-foot}`        => "K5-foot"
  `50 {^-foot}`        => "50-foot"
  `KAT {^s} {^} {&B}`  => "KATsB"
  `[HUD] {^-^} {&B}`   => "HUD-B"
  `KAT final {^} {&S}` => "KAT S"
  `KAT {^s} * {^S}`    => "KAT S"
  `KAT {^} Plat {^ed}` => "KAT Platted"
}

// Any stroke but those that mean something here, which are A, O, the undo stroke and the numbers.
type Unknown = u32 where 0 < it < 1 << 23 and not has_meaning(raw_form(it))

fn has_meaning(raw: Str) -> Bool {
  raw is "A" | "O" | "*" or raw.bytes.all(byte => byte is '0'..='9' | '-')
}

// Everything that a raw form can be made of, going by the keys' own, with and without the number
// bar.
const symbols = steno.Key.all.map(key => raw_form(key.bit()) + raw_form(key.bit() | 1)).join("")

// Reads both ways from `at` for as long as the text could still be a raw form.
fn read_back(text: Str, at: Size) -> u32? {
  rest = text[(text.bytes[..at].find_last_where(byte => not symbols.has(byte)) else -1) + 1..]
  run = rest[..rest.bytes.find_where(byte => not symbols.has(byte)) else rest.size]
  steno.parse_stroke(run.trim_end_chars("-"))
}

// Closing up moves a raw stroke, so its place is counted in bytes that aren't spaces.
fn places(text: Str) -> List<Int> {
  List.filled_by(text.size, at => at).filter(at => text[at] != ' ')
}

// Each kind of join, text that could pass for keys, and letters that a later suffix erases.
table Part   | notation: Str {
  join       | `{^}`
  no_join    | `{}`
  empty_glue | `{&}`
  capital    | `{-|}`
  lower      | `{>}`
  hyphen     | `{^-}`
  infix      | `{^-^}`
  dashes     | `{^----------------------------------------^}`
  letter     | `{&S}`
  digit      | `{^9}`
  star       | `{^-*}`
  bar        | `{^#}`
  word       | "the"
  long_s     | "ſo"
  silent_e   | `{^le}`
  last_y     | `{^y}`
  ed         | `{^ed}`
  ity        | `{^ity}`
  ly         | `{^ly}`
  period     | `{.}`
  speaker    | `{:speaker:S}`
  space      | `{^ ^}`
  dash       | " - "
  close_up   | `{*!}`
}

type Back = Int where 0 <= it <= 3
type Parts = List<Part> where it.size <= 4

type Step =
  | unknown(Unknown)
  | entry(Parts)
  // A stroke that's an entry by itself, and a longer one with the entry's stroke before it.
  | longer_entry(Parts)
  | number
  | close_up
  | undo
  | declare_final(Back)

test "the keys of every raw stroke can be read back, whatever is written after it" (
  first: Unknown,
  steps: List<Step>,
) {
  // For each stroke that stands, where its raw form begins and its keys, if it has one.
  var dictionary = Dictionary.new(), translator = Translator.new(1_000)
  var strokes = List<(Size, u32)?>()
  for step in [Step.unknown(first)] + steps {
    match step {
      :unknown(stroke) => {
        _ = translator.push(dictionary, stroke)
        strokes.push((places(translator.text()).size - raw_form(stroke).size, stroke))
      }
      :entry(parts) | :longer_entry(parts) => {
        raw = if step is :entry(_) { "A" } else { "O" }
        translation = parts.map(part => part.notation).join("")
        dictionary.add(raw, translation)
        dictionary.add("A/O", translation)
        _ = translator.push(dictionary, keys(raw))
        strokes.push(none)
      }
      :number => {
        _ = translator.push(dictionary, keys("1-9"))
        strokes.push(none)
      }
      :close_up => {
        dictionary.add("A", `{*!}`)
        _ = translator.push(dictionary, keys("A"))
        strokes.push(none)
      }
      :undo => {
        _ = translator.push(dictionary, keys("*")) catch _ { continue }
        _ = strokes.pop()
      }
      :declare_final(back) => {
        text = translator.text()
        translator.declare_final(text.first_bytes(max(text.size - back, 0)).size)
      }
    }

    now = places(translator.text())
    for written in strokes {
      if written is some((at, stroke)) { expect read_back(translator.text(), now[at]) == stroke }
    }
  }
}

// Returns the transcript of the stroke KAT, and then a stroke for each translation.
fn after_kat(known: Bool, translations: [Text]) -> Text {
  var hearing = Hearing.new(if known { `"KAT": "KAT"` } else { "" }, undo_depth: 0)
  _ = hearing.press("KAT")
  for translation in translations { _ = hearing.press_for(translation) }
  hearing.text()
}

test "just capitals, digits, # and * get a space, and only after a raw stroke and its hyphens" {
  hyphens = each(0, 1, 2, 40)
  parts = List.filled(hyphens, `{^-}`).map(part => copy part)
  dashes = "-".repeat(hyphens)
  spaced = "ABCDEFGHIJKLMNOPQRSTUVWXYZ0123456789#*"
  joined = `abcdefghijklmnopqrstuvwxyz !"$%&'()+,./:;<=>?@[]_|~éÉ½٣–`
  for char in (spaced + joined).chars {
    space = if spaced.contains("{char}") { " " } else { "" }
    last = "\{^{char}S\}"
    for translations in [parts + [last], [parts.join("") + last], ["\{^{dashes}{char}S\}"]] {
      expect after_kat(false, translations) == "KAT{dashes}{space}{char}S"
      expect after_kat(true, translations) == "KAT{dashes}{char}S"
    }
  }
}
