const entries: List<(Text, Text)> = [
  ("-T", "the"),
  ("KAT", "cat"),
  ("HROG", "log"),
  ("KAT/HROG", "catalog"),
  ("SET", "set"),
  ("PWABG", "back"),
  ("SET/PWABG", "setback"),
  ("PWABG/KWRARD/TPEPBS", "backyard fence"),
  ("KWRARD", "yard"),
  ("TPEPBS", "fence"),
  ("SPERB/AOUS/PERPLT", "Special Use Permit"),
  ("SPERB", "special"),
  ("AOUS", "use"),
  ("KA/TPAEU", "café"),
  ("TP-PL", `{.}`),
  ("TP-PL/TP-PL", `{^...}`),
  ("TKPHAOEU", "deny"),
  ("-D", `{^ed}`),
  ("-D/-G", `{^ing}`),
  ("STPHAO", `{:speaker:THE CHAIR}`),
  ("STPHAO/SR-S", `{:speaker:THE VICE CHAIR}`),
]

// A reporter's dictionary and translator.
type Desk { words: Dictionary, translator: Translator }

fn Desk.new(undo_depth: u32 = 100) -> Desk {
  var words = Dictionary.new()
  for (outline, translation) in entries { words.add(outline, translation) }
  Desk { words, translator: Translator.new(undo_depth) }
}

fn Desk.with_no_entries() -> Desk { Desk { ..Desk.new(), words: Dictionary.new() } }

fn Desk.press(edit self, raw: Str) -> Edit {
  @translator.push(@words, parse_stroke(raw) else panic("{raw} isn't a stroke"))
}

// Presses each of the strokes, and returns the transcript.
fn Desk.write(edit self, strokes: Str) -> Text {
  for raw in strokes.words() { _ = @press(raw) }
  @translator.text()
}

fn Desk.declare_all_final(edit self) { @translator.declare_final(@translator.text().size) }

fn translated(strokes: Str) -> Text {
  var desk = Desk.new()
  desk.write(strokes)
}

test "a later stroke revises the words that it makes into a longer entry" {
  var desk = Desk.new()
  expect desk.write("-T KAT") == "The cat"
  expect desk.press("HROG") == Edit { erase: 0, insert: "alog" }
  expect desk.write("SPERB AOUS") == "The catalog special use"
  expect desk.press("PERPLT") == Edit { erase: 11, insert: "Special Use Permit" }
}

test "an entry replaces whole translations, and never splits one" {
  expect translated("-T PWABG KWRARD TPEPBS") == "The backyard fence"
  expect translated("-T SET PWABG KWRARD TPEPBS") == "The setback yard fence"
}

test "an unknown stroke appears in raw form, until it turns out to begin an entry" {
  expect translated("-T STKPW 1K-9 KAT") == "The STKPW 1K-9 cat"
  expect translated("-T KA") == "The KA"
  expect translated("-T KA TPAEU") == "The café"
}

test "a stroke that ends an entry is raw unless the rest of the entry comes just before it" {
  expect translated("TPAEU") == "TPAEU"
  expect translated("-T KA SET TPAEU") == "The KA set TPAEU"
  expect translated("-T AOUS PERPLT") == "The use PERPLT"
}

test "an entry that's added during the hearing applies from the next stroke" {
  var desk = Desk.new()
  expect desk.write("-T HROT HROT") == "The HROT HROT"
  desk.words.add("HROT/HRAOEUPB", "lot line")
  expect desk.write("HRAOEUPB") == "The HROT lot line"
}

test "a longer entry that's added can't take in a stroke that was already out of reach" {
  var desk = Desk.new()
  expect desk.write("-T KAT SET AOUS") == "The cat set use"
  desk.words.add("KAT/SET/AOUS/TPEPBS", "four strokes")
  desk.words.add("SET/AOUS/TPEPBS", "three strokes")
  expect desk.write("TPEPBS") == "The cat three strokes"
  expect desk.write("KAT SET AOUS TPEPBS") == "The cat three strokes four strokes"
}

test "with no entries, every stroke but a number is raw" {
  var desk = Desk.with_no_entries()
  expect desk.write("KAT HROG") == "KAT HROG"
  expect desk.write("1-9 50") == "KAT HROG 1950"
}

test "keys that aren't a stroke are refused" {
  var desk = Desk.new()
  expect desk.translator.push(desk.words, each(0, 1 << 23, 0xffff_ffff)) fails :not_a_stroke
}

test "undoing a stroke brings back the words that it revised" {
  var desk = Desk.new()
  expect desk.write("-T SPERB AOUS PERPLT") == "The Special Use Permit"
  expect desk.press("*") == Edit { erase: 18, insert: "special use" }
  expect desk.write("* *") == "The"
}

test "after an undo, the earlier strokes can still begin an entry" {
  expect translated("KAT SET PWABG KWRARD TPEPBS -T * * * * * HROG") == "Catalog"
}

test "the history holds as many strokes as were asked for" {
  var desk = Desk.new(undo_depth: 2)
  expect desk.write("-T KAT HROG SET * *") == "The cat"
  expect desk.press("*") fails :nothing_to_undo
  expect desk.write("HROG") == "The catalog"
}

test "with no history, entries still match and nothing is undone" {
  var desk = Desk.new(undo_depth: 0)
  expect desk.write("KAT HROG") == "Catalog"
  expect desk.press("*") fails :nothing_to_undo
}

test "the star with other keys is an ordinary stroke" {
  expect translated("KAT KA*T") == "Cat KA*T"
}

test "an entry that would change final text gives way to a shorter one" {
  var desk = Desk.new()
  desk.words.add("AOUS/PERPLT", "use permit")
  expect desk.write("-T SPERB") == "The special"
  desk.declare_all_final()
  expect desk.write("AOUS PERPLT") == "The special use permit"
}

test "when final text rules out every entry, the stroke appears raw" {
  var desk = Desk.new()
  expect desk.write("KA") == "KA"
  desk.declare_all_final()
  expect desk.write("TPAEU") == "KA TPAEU"
}

test "the longest entry still wins if it leaves the final text as it is" {
  var desk = Desk.new()
  expect desk.write("-T SPERB AOUS") == "The special use"
  desk.translator.declare_final("The ".size)
  expect desk.write("PERPLT") == "The Special Use Permit"
}

test "an entry of any length wins after final text" {
  size = each(1..=20)
  var desk = Desk.new()
  desk.words.add(List.filled(size, "SET").join("/"), "settled")
  expect desk.write("-T") == "The"
  desk.declare_all_final()
  expect desk.write("SET ".repeat(size)) == "The settled"
}

test "undo stops at final text" {
  var desk = Desk.new()
  expect desk.write("-T KAT") == "The cat"
  desk.declare_all_final()
  expect desk.write("HROG *") == "The cat"
  expect desk.press("*") fails :text_is_final
  expect desk.write("SET") == "The cat set" and desk.translator.final_size() == 7
}

test "a stroke that revised final text can't be undone, though its last words are open" {
  var desk = Desk.new()
  expect desk.write("-T SPERB AOUS PERPLT") == "The Special Use Permit"
  desk.translator.declare_final("The S".size)
  expect desk.press("*") fails :text_is_final
}

test "a revision and an undo both go back to the capital that was due" {
  expect translated("KAT TP-PL SET PWABG") == "Cat. Setback"
  expect translated("KAT TP-PL TP-PL SET") == "Cat... set"
  expect translated("KAT TP-PL SET * KAT * * SET") == "Cat set"
}

test "a speaker label is revised and undone like any other entry" {
  expect translated("KAT STPHAO SR-S SET") == "Cat\nTHE VICE CHAIR: Set"
  expect translated("KAT STPHAO SR-S * * SET") == "Cat set"
}

test "a spelling change is revised and undone exactly" {
  var desk = Desk.new()
  expect desk.write("TKPHAOEU") == "Deny"
  expect desk.press("-D") == Edit { erase: 1, insert: "ied" }
  expect desk.write("-G") == "Denying"
  expect desk.write("*") == "Denied"
  expect desk.write("*") == "Deny"
}

test "a suffix is attached as it stands if its spelling change would reach final text" {
  var desk = Desk.new()
  expect desk.write("TKPHAOEU") == "Deny"
  desk.declare_all_final()
  expect desk.write("-D") == "Denyed"
  expect desk.write("SET") == "Denyed set"
  desk.declare_all_final()
  expect desk.write("-D") == "Denyed setted"
}

test "a longer entry keeps the spelling that's final, and changes what comes right after it" {
  var desk = Desk.new()
  desk.words.add("-D/SET/-G", `{^ed} set{^ing}`)
  expect desk.write("TKPHAOEU") == "Deny"
  desk.declare_all_final()
  expect desk.write("-D SET") == "Denyed set"
  desk.declare_all_final()
  expect desk.write("-G") == "Denyed setting"
}

test "a longer entry wins when final text has one of its spelling changes, and stops another" {
  var desk = Desk.new()
  desk.words.add("-D/TKPHAOEU/-S", `{^ed} deny{^al}`)
  expect desk.write("TKPHAOEU -D TKPHAOEU") == "Denied deny"
  desk.declare_all_final()
  expect desk.write("-S") == "Denied denyal"
}

test "a longer entry wins when it only adds to final text that a shorter one spelled" {
  var desk = Desk.new()
  desk.words.add("-D/SET", `{^ed} set{^ing}`)
  desk.words.add("-D/SET/-P", `{^ed} set{^ing} up`)
  expect desk.write("TKPHAOEU") == "Deny"
  desk.declare_all_final()
  expect desk.write("-D SET") == "Denyed setting"
  desk.declare_all_final()
  expect desk.write("-P") == "Denyed setting up"
}

// Presses a stroke whose entry is this translation.
fn Desk.press_for(edit self, translation: Str) -> Edit {
  @words.add("WORD", translation)
  @press("WORD")
}

// Presses a stroke for each translation, or the undo stroke for "*", and returns the transcript.
fn Desk.spell(edit self, translations: Str) -> Text {
  for translation in translations.words() {
    _ = if translation == "*" { @press("*") } else { @press_for(translation) }
  }

  @translator.text()
}

fn spelled(translations: Str) -> Text {
  var desk = Desk.new()
  desk.spell(translations)
}

test "a suffix erases just the silent e, and an undo brings it back" {
  var desk = Desk.new()
  expect desk.spell("recreate") == "Recreate"
  expect desk.press_for(`{^ional}`) == Edit { erase: 1, insert: "ional" }
  expect desk.translator.text() == "Recreational"
  expect desk.write("*") == "Recreate"
}

test spelled {
  `finance {^ial}`       => "Financial"
  `reside {^ency}`       => "Residency"
  `note {^ify}`          => "Notify"
  `active {^ate}`        => "Activate"
  `oppose {^ition}`      => "Opposition"
  `organize {^ational}`  => "Organizational"
  `scene {^ic}`          => "Scenic"
  `history {^ic}`        => "Historic"
  `history {^ically}`    => "Historically"
  `industry {^ial}`      => "Industrial"
  `vary {^ious}`         => "Various"
  `twenty {^eth}`        => "Twentieth"
  `comply {^ancy}`       => "Compliancy"
  `lobby {^ist}`         => "Lobbyist"
  `wide {^ening}`        => "Widening"
  `flat {^ened}`         => "Flattened"
  `broad {^ening}`       => "Broadening"
  `cub {^ic}`            => "Cubic"
  `home {^owner}`        => "Homeowner"
  `every {^one}`         => "Everyone"
  `there {^after}`       => "Thereafter"
  `able {^ity}`          => "Ability"
  `stable {^ization}`    => "Stabilization"
  `table {^ing}`         => "Tabling"
  `possible {^ly}`       => "Possibly"
  `colloquy {^s}`        => "Colloquies"
  `colloquy {^ial}`      => "Colloquial"
  `soliloquy {^ize}`     => "Soliloquize"
  `buy {^s}`             => "Buys"
  `guy {^ed}`            => "Guyed"
  `active {^ities}`      => "Activities"
  `responsible {^ities}` => "Responsibilities"
  `reside {^encies}`     => "Residencies"
  `excel {^encies}`      => "Excellencies"
  `comply {^ancies}`     => "Compliancies"
  `advise {^ories}`      => "Advisories"
  `note {^aries}`        => "Notaries"
  `bake {^eries}`        => "Bakeries"
  `change {^abilities}`  => "Changeabilities"
}

test "-ble becomes -bil by a small edit, which an undo takes back and final text stops" {
  var desk = Desk.new()
  expect desk.spell("feasible") == "Feasible"
  expect desk.press_for(`{^ity}`) == Edit { erase: 2, insert: "ility" }
  expect desk.translator.text() == "Feasibility"
  expect desk.write("*") == "Feasible"
  desk.declare_all_final()
  expect desk.spell(`{^ity}`) == "Feasibleity"
}

test "a silent e stays once it's final" {
  var desk = Desk.new()
  expect desk.spell("finance") == "Finance"
  desk.declare_all_final()
  expect desk.spell(`{^ial}`) == "Financeial"
}

test "final text stops only the spelling change that would reach it, and not an entry's others" {
  (word, translation, text) =
    each(("note", `{^ify}{^ed}`, "Noteified"), ("carry", `{^ed} plan{^ing}`, "Carryed planning"))
  var desk = Desk.new()
  _ = desk.spell(word)
  desk.declare_all_final()
  _ = desk.press_for(translation)
  expect desk.translator.text() == text
}

// Between them, these make each kind of spelling change, and change each other's last letters.
table Part | notation: Str {
  carry    | "carry"
  plan     | "plan"
  lie      | "lie"
  full     | "full"
  stable   | "stable"
  colloquy | "colloquy"
  able     | `{^able}`
  ities    | `{^ities}`
  ity      | `{^ity}`
  ize      | `{^ize}`
  ed       | `{^ed}`
  ify      | `{^ify}`
  ing      | `{^ing}`
  ly       | `{^ly}`
  s        | `{^s}`
  y        | `{^y}`
}

// How many bytes are left open when text is declared final.
type Open = Int where 0 <= it <= 5

test "whatever became final, an entry that goes on from its strokes' words just adds to them" (
  first: Part,
  steps: List<(Open?, Part)>,
) {
  var desk = Desk.new()
  desk.words.add(
    "WORD/".repeat(steps.size) + "-Z",
    steps.map(step => step.1.notation).join(`{}`) + `{}lot`,
  )

  var text = desk.spell(first.notation)
  for (open, part) in steps {
    if open is some(size) { desk.translator.declare_final(max(text.size - size, 0)) }
    text = desk.spell(part.notation)
  }

  desk.declare_all_final()
  expect desk.press("-Z") == Edit { erase: 0, insert: " lot" }
}

test "a word after a prefix doubles its last consonant as it would by itself" {
  expect spelled(`{un^} plat {^ed}`) == "Unplatted"
  expect spelled(`{pre^} plan {^ing}`) == "Preplanning"
  expect spelled(`{non^} permit {^ed}`) == "Nonpermitted"
  expect spelled(`{un^} limit {^ed}`) == "Unlimited"
  expect spelled(`{re^} open {^ing}`) == "Reopening"
  expect spelled(`{re^} fer {^ence}`) == "Reference"

  // README.md says that this one needs an entry.
  expect spelled(`{pro^} fit {^ed}`) == "Profitted"
}

test "the limits that README.md gives: the list is fixed, and only doubling looks past a prefix" {
  expect spelled(`active {^ated}`) == "Activeated"
  expect spelled(`active {^ate}{^ed}`) == "Activated"
  expect spelled(`note {^ify}{^s}`) == "Notifies"
  expect spelled(`{well^} be {^ing}`) == "Wellbing"
  expect spelled(`{re^} argue {^ment}`) == "Rearguement"
}

test "after an undo, a word is spelled as if the undone strokes had never been pressed" {
  expect spelled(`{un^} plat {^ed} *`) == "Unplat"
  expect spelled(`{un^} plat {^ed} * * map {^ed}`) == "Unmapped"
  expect spelled(`{un^} plat lot * {^ed}`) == "Unplatted"
  expect spelled(`{li^} mit * * limit {^ed}`) == "Limited"
}

test "a final word after a prefix still doubles, since that erases nothing" {
  var desk = Desk.new()
  expect desk.spell(`{un^} plat`) == "Unplat"
  desk.declare_all_final()
  expect desk.spell(`{^ed}`) == "Unplatted"
}

// None of these is a listed suffix or ends in e or y, so only the last stroke changes a spelling.
// The long one pushes earlier letters out of the text that the library keeps at hand.
type Letters = un | pl | at | t | per | mit | fer | antidisestablishmentarian
type Role = word | prefix | infix | bare_join | unlisted_suffix
type Suffix = ed | ing | ence | ened | ic | ment

fn doubles_by_itself(word: Str, suffix: Str) -> Bool {
  spelled("{word} \{^{suffix}\}").lower_ascii() == word + word.last_bytes(1) + suffix
}

test "however a word is joined together, it doubles just if it or a word that ends it would" (
  parts: List<(Role, Letters)>,
  last: Letters,
  suffix: Suffix,
) {
  // `words` has all the letters since the last space, and those since each join.
  var desk = Desk.new(), words: List<Text> = [""], is_joined = false
  for (role, part) in parts + [(Role.word, last)] {
    letters = if role == :bare_join { "" } else { part.name }
    _ = desk.press_for(match role {
      :word => letters
      :prefix => "\{{letters}^\}"
      :infix => "\{^{letters}^\}"
      :bare_join => `{^}`
      :unlisted_suffix => "\{^{letters}\}"
    })

    if role is :word | :prefix {
      if not is_joined { words.clear() }
      words.push("")
    }

    for edit word in words { word.add(letters) }
    is_joined = role is :prefix | :infix | :bare_join
  }

  doubles = words.any(word => doubles_by_itself(word, suffix.name))
  link = if doubles { last.name.last_bytes(1) } else { "" }
  expect desk.press_for("\{^{suffix.name}\}") == Edit { erase: 0, insert: link + suffix.name }
}

// Does the same as `spell`, but KAT, TK, K5, 1 and 50 are strokes with no entry, and "final"
// declares all of the text final.
fn Desk.hear(edit self, steps: Str) -> Text {
  for step in steps.words() {
    match step {
      "KAT" | "TK" | "K5" | "1" | "50" => _ = @press(step)
      "final" => @declare_all_final()
      else => _ = @spell(step)
    }
  }

  @translator.text()
}

fn heard(steps: Str) -> Text {
  var desk = Desk.with_no_entries()
  desk.hear(steps)
}

test "a space keeps a joined capital off a raw stroke, and an undo takes it back" {
  var desk = Desk.with_no_entries()
  expect desk.hear(`KAT {^}`) == "KAT"
  expect desk.press_for(`{&S}`) == Edit { erase: 0, insert: " S" }
  expect desk.translator.text() == "KAT S"
  expect desk.hear(`* * {^s}`) == "KATs"
}

test heard {
  `TK {^-^} {&S}`      => "TK- S"
  `TK {^-S}`           => "TK- S"
  `KAT {^} {-|} the`   => "KAT The"
  `KAT {^*}`           => "KAT *"
  `K5 {^0}`            => "K5 0"
  `K5 {^} 1`           => "K5 1"
  `1 {^0}`             => "10"
  `KAT {.} yes`        => "KAT. Yes"
  `TK {^-^} lot`       => "TK-lot"
  `K5 {^-foot}`        => "K5-foot"
  `50 {^-foot}`        => "50-foot"
  `KAT {^s} {^} {&B}`  => "KATsB"
  `HUD {^-^} {&B}`     => "HUD-B"
  `KAT final {^} {&S}` => "KAT S"
  `KAT {^s} * {^S}`    => "KAT S"
  `KAT {^} Plat {^ed}` => "KAT Platted"
}

test "a sentence that ends in an abbreviation has one period" {
  var desk = Desk.with_no_entries()
  expect desk.hear("at 7 p.m.") == "At 7 p.m."
  expect desk.press_for(`{.}`) == Edit { erase: 0, insert: "" }
  expect desk.hear("the") == "At 7 p.m. The"
  expect heard(`at 7 p.m. {.} * the`) == "At 7 p.m. the"
  expect heard(each(`etc.{.} the`, `etc. final {.} the`)) == "Etc. The"
  expect heard(`lot {^...} {.} the`) == "Lot... The"
}

test "a further period is written, and so is other punctuation" {
  expect heard(`lot {.} {.} {.} the`) == "Lot... The"
  expect heard(`etc. {.} {.} the`) == "Etc.. The"
  expect heard(`lot {.}` + each(`{}`, `{^}`, `{-|}`, `{*!}`) + `{.}`) == "Lot.."
  mark = each("?", "!", ",", ":", ";")
  expect heard("etc. \{{mark}\}") == "Etc.{mark}"
}

test "a suffix doesn't get the capital that was meant for a word" {
  expect heard(`No.{-|} {^s} 12`) == "No.s 12"
  expect heard(`O.K{.} {^ed} it`) == "O.K.ed it"
  expect heard(`Dr.{-|} {^'} {^s} lot`) == "Dr.'s lot"
  expect heard(`zone {-|} {^ing} board`) == "Zoning board"
  expect heard(`KAT {-|} {^s}`) == "KATs"
}

test "a word still gets its capital, and so does a suffix that continues nothing" {
  expect heard(`Dr.{-|} smith`) == "Dr. Smith"
  expect heard(`Mc{^}{-|} donald`) == "McDonald"
  expect heard(`{^ing}`) == "Ing"
  expect heard(`lot {.} {"^} {^able}`) == `Lot. "Able`
}

test "a suffix doesn't respell a prefix, or any text that a join is due after" {
  expect heard(`{un^} {^able}`) == "Unable"
  expect heard(`{dis^} {^able} {^ed}`) == "Disabled"
  expect heard(`{en^} {^able} {^ing}`) == "Enabling"
  expect heard(`zone {^} {^ing}`) == "Zoneing"
}

test "a suffix still makes its change once the join has been made, or called off" {
  expect heard(`{re^} zone {^ing}`) == "Rezoning"
  expect heard(`{un^} plat {^ed}`) == "Unplatted"
  expect heard(`{dark^} {^en} {^ed}`) == "Darkened"
  expect heard(`non plat {*!} {^ed}`) == "Nonplatted"
  expect heard(`zone {^} {} {^ing}`) == "Zoning"
}

test "a longer entry wins if a suffix fits final text only once the next one has changed it" {
  var desk = Desk.with_no_entries()
  desk.words.load(`{"PHAPB": "man", "EUBG": "{^ic}", "EUBG/KA": "{^y}{^ic}"}`)
  expect desk.write("PHAPB EUBG") == "Manic"
  desk.declare_all_final()
  expect desk.write("KA") == "Manic"
}

test "that entry's other suffixes make their changes, and all of them do if nothing is final" {
  (is_final, text) = each((true, "Pitifully"), (false, "Pittifully"))
  var desk = Desk.with_no_entries()
  desk.words.load(`{"PEUT": "pit", "TPUL": "{^iful}", "TPUL/HREU": "{^y}{^ful}{^ly}"}`)
  expect desk.write("PEUT TPUL") == "Pitiful"
  if is_final { desk.declare_all_final() }
  expect desk.write("HREU") == text
  expect desk.write("*") == "Pitiful"
}

test "an apostrophe or a combining accent doesn't hide a word's first vowel" {
  expect heard(`ma'am {^ed}`) == "Ma'amed"
  expect heard(`ma’am {^ed}`) == "Ma’amed"
  expect heard("de\u{301}cor \{^ed\}") == "De\u{301}cored"
  expect heard("de\u{301}but \{^ed\}") == "De\u{301}buted"
}

test "a hyphen or an opening apostrophe still begins a word that doubles" {
  expect heard(`'stop {^ed}`) == "'Stopped"
  expect heard(`re-plat {^ed}`) == "Re-platted"
  expect heard(`{un^} 'admit {^ed}`) == "Un'admitted"
}

test "the rules for periods and for a suffix's case have the limits that README.md gives" {
  expect heard(`etc. {^"} {.}`) == `Etc.".`
  expect heard(`lot {.} {^s} the`) == "Lot.s the"
  expect heard(`Mc{^}{-|} {^donald}`) == "Mcdonald"
}

test "a vowel stops doubling only within the last 32 bytes, in one stroke or in two" {
  (size, ending) = each((29, "ated"), (30, "atted"))
  word = "a" + each("ss", "'s") + "s".repeat(size - 2) + "at"
  expect heard(word + each("", " ") + `{^ed}`).ends_with(ending)
}
