import ./tests/hearing { Hearing, everyday, heard }

test "a later stroke revises the words that it makes into a longer entry" {
  var hearing = Hearing.new(everyday)
  expect hearing.hear("-T KAT") == "The cat"
  expect hearing.press("HROG") == Edit { erase: 0, insert: "alog" }
  expect hearing.hear("SPERB AOUS") == "The catalog special use"
  expect hearing.press("PERPLT") == Edit { erase: 11, insert: "Special Use Permit" }
}

test "an entry replaces whole translations, and never splits one" {
  expect heard("-T PWABG KWRARD TPEPBS", everyday) == "The backyard fence"
  expect heard("-T SET PWABG KWRARD TPEPBS", everyday) == "The setback yard fence"
}

test "an unknown stroke appears in raw form, until it turns out to begin an entry" {
  expect heard("-T STKPW 1K-9 KAT", everyday) == "The STKPW 1K-9 cat"
  expect heard("-T KA", everyday) == "The KA"
  expect heard("-T KA TPAEU", everyday) == "The café"
}

test "a stroke that ends an entry is raw unless the rest of the entry comes just before it" {
  expect heard("TPAEU", everyday) == "TPAEU"
  expect heard("-T KA SET TPAEU", everyday) == "The KA set TPAEU"
  expect heard("-T AOUS PERPLT", everyday) == "The use PERPLT"
}

test "an entry that's added during the hearing applies from the next stroke" {
  var hearing = Hearing.new(everyday)
  expect hearing.hear("-T HROT HROT") == "The HROT HROT"
  hearing.dictionary.add("HROT/HRAOEUPB", "lot line")
  expect hearing.hear("HRAOEUPB") == "The HROT lot line"
}

test "a longer entry that's added can't take in a stroke that was already out of reach" {
  var hearing = Hearing.new(everyday)
  expect hearing.hear("-T KAT SET AOUS") == "The cat set use"
  hearing.dictionary.add("KAT/SET/AOUS/TPEPBS", "four strokes")
  hearing.dictionary.add("SET/AOUS/TPEPBS", "three strokes")
  expect hearing.hear("TPEPBS") == "The cat three strokes"
  expect hearing.hear("KAT SET AOUS TPEPBS") == "The cat three strokes four strokes"
}

test "with no entries, every stroke but a number is raw" {
  var hearing = Hearing.new()
  expect hearing.hear("KAT HROG") == "KAT HROG"
  expect hearing.hear("1-9 50") == "KAT HROG 1950"
}

test "keys that aren't a stroke are refused" {
  var hearing = Hearing.new(everyday)
  expect hearing.translator.push(
    hearing.dictionary,
    each(0, 1 << 23, 0xffff_ffff),
  ) fails :not_a_stroke
}

test "undoing a stroke brings back the words that it revised" {
  var hearing = Hearing.new(everyday)
  expect hearing.hear("-T SPERB AOUS PERPLT") == "The Special Use Permit"
  expect hearing.press("*") == Edit { erase: 18, insert: "special use" }
  expect hearing.hear("* *") == "The"
}

test "after an undo, the earlier strokes can still begin an entry" {
  expect heard("KAT SET PWABG KWRARD TPEPBS -T * * * * * HROG", everyday) == "Catalog"
}

test "the history holds as many strokes as were asked for" {
  var hearing = Hearing.new(everyday, undo_depth: 2)
  expect hearing.hear("-T KAT HROG SET * *") == "The cat"
  expect hearing.press("*") fails :nothing_to_undo
  expect hearing.hear("HROG") == "The catalog"
}

test "with no history, entries still match and nothing is undone" {
  var hearing = Hearing.new(everyday, undo_depth: 0)
  expect hearing.hear("KAT HROG") == "Catalog"
  expect hearing.press("*") fails :nothing_to_undo
}

test "the star with other keys is an ordinary stroke" {
  expect heard("KAT KA*T", everyday) == "Cat KA*T"
}

test "an entry that would change final text gives way to a shorter one" {
  var hearing = Hearing.new(everyday)
  hearing.dictionary.add("AOUS/PERPLT", "use permit")
  expect hearing.hear("-T SPERB") == "The special"
  hearing.declare_final()
  expect hearing.hear("AOUS PERPLT") == "The special use permit"
}

test "when final text rules out every entry, the stroke appears raw" {
  var hearing = Hearing.new(everyday)
  expect hearing.hear("KA") == "KA"
  hearing.declare_final()
  expect hearing.hear("TPAEU") == "KA TPAEU"
}

test "the longest entry still wins if it leaves the final text as it is" {
  var hearing = Hearing.new(everyday)
  expect hearing.hear("-T SPERB AOUS") == "The special use"
  hearing.translator.declare_final("The ".size)
  expect hearing.hear("PERPLT") == "The Special Use Permit"
}

test "an entry of any length wins after final text" {
  size = each(1..=20)
  var hearing = Hearing.new(everyday)
  hearing.dictionary.add(List.filled(size, "SET").join("/"), "settled")
  expect hearing.hear("-T") == "The"
  hearing.declare_final()
  expect hearing.hear("SET ".repeat(size)) == "The settled"
}

test "undo stops at final text" {
  var hearing = Hearing.new(everyday)
  expect hearing.hear("-T KAT") == "The cat"
  hearing.declare_final()
  expect hearing.hear("HROG *") == "The cat"
  expect hearing.press("*") fails :text_is_final
  expect hearing.hear("SET") == "The cat set" and hearing.translator.final_size() == 7
}

test "a stroke that revised final text can't be undone, though its last words are open" {
  var hearing = Hearing.new(everyday)
  expect hearing.hear("-T SPERB AOUS PERPLT") == "The Special Use Permit"
  hearing.translator.declare_final("The S".size)
  expect hearing.press("*") fails :text_is_final
}

test "a revision and an undo both go back to the capital that was due" {
  expect heard("KAT TP-PL SET PWABG", everyday) == "Cat. Setback"
  expect heard("KAT TP-PL TP-PL SET", everyday) == "Cat... set"
  expect heard("KAT TP-PL SET * KAT * * SET", everyday) == "Cat set"
}

test "a speaker label is revised and undone like any other entry" {
  expect heard("KAT STPHAO SR-S SET", everyday) == "Cat\nTHE VICE CHAIR: Set"
  expect heard("KAT STPHAO SR-S * * SET", everyday) == "Cat set"
}

test "a spelling change is revised and undone exactly" {
  var hearing = Hearing.new(everyday)
  expect hearing.hear("TKPHAOEU") == "Deny"
  expect hearing.press("-D") == Edit { erase: 1, insert: "ied" }
  expect hearing.hear("-G") == "Denying"
  expect hearing.hear("*") == "Denied"
  expect hearing.hear("*") == "Deny"
}

test "a suffix is attached as it stands if its spelling change would reach final text" {
  var hearing = Hearing.new(everyday)
  expect hearing.hear("TKPHAOEU") == "Deny"
  hearing.declare_final()
  expect hearing.hear("-D") == "Denyed"
  expect hearing.hear("SET") == "Denyed set"
  hearing.declare_final()
  expect hearing.hear("-D") == "Denyed setted"
}

test "a longer entry keeps the spelling that's final, and changes what comes right after it" {
  var hearing = Hearing.new(everyday)
  hearing.dictionary.add("-D/SET/-G", `{^ed} set{^ing}`)
  expect hearing.hear("TKPHAOEU") == "Deny"
  hearing.declare_final()
  expect hearing.hear("-D SET") == "Denyed set"
  hearing.declare_final()
  expect hearing.hear("-G") == "Denyed setting"
}

test "a longer entry wins when final text has one of its spelling changes, and stops another" {
  var hearing = Hearing.new(everyday)
  hearing.dictionary.add("-D/TKPHAOEU/-S", `{^ed} deny{^al}`)
  expect hearing.hear("TKPHAOEU -D TKPHAOEU") == "Denied deny"
  hearing.declare_final()
  expect hearing.hear("-S") == "Denied denyal"
}

test "a longer entry wins when it only adds to final text that a shorter one spelled" {
  var hearing = Hearing.new(everyday)
  hearing.dictionary.add("-D/SET", `{^ed} set{^ing}`)
  hearing.dictionary.add("-D/SET/-P", `{^ed} set{^ing} up`)
  expect hearing.hear("TKPHAOEU") == "Deny"
  hearing.declare_final()
  expect hearing.hear("-D SET") == "Denyed setting"
  hearing.declare_final()
  expect hearing.hear("-P") == "Denyed setting up"
}

test "a suffix erases just the silent e, and an undo brings it back" {
  var hearing = Hearing.new()
  expect hearing.hear("recreate") == "Recreate"
  expect hearing.press_for(`{^ional}`) == Edit { erase: 1, insert: "ional" }
  expect hearing.text() == "Recreational"
  expect hearing.hear("*") == "Recreate"
}

test heard {
  `finance {^ial}`       => "Financial"
  `reside {^ency}`       => "Residency"
  `note {^ify}`          => "Notify"
  `active {^ate}`        => "Activate"
  `oppose {^ition}`      => "Opposition"
  `organize {^ational}`  => "Organizational"
  `scene {^ic}`          => "Scenic"
  `history {^ic}`        => "Historic"
  `history {^ically}`    => "Historically"
  `industry {^ial}`      => "Industrial"
  `vary {^ious}`         => "Various"
  `twenty {^eth}`        => "Twentieth"
  `comply {^ancy}`       => "Compliancy"
  `lobby {^ist}`         => "Lobbyist"
  `wide {^ening}`        => "Widening"
  `flat {^ened}`         => "Flattened"
  `broad {^ening}`       => "Broadening"
  `cub {^ic}`            => "Cubic"
  `home {^owner}`        => "Homeowner"
  `every {^one}`         => "Everyone"
  `there {^after}`       => "Thereafter"
  `able {^ity}`          => "Ability"
  `stable {^ization}`    => "Stabilization"
  `table {^ing}`         => "Tabling"
  `possible {^ly}`       => "Possibly"
  `colloquy {^s}`        => "Colloquies"
  `colloquy {^ial}`      => "Colloquial"
  `soliloquy {^ize}`     => "Soliloquize"
  `buy {^s}`             => "Buys"
  `guy {^ed}`            => "Guyed"
  `active {^ities}`      => "Activities"
  `responsible {^ities}` => "Responsibilities"
  `reside {^encies}`     => "Residencies"
  `excel {^encies}`      => "Excellencies"
  `comply {^ancies}`     => "Compliancies"
  `advise {^ories}`      => "Advisories"
  `note {^aries}`        => "Notaries"
  `bake {^eries}`        => "Bakeries"
  `change {^abilities}`  => "Changeabilities"
}

test "-ble becomes -bil by a small edit, which an undo takes back and final text stops" {
  var hearing = Hearing.new()
  expect hearing.hear("feasible") == "Feasible"
  expect hearing.press_for(`{^ity}`) == Edit { erase: 2, insert: "ility" }
  expect hearing.text() == "Feasibility"
  expect hearing.hear("*") == "Feasible"
  hearing.declare_final()
  expect hearing.hear(`{^ity}`) == "Feasibleity"
}

test "a silent e stays once it's final" {
  var hearing = Hearing.new()
  expect hearing.hear("finance") == "Finance"
  hearing.declare_final()
  expect hearing.hear(`{^ial}`) == "Financeial"
}

test "final text stops only the spelling change that would reach it, and not an entry's others" {
  (word, translation, text) =
    each(("note", `{^ify}{^ed}`, "Noteified"), ("carry", `{^ed} plan{^ing}`, "Carryed planning"))
  var hearing = Hearing.new()
  _ = hearing.hear(word)
  hearing.declare_final()
  _ = hearing.press_for(translation)
  expect hearing.text() == text
}

// Between them, these make each kind of spelling change, and change each other's last letters.
table Part | notation: Str {
  carry    | "carry"
  plan     | "plan"
  lie      | "lie"
  full     | "full"
  stable   | "stable"
  colloquy | "colloquy"
  able     | `{^able}`
  ities    | `{^ities}`
  ity      | `{^ity}`
  ize      | `{^ize}`
  ed       | `{^ed}`
  ify      | `{^ify}`
  ing      | `{^ing}`
  ly       | `{^ly}`
  s        | `{^s}`
  y        | `{^y}`
}

// How many bytes are left open when text is declared final.
type Open = Int where 0 <= it <= 5

test "whatever became final, an entry that goes on from its strokes' words just adds to them" (
  first: Part,
  steps: List<(Open?, Part)>,
) {
  var hearing = Hearing.new(everyday)
  hearing.dictionary.add(
    "WORD/".repeat(steps.size) + "-Z",
    steps.map(step => step.1.notation).join(`{}`) + `{}lot`,
  )

  var text = hearing.hear(first.notation)
  for (open, part) in steps {
    if open is some(size) { hearing.declare_final(size) }
    text = hearing.hear(part.notation)
  }

  hearing.declare_final()
  expect hearing.press("-Z") == Edit { erase: 0, insert: " lot" }
}

test "a word after a prefix doubles its last consonant as it would by itself" {
  expect heard(`{un^} plat {^ed}`) == "Unplatted"
  expect heard(`{pre^} plan {^ing}`) == "Preplanning"
  expect heard(`{non^} permit {^ed}`) == "Nonpermitted"
  expect heard(`{un^} limit {^ed}`) == "Unlimited"
  expect heard(`{re^} open {^ing}`) == "Reopening"
  expect heard(`{re^} fer {^ence}`) == "Reference"

  // README.md says that this one needs an entry.
  expect heard(`{pro^} fit {^ed}`) == "Profitted"
}

test "the limits that README.md gives: the list is fixed, and only doubling looks past a prefix" {
  expect heard(`active {^ated}`) == "Activeated"
  expect heard(`active {^ate}{^ed}`) == "Activated"
  expect heard(`note {^ify}{^s}`) == "Notifies"
  expect heard(`{well^} be {^ing}`) == "Wellbing"
  expect heard(`{re^} argue {^ment}`) == "Rearguement"
}

test "after an undo, a word is spelled as if the undone strokes had never been pressed" {
  expect heard(`{un^} plat {^ed} *`) == "Unplat"
  expect heard(`{un^} plat {^ed} * * map {^ed}`) == "Unmapped"
  expect heard(`{un^} plat lot * {^ed}`) == "Unplatted"
  expect heard(`{li^} mit * * limit {^ed}`) == "Limited"
}

test "a final word after a prefix still doubles, since that erases nothing" {
  var hearing = Hearing.new()
  expect hearing.hear(`{un^} plat`) == "Unplat"
  hearing.declare_final()
  expect hearing.hear(`{^ed}`) == "Unplatted"
}

// None of these is a listed suffix or ends in e or y, so only the last stroke changes a spelling.
// The long one pushes earlier letters out of the text that the library keeps at hand.
type Letters = un | pl | at | t | per | mit | fer | antidisestablishmentarian
type Role = word | prefix | infix | bare_join | unlisted_suffix
type Suffix = ed | ing | ence | ened | ic | ment

fn doubles_by_itself(word: Str, suffix: Str) -> Bool {
  heard("{word} \{^{suffix}\}").lower_ascii() == word + word.last_bytes(1) + suffix
}

test "however a word is joined together, it doubles just if it or a word that ends it would" (
  parts: List<(Role, Letters)>,
  last: Letters,
  suffix: Suffix,
) {
  // `words` has all the letters since the last space, and those since each join.
  var hearing = Hearing.new(), words: List<Text> = [""], is_joined = false
  for (role, part) in parts + [(Role.word, last)] {
    letters = if role == :bare_join { "" } else { part.name }
    _ = hearing.press_for(match role {
      :word => letters
      :prefix => "\{{letters}^\}"
      :infix => "\{^{letters}^\}"
      :bare_join => `{^}`
      :unlisted_suffix => "\{^{letters}\}"
    })

    if role is :word | :prefix {
      if not is_joined { words.clear() }
      words.push("")
    }

    for edit word in words { word.add(letters) }
    is_joined = role is :prefix | :infix | :bare_join
  }

  doubles = words.any(word => doubles_by_itself(word, suffix.name))
  link = if doubles { last.name.last_bytes(1) } else { "" }
  expect hearing.press_for("\{^{suffix.name}\}") == Edit { erase: 0, insert: link + suffix.name }
}

test "a space keeps a joined capital off a raw stroke, and an undo takes it back" {
  var hearing = Hearing.new()
  expect hearing.hear(`KAT {^}`) == "KAT"
  expect hearing.press_for(`{&S}`) == Edit { erase: 0, insert: " S" }
  expect hearing.text() == "KAT S"
  expect hearing.hear(`* * {^s}`) == "KATs"
}

test heard {
  `TK {^-^} {&S}`      => "TK- S"
  `TK {^-S}`           => "TK- S"
  `KAT {^} {-|} the`   => "KAT The"
  `KAT {^*}`           => "KAT *"
  `K5 {^0}`            => "K5 0"
  `K5 {^} 1`           => "K5 1"
  `1 {^0}`             => "10"
  `KAT {.} yes`        => "KAT. Yes"
  `TK {^-^} lot`       => "TK-lot"
  `K5 {^-foot}`        => "K5-foot"
  `50 {^-foot}`        => "50-foot"
  `KAT {^s} {^} {&B}`  => "KATsB"
  `[HUD] {^-^} {&B}`   => "HUD-B"
  `KAT final {^} {&S}` => "KAT S"
  `KAT {^s} * {^S}`    => "KAT S"
  `KAT {^} Plat {^ed}` => "KAT Platted"
}

test "a sentence that ends in an abbreviation has one period" {
  var hearing = Hearing.new()
  expect hearing.hear("at [7] p.m.") == "At 7 p.m."
  expect hearing.press_for(`{.}`) == Edit { erase: 0, insert: "" }
  expect hearing.hear("the") == "At 7 p.m. The"
  expect heard(`at [7] p.m. {.} * the`) == "At 7 p.m. the"
  expect heard(each(`etc.{.} the`, `etc. final {.} the`)) == "Etc. The"
  expect heard(`lot {^...} {.} the`) == "Lot... The"
}

test "a further period is written, and so is other punctuation" {
  expect heard(`lot {.} {.} {.} the`) == "Lot... The"
  expect heard(`etc. {.} {.} the`) == "Etc.. The"
  expect heard(`lot {.}` + each(`{}`, `{^}`, `{-|}`, `{*!}`) + `{.}`) == "Lot.."
  mark = each("?", "!", ",", ":", ";")
  expect heard("etc. \{{mark}\}") == "Etc.{mark}"
}

test "a suffix doesn't get the capital that was meant for a word" {
  expect heard(`No.{-|} {^s} [12]`) == "No.s 12"
  expect heard(`O.K{.} {^ed} it`) == "O.K.ed it"
  expect heard(`Dr.{-|} {^'} {^s} lot`) == "Dr.'s lot"
  expect heard(`zone {-|} {^ing} board`) == "Zoning board"
  expect heard(`KAT {-|} {^s}`) == "KATs"
}

test "a word still gets its capital, and so does a suffix that continues nothing" {
  expect heard(`Dr.{-|} smith`) == "Dr. Smith"
  expect heard(`Mc{^}{-|} donald`) == "McDonald"
  expect heard(`{^ing}`) == "Ing"
  expect heard(`lot {.} {"^} {^able}`) == `Lot. "Able`
}

test "a suffix doesn't respell a prefix, or any text that a join is due after" {
  expect heard(`{un^} {^able}`) == "Unable"
  expect heard(`{dis^} {^able} {^ed}`) == "Disabled"
  expect heard(`{en^} {^able} {^ing}`) == "Enabling"
  expect heard(`zone {^} {^ing}`) == "Zoneing"
}

test "a suffix still makes its change once the join has been made, or called off" {
  expect heard(`{re^} zone {^ing}`) == "Rezoning"
  expect heard(`{un^} plat {^ed}`) == "Unplatted"
  expect heard(`{dark^} {^en} {^ed}`) == "Darkened"
  expect heard(`non plat {*!} {^ed}`) == "Nonplatted"
  expect heard(`zone {^} {} {^ing}`) == "Zoning"
}

test "a longer entry wins if a suffix fits final text only once the next one has changed it" {
  var hearing = Hearing.new(`"PHAPB": "man", "EUBG": "{^ic}", "EUBG/KA": "{^y}{^ic}"`)
  expect hearing.hear("PHAPB EUBG") == "Manic"
  hearing.declare_final()
  expect hearing.hear("KA") == "Manic"
}

test "that entry's other suffixes make their changes, and all of them do if nothing is final" {
  (is_final, text) = each((true, "Pitifully"), (false, "Pittifully"))
  var hearing = Hearing.new(`"PEUT": "pit", "TPUL": "{^iful}", "TPUL/HREU": "{^y}{^ful}{^ly}"`)
  expect hearing.hear("PEUT TPUL") == "Pitiful"
  if is_final { hearing.declare_final() }
  expect hearing.hear("HREU") == text
  expect hearing.hear("*") == "Pitiful"
}

test "an apostrophe or a combining accent doesn't hide a word's first vowel" {
  expect heard(`ma'am {^ed}`) == "Ma'amed"
  expect heard(`ma’am {^ed}`) == "Ma’amed"
  expect heard("de\u{301}cor \{^ed\}") == "De\u{301}cored"
  expect heard("de\u{301}but \{^ed\}") == "De\u{301}buted"
}

test "a hyphen or an opening apostrophe still begins a word that doubles" {
  expect heard(`'stop {^ed}`) == "'Stopped"
  expect heard(`re-plat {^ed}`) == "Re-platted"
  expect heard(`{un^} 'admit {^ed}`) == "Un'admitted"
}

test "the rules for periods and for a suffix's case have the limits that README.md gives" {
  expect heard(`etc. {^"} {.}`) == `Etc.".`
  expect heard(`lot {.} {^s} the`) == "Lot.s the"
  expect heard(`Mc{^}{-|} {^donald}`) == "Mcdonald"
}

test "a vowel stops doubling only within the last 32 bytes, in one stroke or in two" {
  (size, ending) = each((29, "ated"), (30, "atted"))
  word = "a" + each("ss", "'s") + "s".repeat(size - 2) + "at"
  expect heard(word + each("", " ") + `{^ed}`).ends_with(ending)
}
