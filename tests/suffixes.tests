// Spelling changes, as a reporter meets them. spelling.tests has the rules by themselves, and
// final_text.tests has what final text does to them.

import steno { Edit }
import ./hearing { Hearing, everyday, heard }

// The changes, and their limits

test heard {
  `finance {^ial}`       => "Financial"
  `reside {^ency}`       => "Residency"
  `note {^ify}`          => "Notify"
  `active {^ate}`        => "Activate"
  `oppose {^ition}`      => "Opposition"
  `organize {^ational}`  => "Organizational"
  `scene {^ic}`          => "Scenic"
  `history {^ic}`        => "Historic"
  `history {^ically}`    => "Historically"
  `industry {^ial}`      => "Industrial"
  `vary {^ious}`         => "Various"
  `twenty {^eth}`        => "Twentieth"
  `comply {^ancy}`       => "Compliancy"
  `lobby {^ist}`         => "Lobbyist"
  `wide {^ening}`        => "Widening"
  `flat {^ened}`         => "Flattened"
  `broad {^ening}`       => "Broadening"
  `cub {^ic}`            => "Cubic"
  `home {^owner}`        => "Homeowner"
  `every {^one}`         => "Everyone"
  `there {^after}`       => "Thereafter"
  `able {^ity}`          => "Ability"
  `stable {^ization}`    => "Stabilization"
  `table {^ing}`         => "Tabling"
  `possible {^ly}`       => "Possibly"
  `colloquy {^s}`        => "Colloquies"
  `colloquy {^ial}`      => "Colloquial"
  `soliloquy {^ize}`     => "Soliloquize"
  `buy {^s}`             => "Buys"
  `guy {^ed}`            => "Guyed"
  `active {^ities}`      => "Activities"
  `responsible {^ities}` => "Responsibilities"
  `reside {^encies}`     => "Residencies"
  `excel {^encies}`      => "Excellencies"
  `comply {^ancies}`     => "Compliancies"
  `advise {^ories}`      => "Advisories"
  `note {^aries}`        => "Notaries"
  `bake {^eries}`        => "Bakeries"
  `change {^abilities}`  => "Changeabilities"
}

test "the limits that README.md gives: the list is fixed, and only doubling looks past a prefix" {
  expect heard(`active {^ated}`) == "Activeated"
  expect heard(`active {^ate}{^ed}`) == "Activated"
  expect heard(`note {^ify}{^s}`) == "Notifies"
  expect heard(`{well^} be {^ing}`) == "Wellbing"
  expect heard(`{re^} argue {^ment}`) == "Rearguement"
}

test "an apostrophe or a combining accent doesn't hide a word's first vowel" {
  expect heard(`ma'am {^ed}`) == "Ma'amed"
  expect heard(`ma’am {^ed}`) == "Ma’amed"
  expect heard("de\u{301}cor \{^ed\}") == "De\u{301}cored"
  expect heard("de\u{301}but \{^ed\}") == "De\u{301}buted"
}

test "a hyphen or an opening apostrophe still begins a word that doubles" {
  expect heard(`'stop {^ed}`) == "'Stopped"
  expect heard(`re-plat {^ed}`) == "Re-platted"
  expect heard(`{un^} 'admit {^ed}`) == "Un'admitted"
}

test "a vowel stops doubling only within the last 32 bytes, in one stroke or in two" {
  (size, ending) = each((29, "ated"), (30, "atted"))
  word = "a" + each("ss", "'s") + "s".repeat(size - 2) + "at"
  expect heard(word + each("", " ") + `{^ed}`).ends_with(ending)
}

// Edits and undos

test "a suffix erases just the silent e, and an undo brings it back" {
  var hearing = Hearing.new()
  expect hearing.hear("recreate") == "Recreate"
  expect hearing.press_for(`{^ional}`) == Edit { erase: 1, insert: "ional" }
  expect hearing.text() == "Recreational"
  expect hearing.hear("*") == "Recreate"
}

test "a spelling change is revised and undone exactly" {
  var hearing = Hearing.new(everyday)
  expect hearing.hear("TKPHAOEU") == "Deny"
  expect hearing.press("-D") == Edit { erase: 1, insert: "ied" }
  expect hearing.hear("-G") == "Denying"
  expect hearing.hear("*") == "Denied"
  expect hearing.hear("*") == "Deny"
}

test "after an undo, a word is spelled as if the undone strokes had never been pressed" {
  expect heard(`{un^} plat {^ed} *`) == "Unplat"
  expect heard(`{un^} plat {^ed} * * map {^ed}`) == "Unmapped"
  expect heard(`{un^} plat lot * {^ed}`) == "Unplatted"
  expect heard(`{li^} mit * * limit {^ed}`) == "Limited"
}

// Prefixes and joins

test "a suffix doesn't respell a prefix, or any text that a join is due after" {
  expect heard(`{un^} {^able}`) == "Unable"
  expect heard(`{dis^} {^able} {^ed}`) == "Disabled"
  expect heard(`{en^} {^able} {^ing}`) == "Enabling"
  expect heard(`zone {^} {^ing}`) == "Zoneing"
}

test "a suffix still makes its change once the join has been made, or called off" {
  expect heard(`{re^} zone {^ing}`) == "Rezoning"
  expect heard(`{un^} plat {^ed}`) == "Unplatted"
  expect heard(`{dark^} {^en} {^ed}`) == "Darkened"
  expect heard(`non plat {*!} {^ed}`) == "Nonplatted"
  expect heard(`zone {^} {} {^ing}`) == "Zoning"
}

test "a word after a prefix doubles its last consonant as it would by itself" {
  expect heard(`{un^} plat {^ed}`) == "Unplatted"
  expect heard(`{pre^} plan {^ing}`) == "Preplanning"
  expect heard(`{non^} permit {^ed}`) == "Nonpermitted"
  expect heard(`{un^} limit {^ed}`) == "Unlimited"
  expect heard(`{re^} open {^ing}`) == "Reopening"
  expect heard(`{re^} fer {^ence}`) == "Reference"

  // README.md says that this one needs an entry.
  expect heard(`{pro^} fit {^ed}`) == "Profitted"
}

// None of these is a listed suffix or ends in e or y, so only the last stroke changes a spelling.
// The long one pushes earlier letters out of the text that the library keeps at hand.
type Letters = un | pl | at | t | per | mit | fer | antidisestablishmentarian
type Role = word | prefix | infix | bare_join | unlisted_suffix
type Suffix = ed | ing | ence | ened | ic | ment

fn doubles_by_itself(word: Str, suffix: Str) -> Bool {
  heard("{word} \{^{suffix}\}").lower_ascii() == word + word.last_bytes(1) + suffix
}

test "however a word is joined together, it doubles just if it or a word that ends it would" (
  parts: List<(Role, Letters)>,
  last: Letters,
  suffix: Suffix,
) {
  // `words` has all the letters since the last space, and those since each join.
  var hearing = Hearing.new(), words: List<Text> = [""], is_joined = false
  for (role, part) in parts + [(Role.word, last)] {
    letters = if role == :bare_join { "" } else { part.name }
    _ = hearing.press_for(match role {
      :word => letters
      :prefix => "\{{letters}^\}"
      :infix => "\{^{letters}^\}"
      :bare_join => `{^}`
      :unlisted_suffix => "\{^{letters}\}"
    })

    if role is :word | :prefix {
      if not is_joined { words.clear() }
      words.push("")
    }

    for edit word in words { word.add(letters) }
    is_joined = role is :prefix | :infix | :bare_join
  }

  doubles = words.any(word => doubles_by_itself(word, suffix.name))
  link = if doubles { last.name.last_bytes(1) } else { "" }
  expect hearing.press_for("\{^{suffix.name}\}") == Edit { erase: 0, insert: link + suffix.name }
}
