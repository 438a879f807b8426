// Periods and capitals, as a reporter meets them. pen.tests has the rules by themselves.

import steno { Edit }
import ./hearing { Hearing, heard }

test "a sentence that ends in an abbreviation has one period" {
  var hearing = Hearing.new()
  expect hearing.hear("at [7] p.m.") == "At 7 p.m."
  expect hearing.press_for(`{.}`) == Edit { erase: 0, insert: "" }
  expect hearing.hear("the") == "At 7 p.m. The"
  expect heard(`at [7] p.m. {.} * the`) == "At 7 p.m. the"
  expect heard(each(`etc.{.} the`, `etc. final {.} the`)) == "Etc. The"
  expect heard(`lot {^...} {.} the`) == "Lot... The"
}

test "a further period is written, and so is other punctuation" {
  expect heard(`lot {.} {.} {.} the`) == "Lot... The"
  expect heard(`etc. {.} {.} the`) == "Etc.. The"
  expect heard(`lot {.}` + each(`{}`, `{^}`, `{-|}`, `{*!}`) + `{.}`) == "Lot.."
  mark = each("?", "!", ",", ":", ";")
  expect heard("etc. \{{mark}\}") == "Etc.{mark}"
}

test "a period is shared in the same way in a longer entry, and after an undo" {
  entries = `"ETS": "etc.", "PHRAT": "plat", "TP-PL": "{.}", "TP-PL/KW-GS": "{.}{^\"}", "-T": "the"`
  expect heard("ETS TP-PL KW-GS -T", entries) == `Etc." The`
  expect heard("PHRAT TP-PL KW-GS -T", entries) == `Plat." The`
  expect heard("ETS TP-PL * TP-PL -T", entries) == "Etc. The"
  expect heard("ETS TP-PL KW-GS * TP-PL", entries) == "Etc.."
}

test "a suffix doesn't get the capital that was meant for a word" {
  expect heard(`No.{-|} {^s} [12]`) == "No.s 12"
  expect heard(`O.K{.} {^ed} it`) == "O.K.ed it"
  expect heard(`Dr.{-|} {^'} {^s} lot`) == "Dr.'s lot"
  expect heard(`zone {-|} {^ing} board`) == "Zoning board"
  expect heard(`KAT {-|} {^s}`) == "KATs"
}

test "a word still gets its capital, and so does a suffix that continues nothing" {
  expect heard(`Dr.{-|} smith`) == "Dr. Smith"
  expect heard(`Mc{^}{-|} donald`) == "McDonald"
  expect heard(`{^ing}`) == "Ing"
  expect heard(`lot {.} {"^} {^able}`) == `Lot. "Able`
}

test "the rules for periods and for a suffix's case have the limits that README.md gives" {
  expect heard(`etc. {^"} {.}`) == `Etc.".`
  expect heard(`lot {.} {^s} the`) == "Lot.s the"
  expect heard(`Mc{^}{-|} {^donald}`) == "Mcdonald"
}
