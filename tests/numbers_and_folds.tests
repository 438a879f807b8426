// Numbers and folded suffixes, which need no entry of their own, as a reporter meets them.

import steno { Edit }
import ./hearing { Hearing, heard }

const usual = `
  "-G": "{^ing}", "-D": "{^ed}", "-S": "{^s}", "-Z": "{^'s}", "HROT": "lot", "SOEPB": "zone",
  "PHRAT": "plat", "PHREU": "apply", "TP-PL": "{.}", "SET": "set", "PWABG": "back",
  "SET/PWABG": "setback", "SPERB": "special", "AOUS": "use", "PERPLT": "permit",
  "SPERB/AOUS/PERPLT": "Special Use Permit", "UPB": "{un^}", "PW*P": "{&B}"
  `

test "a number is its digits, which stick to other digits and spelled letters" {
  expect heard("HROT 12 50 PW*P", usual) == "Lot 1250B"
  expect heard("PW*P 1-9 1234506789 HROT", usual) == "B191234506789 lot"
  expect heard("1 O", usual, `"O": "{^0}"`) == "10"
  expect heard("12 final 50 1 *", usual) == "1250"
}

test "the number bar by itself, or with a key that has no digit, is raw" {
  expect heard("12 12K # 50", usual) == "12 12K # 50"
}

test "a real entry beats a number, and so does a longer one" {
  expect heard("12 50", usual, `"12": "twelve"`) == "Twelve 50"
  expect heard("12 50", usual, `"12/50": "half past twelve"`) == "Half past twelve"
  expect heard("12 final 50", usual, `"12/50": "half past twelve"`) == "1250"
}

test "a fold writes an entry and a suffix, spelled as they would be as two strokes" {
  expect heard("HROTS SOEPBG PHREUD HROTZ", usual) == "Lots zoning applied lot's"
  expect heard("UPB PHRATD", usual) == "Unplatted"
  expect heard("SOEPBG -S", usual) == "Zonings"
  expect heard("SOEPB -GS TP-PL HROT -SZ", usual) == "Zonings. Lots's"
  expect heard("1-9 50S", usual) == "1950s"
}

test "a fold writes an irregular form that has an entry" {
  expect heard("PAEUD PAEUG", usual, `"PAEU": "pay", "PAEU/-D": "paid"`) == "Paid paying"
  expect heard("SET PWABGD", usual, `"SET/PWABG/-D": "stepped back"`) == "Stepped back"
}

test "a fold is one stroke, with one edit and one undo" {
  var hearing = Hearing.new(usual)
  expect hearing.hear("SET") == "Set"
  expect hearing.press("PWABGS") == Edit { erase: 0, insert: "backs" }
  expect hearing.text() == "Setbacks"
  expect hearing.hear("*") == "Set"
  expect hearing.hear("PWABG") == "Setback"
}

test "even a one-stroke entry beats a longer fold" {
  expect heard("SET PWABGS", usual, `"PWABGS": "backs"`) == "Set backs"
}

test "the fold that takes in the most strokes wins, and then -Z, -D, -S and -G in that order" {
  expect heard("PWAGS", usual, `"PWAG": "bag", "PWAS": "base"`) == "Bags"
  expect heard("SET PWAGS", usual, `"PWAG": "bag", "PWAS": "base", "SET/PWAS": "set-base"`)
    == "Set-basing"
  expect heard("AGSDZ", usual, `"AGSD": "z", "AGSZ": "d", "AGDZ": "s", "ASDZ": "g"`) == "Z's"
  expect heard("AGSDZ", usual, `"AGSZ": "d", "AGDZ": "s", "ASDZ": "g"`) == "Ded"
  expect heard("AGSDZ", usual, `"AGDZ": "s", "ASDZ": "g"`) == "Ss"
  expect heard("AGSDZ", usual, `"ASDZ": "g"`) == "Ging"
}

test "a fold can't begin inside an entry, and a shorter one stands in for one that's no fold" {
  expect heard("SET PWABG HROTS", usual, `"PWABG/HROT": "backlot"`) == "Setback lots"
  expect heard("SET HROTS", usual, `"SET/HROT": "set lot{.}"`) == "Set lots"
}

test "a stroke that was more likely a slip stays raw" {
  expect heard("HROT TP-PLS UPBS SOEPBGS *S", usual) == "Lot TP-PLS UPBS SOEPBGS *S"
  expect heard("SOEPBD", usual, `"-D": "had"`) == "SOEPBD"
}

const office = `"PERPLTS/OFS": "Permits Office", "OFS": "office"`

test "a fold gives way to a later entry or fold" {
  var hearing = Hearing.new(usual, office)
  expect hearing.hear("SPERB AOUS PERPLTS") == "Special Use Permits"
  expect hearing.hear("OFS") == "Special use Permits Office"
  expect hearing.hear("*") == "Special Use Permits"
  expect hearing.hear("OFSZ") == "Special use Permits Office's"
}

test "a later entry can begin at a stroke that the fold took in, and a raw one comes back" {
  expect heard("SPERB AOUS PERPLTS OFS", usual, `"AOUS/PERPLTS/OFS": "desk"`) == "Special desk"
  expect heard("KA TPAEUS", usual, `"KA/TPAEU": "café"`) == "Cafés"
  expect heard("KA TPAEUS HROT", usual, `"KA/TPAEU": "café", "TPAEUS/HROT": "{^}Face"`) == "KA Face"
}

test "a fold that gave way to another comes back when that one gives way" {
  expect heard("SPERB AOUS PERPLTS OFSZ HROT", usual, office + `, "OFSZ/HROT": "annex"`)
    == "Special Use Permits annex"
}

test "the text goes back to what it was, however far back the fold changed it" {
  words = "café ".repeat(each(0, 5, 6, 7, 100)) + "use"
  var hearing = Hearing.new(usual, "{office}, \"AOUS\": \"{words}\"")
  expect hearing.hear("HROT SPERB AOUS PERPLTS") == "Lot Special Use Permits"
  expect hearing.hear("OFS") == "Lot special {words} Permits Office"
  expect hearing.hear("*") == "Lot Special Use Permits"
  expect hearing.hear("OFSZ") == "Lot special {words} Permits Office's"
  expect hearing.hear("* *") == "Lot special {words}"
}

test "folds that each begin at the last one's stroke go back past the strokes in reach" {
  count = each(1..=40)
  pairs = List.filled(count / 2, "twins").join(" ")
  wanted = if count % 2 == 0 { "Lot {pairs}" } else { "Lot KATS {pairs}" }
  expect heard("HROT " + "KATS ".repeat(count), usual, `"KATS/KAT": "twin"`) == wanted.trim()
}

test "final text limits a fold as it does an entry" {
  expect heard("SPERB AOUS final PERPLTS", usual, office) == "Special use permits"
  expect heard("SPERB AOUS PERPLTS final OFS", usual, office) == "Special Use Permits office"
  expect heard("SPERB AOUS PERPLTS final OFSZ", usual, office) == "Special Use Permits office's"
  expect heard("SET final PWABGS", usual, office) == "Setbacks"
  expect heard("PHREU final -DZ", usual) == "Applyed's"
  expect heard("PHREU final AD", usual, `"PHREU/A": "apply"`) == "Applyed"

  var hearing = Hearing.new(usual, office)
  expect hearing.hear("HROTS final") == "Lots"
  expect hearing.press("*") fails :text_is_final
  expect hearing.text() == "Lots"
}

test "when final text rules out a fold, the next is tried, and then the stroke is raw" {
  expect heard("SET final PWAGS", usual, `"SET/PWAG": "kit", "SET/PWAS": "set-base"`)
    == "Set-basing"
  expect heard("KA final TPAEUS", usual, `"KA/TPAEU": "café"`) == "KA TPAEUS"
  expect heard("SET final PWABGD", usual, `"SET/PWABG/-D": "stepped back"`) == "Set backed"
}

test "an entry that final text rules out leaves its stroke to fold" {
  expect heard("SET final HROTS", usual, `"SET/HROTS": "parcels"`) == "Set lots"
}
