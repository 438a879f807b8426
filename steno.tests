// Matching entries, and undoing strokes. The files in tests/ each have another topic.

import ./tests/hearing { Hearing, everyday, heard }

// Matching

test "a later stroke revises the words that it makes into a longer entry" {
  var hearing = Hearing.new(everyday)
  expect hearing.hear("-T KAT") == "The cat"
  expect hearing.press("HROG") == Edit { erase: 0, insert: "alog" }
  expect hearing.hear("SPERB AOUS") == "The catalog special use"
  expect hearing.press("PERPLT") == Edit { erase: 11, insert: "Special Use Permit" }
}

test "an entry replaces whole translations, and never splits one" {
  expect heard("-T PWABG KWRARD TPEPBS", everyday) == "The backyard fence"
  expect heard("-T SET PWABG KWRARD TPEPBS", everyday) == "The setback yard fence"
}

test "an unknown stroke appears in raw form, until it turns out to begin an entry" {
  expect heard("-T STKPW 1K-9 KAT", everyday) == "The STKPW 1K-9 cat"
  expect heard("-T KA", everyday) == "The KA"
  expect heard("-T KA TPAEU", everyday) == "The café"
}

test "a stroke that ends an entry is raw unless the rest of the entry comes just before it" {
  expect heard("TPAEU", everyday) == "TPAEU"
  expect heard("-T KA SET TPAEU", everyday) == "The KA set TPAEU"
  expect heard("-T AOUS PERPLT", everyday) == "The use PERPLT"
}

test "an entry that's added during the hearing applies from the next stroke" {
  var hearing = Hearing.new(everyday)
  expect hearing.hear("-T HROT HROT") == "The HROT HROT"
  hearing.dictionary.add("HROT/HRAOEUPB", "lot line")
  expect hearing.hear("HRAOEUPB") == "The HROT lot line"
}

test "a longer entry that's added can't take in a stroke that was already out of reach" {
  var hearing = Hearing.new(everyday)
  expect hearing.hear("-T KAT SET AOUS") == "The cat set use"
  hearing.dictionary.add("KAT/SET/AOUS/TPEPBS", "four strokes")
  hearing.dictionary.add("SET/AOUS/TPEPBS", "three strokes")
  expect hearing.hear("TPEPBS") == "The cat three strokes"
  expect hearing.hear("KAT SET AOUS TPEPBS") == "The cat three strokes four strokes"
}

test "with no entries, every stroke but a number is raw" {
  var hearing = Hearing.new()
  expect hearing.hear("KAT HROG") == "KAT HROG"
  expect hearing.hear("1-9 50") == "KAT HROG 1950"
}

test "keys that aren't a stroke are refused" {
  var hearing = Hearing.new(everyday)
  expect hearing.translator.push(
    hearing.dictionary,
    each(0, 1 << 23, 0xffff_ffff),
  ) fails :not_a_stroke
}

test "the star with other keys is an ordinary stroke" {
  expect heard("KAT KA*T", everyday) == "Cat KA*T"
}

// Undoing

test "undoing a stroke brings back the words that it revised" {
  var hearing = Hearing.new(everyday)
  expect hearing.hear("-T SPERB AOUS PERPLT") == "The Special Use Permit"
  expect hearing.press("*") == Edit { erase: 18, insert: "special use" }
  expect hearing.hear("* *") == "The"
}

test "after an undo, the earlier strokes can still begin an entry" {
  expect heard("KAT SET PWABG KWRARD TPEPBS -T * * * * * HROG", everyday) == "Catalog"
}

test "the history holds as many strokes as were asked for" {
  var hearing = Hearing.new(everyday, undo_depth: 2)
  expect hearing.hear("-T KAT HROG SET * *") == "The cat"
  expect hearing.press("*") fails :nothing_to_undo
  expect hearing.hear("HROG") == "The catalog"
}

test "with no history, entries still match and nothing is undone" {
  var hearing = Hearing.new(everyday, undo_depth: 0)
  expect hearing.hear("KAT HROG") == "Catalog"
  expect hearing.press("*") fails :nothing_to_undo
}

test "a revision and an undo both go back to the capital that was due" {
  expect heard("KAT TP-PL SET PWABG", everyday) == "Cat. Setback"
  expect heard("KAT TP-PL TP-PL SET", everyday) == "Cat... set"
  expect heard("KAT TP-PL SET * KAT * * SET", everyday) == "Cat set"
}

test "a speaker label is revised and undone like any other entry" {
  expect heard("KAT STPHAO SR-S SET", everyday) == "Cat\nTHE VICE CHAIR: Set"
  expect heard("KAT STPHAO SR-S * * SET", everyday) == "Cat set"
}
