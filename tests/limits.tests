// The known limits that NOTES.md gives. Each can put odd text in the record.

import steno { Edit }
import ./hearing { Hearing, heard }

test "a combining accent isn't part of its letter for a silent e, or for a fold" {
  expect heard("cr\u{e8}me \{^ing\}") == "Cr\u{e8}ming"
  expect heard("cre\u{300}me \{^ing\}") == "Cre\u{300}meing"

  entries = `"-S": "{^s}", "KA": "cafe\u0301"`
  expect heard("KAS", entries) == "KAS"
  expect heard("KA -S", entries) == "Cafe\u{301}s"
}

test "a word that begins with a ligature gets no capital" {
  expect heard("\u{fb01}le lot") == "\u{fb01}le lot"
}

test "a space stays before a raw stroke from a long run, and sooner after a wide character" {
  (word, count, text) = each(
    ("café", 30, "CaféKAT"),
    ("café", 31, "Café KAT"),
    ("a😀", 28, "A😀KAT"),
    ("a😀", 29, "A😀 KAT"),
  )

  expect heard(word + ` {^_^}`.repeat(count) + " KAT" + ` {*!}`.repeat(count)) == text
}

test "a raw stroke that's closed up can pass for text" { expect heard(`12 {.} 2K {*!}`) == "12.2K" }

test "a command that begins with = and ends in a caret is a prefix, and ~| is ignored" {
  expect heard(`{=[bmp]/im^/in^} proper`) == "=[Bmp]/im^/inproper"
  expect heard(`{~|the} lot`) == "The lot"
}

test "an empty translation leaves no trace, but its stroke counts for undo" {
  empty = `"TPHUL": ""`
  var hearing = Hearing.new(empty)
  expect hearing.hear(`the {re^}`) == "The re"
  expect hearing.press("TPHUL") == Edit { erase: 0, insert: "" }
  expect hearing.hear("zone") == "The rezone"
  expect heard("the zone TPHUL *", empty) == "The zone"
}

test "where a lossy load leaves an entry out, an earlier one stays" {
  var hearing = Hearing.new(`"HROT": "lot"`)
  refused = hearing.dictionary.load_lossy(`{"HROT": "{#Return}", "SOEPB": "zone"}`)
  expect refused.map(entry => entry.outline) == ["HROT"]
  expect hearing.hear("HROT SOEPB") == "Lot zone"
}
