test "an entry is found by its keys, however they were spelled, and the last one wins" {
  var dictionary = Dictionary.new()
  dictionary.add("#S/KAT", "one cat")
  dictionary.add("1/KA-T", "a cat")
  expect dictionary.entry_count() == 1 and dictionary.longest == 2
  expect dictionary.get(parse_outline("1/KAT")) == parse_translation("a cat")
  expect dictionary.get(parse_outline("KAT")) is none
}

test "a refused entry changes nothing" {
  var dictionary = Dictionary.new()
  expect dictionary.add(each("", "KAT/", "/KAT", "KAT/cat"), "cat") fails :bad_stroke
  expect dictionary.add(each("*", "KAT/*", "*/KAT"), "cat") fails :has_undo_stroke
  expect dictionary.add("KAT", [0xff]) fails :not_utf8
  expect dictionary.entry_count() == 0 and dictionary.longest == 0
}

test "a later entry replaces an earlier one, in the same file or another" {
  var dictionary = Dictionary.new()
  dictionary.load(`{"KAT": "cat", "HROT": "lot", "KAT": "kat"}`)
  dictionary.load(`{"HROT": "parcel", "KA/TPAEU": "caf\u00e9"}`)
  expect dictionary.entry_count() == 3 and dictionary.longest == 2
  for (outline, translation) in [("KAT", "kat"), ("HROT", "parcel"), ("KA/TPAEU", "café")] {
    expect dictionary.get(parse_outline(outline)) == parse_translation(translation)
  }
}

test "a file with a refused entry adds nothing, unless a lossy load was asked for" {
  file = `{"KAT": "cat", "R-R": "{#Return}", "cat": "cat"}`
  command = RefusedEntry { outline: "R-R", problem: :unknown_command }
  var dictionary = Dictionary.new()
  expect dictionary.load(file) fails :refused(entry) and entry == command
  expect dictionary.entry_count() == 0

  expect dictionary.load_lossy(file)
    == [command, RefusedEntry { outline: "cat", problem: :bad_stroke }]
  expect dictionary.entry_count() == 1
}

test "a malformed file adds nothing" {
  file = each("", "[]", `{"KAT": "cat"`, `{"KAT": "cat", "HROT": 7}`, "[".repeat(100_000))
  var dictionary = Dictionary.new()
  expect dictionary.load(file) fails :malformed(_)
  expect dictionary.load_lossy(file) fails :malformed(_)
  expect dictionary.entry_count() == 0
}

test "a file may begin with a byte-order mark" {
  var dictionary = Dictionary.new()
  dictionary.load("\u{feff}" + `{"KAT": "cat"}`)
  expect dictionary.entry_count() == 1
}
