test "an entry is found by its keys, however they were spelled, and the last one wins" {
  var dictionary = Dictionary.new()
  dictionary.add("#S/KAT", "one cat")
  dictionary.add("1/KA-T", "a cat")
  expect dictionary.entry_count() == 1 and dictionary.longest == 2
  expect dictionary.get(parse_outline("1/KAT")) == parse_translation("a cat")
  expect dictionary.get(parse_outline("KAT")) is none
}

test "a refused entry changes nothing" {
  var dictionary = Dictionary.new()
  expect dictionary.add(each("", "KAT/", "/KAT", "KAT/cat"), "cat") fails :bad_stroke
  expect dictionary.add(each("*", "KAT/*"), "cat") fails :has_undo_stroke
  expect dictionary.add("KAT", [0xff]) fails :not_utf8
  expect dictionary.entry_count() == 0 and dictionary.longest == 0
}
