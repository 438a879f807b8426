import ./notation { parse_outline, parse_translation }

// Returns what the outline writes with -S folded into it, given the entries of a file.
fn with_s(outline: Str, file: Str) -> List<Piece>? {
  var dictionary = Dictionary.new()
  dictionary.load(file)
  Fold.s.translation(parse_outline(outline), dictionary)
}

// Does the same for KATS, given just the translations of KAT and -S.
fn kats(entry: Str, suffix: Str) -> List<Piece>? {
  with_s("KATS", "\{\"KAT\": \"{entry}\", \"-S\": \"{suffix}\"\}")
}

expect Fold.all.map(fold => stroke.raw_form(fold.alone)) == ["-Z", "-D", "-S", "-G"]

test "a key folds only if its own entry is a single suffix" {
  suffix = each(`{^s}`, `{^'s}`, `{^-foot}`, ` {^ing} `)
  expect kats("cat", suffix) == parse_translation("cat{suffix}")

  other = each("is", "", "5", `{^}`, `{^~|}`, `{^s^}`, `{s^}`, `{&s}`, `{.}`, `{,}`, `{^}s`)
  expect kats("cat", other) is none
}

test "a suffix with anything beside it doesn't fold, and nor does a key with no entry" {
  expect kats("cat", each(`{^ate}{^s}`, `{^s}{-|}`, `{-|}{^s}`, `{^s} of`)) is none
  expect with_s("KATS", `{"KAT": "cat", "KAT/-S": "cats"}`) is none
}

test "a fold follows a word, a suffix or a spelled letter that ends in a letter or a digit" {
  entry = each("cat", "lot 9", "café", "HUD", "٣", `{^er}`, `{&B}`, `{.}so`, `{:speaker:Q}yes`)
  expect kats(entry, `{^s}`) == parse_translation(entry + `{^s}`)
}

test "a fold follows nothing else" {
  unfinished = each("", `{un^}`, `{^o^}`, `cat{^}`, `cat{}`, `cat{-|}`, `{&}`, `{:speaker:Q}`)
  expect kats(unfinished, `{^s}`) is none
  expect kats(each("Mr.", "lots'", "½", `{.}`, `cat{,}`, `{^-}`, `{&B.}`), `{^s}`) is none
}

test "only the last stroke has the key left out, and it has to have the key" {
  file = `{"-S": "{^s}", "KAT": "cat", "KAT/HROG": "catalog"}`
  expect with_s("KAT/HROGS", file) == parse_translation(`catalog{^s}`)
  expect with_s(each("KATS/HROGS", "KATS/HROG", "KAT/HROG", "HROGS", "-S", "*S"), file) is none
}

test "the outline and then the key's own stroke is written in place of both, if it has an entry" {
  expect with_s("TKPWOS", `{"-S": "{^s}", "TKPWO": "go", "TKPWO/-S": "goes{.}"}`)
    == parse_translation(`goes{.}`)

  // It still has to be a fold.
  expect with_s("TKPWOS", `{"-S": "{^s}", "TKPWO/-S": "goes"}`) is none
  expect with_s("TKPWOS", `{"-S": "{^s}", "TKPWO": "{go^}", "TKPWO/-S": "goes"}`) is none
}

test "a number takes a fold as an entry does" {
  expect with_s("50S", `{"-S": "{^s}"}`) == parse_translation(`{&50}{^s}`)
  expect with_s("50S", `{"-S": "{^s}", "50/-S": "fifties"}`) == parse_translation("fifties")
  expect with_s("50S", `{"-S": "{^s}", "50": "{.}"}`) is none
  expect with_s(each("#-S", "12/50S"), `{"-S": "{^s}"}`) is none
}
