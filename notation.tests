test "a translation is split at its braces" {
  expect parse_translation(`{^ing} on {re^}`) == [
    :words(Words { text: "ing", before: :attach }),
    :words(Words { text: "on" }),
    :words(Words { text: "re", after: :attach }),
  ]
}

test "bare digits stick to others just when they're the whole translation" {
  others = ["", "lot ", `{^}`, `{}`, `{,}`, `{.}`, `{-|}`, `{^th}`, `{$^}`, `{&B}`, `{:speaker:Q}`]
  translation = "{each(others)}20{each(others)}"
  sticks = parse_translation(translation).any(piece => {
    piece is :words(words) and words.text.contains("20") and [words.before, words.after].has(:glue)
  })

  expect sticks == (translation == "20")
}

test "a backslash makes a brace ordinary, and is otherwise ordinary itself" {
  expect parse_translation(`\{a\b\}`) == [:words(Words { text: `{a\b}` })]
}

test "braces have to match" {
  expect parse_translation(each(`{.`, `.}`, `{{.}}`, `{.\}`)) fails :unmatched_brace
}

test "commands that aren't supported are refused" {
  translation = each(`{#Return}`, `{PLOVER:TOGGLE}`, `{MODE:CAPS}`, `{*-|}`, `=undo`)
  expect parse_translation(translation) fails :unknown_command
}

test "of the commands that look back, only the one that closes up is supported" {
  expect parse_translation(`way{*!}`) == [:words(Words { text: "way" }), :close_up]
  other = each(`{*?}`, `{*}`, `{*+}`, `{*>}`, `{*<}`, `{*!!}`, `{*! }`, `{:retro_delete_space}`)
  expect parse_translation(other) fails :unknown_command
}

test "a command whose argument ends in a caret isn't taken for a prefix" {
  expect parse_translation(each(`{:attach:re^}`, `{:carry_capitalize:"^}`)) fails :unknown_command
}

test "a command that isn't supported is refused, whatever its argument is" (argument: Text) {
  name = each(":attach:", ":retro_currency:", "#Shift_L", "PLOVER:", "plover:", "MODE:", "Mode:")
  escaped = argument.replace(`{`, `\{`).replace(`}`, `\}`) + each("x", "^", "~|^", "&")
  expect parse_translation("\{{name}{escaped}\}") fails :unknown_command
}

test "a prefix may begin as a command does" {
  text = each("#", "#1", ":", "mode", "Plover-", "re:")
  expect parse_translation("\{{text}^\}") == [:words(Words { text, after: :attach })]
}

test "an equals sign is ordinary text" {
  text = each("=", "=5")
  expect parse_translation(text) == [:words(Words { text })]
}

test "a speaker label needs a name" {
  expect parse_translation(`{:speaker: THE CHAIR }`) == [:speaker("THE CHAIR")]
  expect parse_translation(`{:speaker: }`) fails :no_speaker_name
}

test "of all the suffixes, those with text may fold, and those in lowercase may respell" {
  (translation, folds, respells) = each(
    (`{^ing}`, true, true),
    (`{^Ing}`, true, false),
    (`{^'s}`, true, false),
    (`{}`, false, false),
  )

  piece = parse_translation(translation)[0]
  expect piece is :words(words) and words.is_suffix()
  expect piece.may_fold() == folds and piece.may_respell() == respells
}
