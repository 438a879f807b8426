// Runs hearings that can be undone to their start, with a limit on the memory that they may use.

import steno { Dictionary, Translator }
import tasks

const stroke_count = 10_000

// Fails if the translator needs more than README.md's 1 KB for each stroke.
fn hear(dictionary: Dictionary, raw: Str) {
  keys = steno.parse_stroke(raw) else panic("{raw} isn't a stroke")
  tasks.isolated(limits: tasks.Limits { memory: stroke_count * 1024 }, () => {
    var translator = Translator.new(stroke_count)
    for _ in 0..stroke_count { _ = translator.push(dictionary, keys) }
  })
}

fn outline(raw: Str, size: Size) -> Text { List.filled(size, raw).join("/") }

test "a long entry that's never used doesn't fill the memory" {
  var dictionary = Dictionary.new()
  dictionary.add(outline("HROT", 200), "lots")
  expect hear(dictionary, "KAT") succeeds
}
