// Runs hearings that can be undone to their start, with a limit on the memory that they may use.

import steno { Dictionary, Translator }
import tasks
import ./hearing { keys }

const stroke_count = 4_000

// Fails if the translator needs more than README.md's 1 KB for each stroke.
fn press_often(dictionary: Dictionary, raw: Str) {
  stroke = keys(raw)
  tasks.isolated(limits: tasks.Limits { memory: stroke_count * 1024 }, () => {
    var translator = Translator.new(stroke_count)
    for _ in 0..stroke_count { _ = translator.push(dictionary, stroke) }
  })
}

fn outline(raw: Str, size: Size) -> Text { List.filled(size, raw).join("/") }

test "a long entry that's never used doesn't fill the memory" {
  var dictionary = Dictionary.new()
  dictionary.add(outline("HROT", 200), "lots")
  expect press_often(dictionary, "KAT") succeeds
}

test "a stroke costs little, however long the outlines are and whether or not they're used" {
  var dictionary = Dictionary.new()
  dictionary.add("HROT", "lot")
  dictionary.add("SOEPB", "zone")
  dictionary.add(outline("HROT", each(1, 2, 12, 30, 60)), "lots")
  expect press_often(dictionary, each("HROT", "SOEPB", "KAT")) succeeds
}

test "a fold costs little too, even one that takes in many strokes or gives way to another" {
  // Each stroke folds by itself, or takes in the strokes before it from where the last fold gave
  // way.
  var dictionary = Dictionary.new()
  dictionary.add("-S", `{^s}`)
  dictionary.add("HROT", "lot")
  size = each(1, 2, 12, 60)
  dictionary.add("HROTS/".repeat(size - 1) + "HROT", "lots ".repeat(size - 1) + "lot")
  expect press_often(dictionary, "HROTS") succeeds
}
