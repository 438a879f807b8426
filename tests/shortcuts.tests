// Numbers and folded suffixes, which need no entry of their own, as a reporter meets them.

import steno { Dictionary, Edit, Translator }

const usual_entries = `
  -G={^ing}, -D={^ed}, -S={^s}, -Z={^'s}, HROT=lot, SOEPB=zone, PHRAT=plat, PHREU=apply, TP-PL={.},
  SET=set, PWABG=back, SET/PWABG=setback, SPERB=special, AOUS=use, PERPLT=permit,
  SPERB/AOUS/PERPLT=Special Use Permit, UPB={un^}, PW*P={&B}
  `

type Hearing { dictionary: Dictionary, translator: Translator }

// Begins with the usual entries and then these, which are written in the same way.
fn Hearing.new(entries: Str = "") -> Hearing {
  var dictionary = Dictionary.new()
  for entry in "{usual_entries},{entries}".split(',') {
    (outline, translation) = entry.trim().cut('=')
    dictionary.add(outline, translation else continue)
  }

  Hearing { dictionary, translator: Translator.new(100) }
}

fn Hearing.press(edit self, raw: Str) -> Edit {
  @translator.push(@dictionary, steno.parse_stroke(raw) else panic("{raw} isn't a stroke"))
}

// Presses the strokes, and returns the transcript. The word "final" declares all of it final.
fn Hearing.write(edit self, strokes: Str) -> Text {
  for raw in strokes.words() {
    if raw == "final" {
      @translator.declare_final(@translator.text().size)
    } else {
      _ = @press(raw)
    }
  }

  @translator.text()
}

fn heard(strokes: Str, entries: Str = "") -> Text {
  var hearing = Hearing.new(entries)
  hearing.write(strokes)
}

test "a number is its digits, which stick to other digits and spelled letters" {
  expect heard("HROT 12 50 PW*P") == "Lot 1250B"
  expect heard("PW*P 1-9 1234506789 HROT") == "B191234506789 lot"
  expect heard("1 O", `O={^0}`) == "10"
  expect heard("12 final 50 1 *") == "1250"
}

test "the number bar by itself, or with a key that has no digit, is raw" {
  expect heard("12 12K # 50") == "12 12K # 50"
}

test "a real entry beats a number, and so does a longer one" {
  expect heard("12 50", "12=twelve") == "Twelve 50"
  expect heard("12 50", "12/50=half past twelve") == "Half past twelve"
  expect heard("12 final 50", "12/50=half past twelve") == "1250"
}
