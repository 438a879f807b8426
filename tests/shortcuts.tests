// Numbers and folded suffixes, which need no entry of their own, as a reporter meets them.

import steno { Dictionary, Edit, Translator }

const usual_entries = `
  -G={^ing}, -D={^ed}, -S={^s}, -Z={^'s}, HROT=lot, SOEPB=zone, PHRAT=plat, PHREU=apply, TP-PL={.},
  SET=set, PWABG=back, SET/PWABG=setback, SPERB=special, AOUS=use, PERPLT=permit,
  SPERB/AOUS/PERPLT=Special Use Permit, UPB={un^}, PW*P={&B}
  `

type Hearing { dictionary: Dictionary, translator: Translator }

// Begins with the usual entries and then these, which are written in the same way.
fn Hearing.new(entries: Str = "") -> Hearing {
  var dictionary = Dictionary.new()
  for entry in "{usual_entries},{entries}".split(',') {
    (outline, translation) = entry.trim().cut('=')
    dictionary.add(outline, translation else continue)
  }

  Hearing { dictionary, translator: Translator.new(100) }
}

fn Hearing.press(edit self, raw: Str) -> Edit {
  @translator.push(@dictionary, steno.parse_stroke(raw) else panic("{raw} isn't a stroke"))
}

// Presses the strokes, and returns the transcript. The word "final" declares all of it final.
fn Hearing.write(edit self, strokes: Str) -> Text {
  for raw in strokes.words() {
    if raw == "final" {
      @translator.declare_final(@translator.text().size)
    } else {
      _ = @press(raw)
    }
  }

  @translator.text()
}

fn heard(strokes: Str, entries: Str = "") -> Text {
  var hearing = Hearing.new(entries)
  hearing.write(strokes)
}

test "a number is its digits, which stick to other digits and spelled letters" {
  expect heard("HROT 12 50 PW*P") == "Lot 1250B"
  expect heard("PW*P 1-9 1234506789 HROT") == "B191234506789 lot"
  expect heard("1 O", `O={^0}`) == "10"
  expect heard("12 final 50 1 *") == "1250"
}

test "the number bar by itself, or with a key that has no digit, is raw" {
  expect heard("12 12K # 50") == "12 12K # 50"
}

test "a real entry beats a number, and so does a longer one" {
  expect heard("12 50", "12=twelve") == "Twelve 50"
  expect heard("12 50", "12/50=half past twelve") == "Half past twelve"
  expect heard("12 final 50", "12/50=half past twelve") == "1250"
}

test "a fold writes an entry and a suffix, spelled as they would be as two strokes" {
  expect heard("HROTS SOEPBG PHREUD HROTZ") == "Lots zoning applied lot's"
  expect heard("UPB PHRATD") == "Unplatted"
  expect heard("SOEPBG -S") == "Zonings"
  expect heard("SOEPB -GS TP-PL HROT -SZ") == "Zonings. Lots's"
  expect heard("1-9 50S") == "1950s"
}

test "a fold writes an irregular form that has an entry" {
  expect heard("PAEUD PAEUG", "PAEU=pay, PAEU/-D=paid") == "Paid paying"
  expect heard("SET PWABGD", "SET/PWABG/-D=stepped back") == "Stepped back"
}

test "a fold is one stroke, with one edit and one undo" {
  var hearing = Hearing.new()
  expect hearing.write("SET") == "Set"
  expect hearing.press("PWABGS") == Edit { erase: 0, insert: "backs" }
  expect hearing.translator.text() == "Setbacks"
  expect hearing.write("*") == "Set"
  expect hearing.write("PWABG") == "Setback"
}

test "even a one-stroke entry beats a longer fold" {
  expect heard("SET PWABGS", "PWABGS=backs") == "Set backs"
}

test "the fold that takes in the most strokes wins, and then -Z, -D, -S and -G in that order" {
  expect heard("PWAGS", "PWAG=bag, PWAS=base") == "Bags"
  expect heard("SET PWAGS", "PWAG=bag, PWAS=base, SET/PWAS=set-base") == "Set-basing"
  expect heard("AGSDZ", "AGSD=z, AGSZ=d, AGDZ=s, ASDZ=g") == "Z's"
  expect heard("AGSDZ", "AGSZ=d, AGDZ=s, ASDZ=g") == "Ded"
  expect heard("AGSDZ", "AGDZ=s, ASDZ=g") == "Ss"
  expect heard("AGSDZ", "ASDZ=g") == "Ging"
}

test "a fold can't begin inside an entry, and a shorter one stands in for one that's no fold" {
  expect heard("SET PWABG HROTS", "PWABG/HROT=backlot") == "Setback lots"
  expect heard("SET HROTS", `SET/HROT=set lot{.}`) == "Set lots"
}

test "a stroke that was more likely a slip stays raw" {
  expect heard("HROT TP-PLS UPBS SOEPBGS *S") == "Lot TP-PLS UPBS SOEPBGS *S"
  expect heard("SOEPBD", "-D=had") == "SOEPBD"
}

const office = "PERPLTS/OFS=Permits Office, OFS=office"

test "a fold gives way to a later entry or fold" {
  var hearing = Hearing.new(office)
  expect hearing.write("SPERB AOUS PERPLTS") == "Special Use Permits"
  expect hearing.write("OFS") == "Special use Permits Office"
  expect hearing.write("*") == "Special Use Permits"
  expect hearing.write("OFSZ") == "Special use Permits Office's"
}

test "a later entry can begin at a stroke that the fold took in, and a raw one comes back" {
  expect heard("SPERB AOUS PERPLTS OFS", "AOUS/PERPLTS/OFS=desk") == "Special desk"
  expect heard("KA TPAEUS", "KA/TPAEU=café") == "Cafés"
  expect heard("KA TPAEUS HROT", `KA/TPAEU=café, TPAEUS/HROT={^}Face`) == "KA Face"
}

test "a fold that gave way to another comes back when that one gives way" {
  expect heard("SPERB AOUS PERPLTS OFSZ HROT", "{office}, OFSZ/HROT=annex")
    == "Special Use Permits annex"
}

test "the text goes back to what it was, however far back the fold changed it" {
  words = "café ".repeat(each(0, 5, 6, 7, 100)) + "use"
  var hearing = Hearing.new("{office}, AOUS={words}")
  expect hearing.write("HROT SPERB AOUS PERPLTS") == "Lot Special Use Permits"
  expect hearing.write("OFS") == "Lot special {words} Permits Office"
  expect hearing.write("*") == "Lot Special Use Permits"
  expect hearing.write("OFSZ") == "Lot special {words} Permits Office's"
  expect hearing.write("* *") == "Lot special {words}"
}

test "folds that each begin at the last one's stroke go back past the strokes in reach" {
  count = each(1..=40)
  pairs = List.filled(count / 2, "twins").join(" ")
  wanted = if count % 2 == 0 { "Lot {pairs}" } else { "Lot KATS {pairs}" }
  expect heard("HROT " + "KATS ".repeat(count), "KATS/KAT=twin") == wanted.trim()
}

test "final text limits a fold as it does an entry" {
  expect heard("SPERB AOUS final PERPLTS", office) == "Special use permits"
  expect heard("SPERB AOUS PERPLTS final OFS", office) == "Special Use Permits office"
  expect heard("SPERB AOUS PERPLTS final OFSZ", office) == "Special Use Permits office's"
  expect heard("SET final PWABGS", office) == "Setbacks"
  expect heard("PHREU final -DZ") == "Applyed's"
  expect heard("PHREU final AD", "PHREU/A=apply") == "Applyed"

  var hearing = Hearing.new(office)
  expect hearing.write("HROTS final") == "Lots"
  expect hearing.press("*") fails :text_is_final
  expect hearing.translator.text() == "Lots"
}

test "when final text rules out a fold, the next is tried, and then the stroke is raw" {
  expect heard("SET final PWAGS", "SET/PWAG=kit, SET/PWAS=set-base") == "Set-basing"
  expect heard("KA final TPAEUS", "KA/TPAEU=café") == "KA TPAEUS"
  expect heard("SET final PWABGD", "SET/PWABG/-D=stepped back") == "Set backed"
}

test "an entry that final text rules out leaves its stroke to fold" {
  expect heard("SET final HROTS", "SET/HROTS=parcels") == "Set lots"
}
