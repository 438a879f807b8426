fn chord(keys: [Key]) -> u32 { u32(keys.sum(key => key.bit())) }

test "a letter is on the left until a vowel, the star or a hyphen" {
  expect parse("S") == chord([:left_s])
  expect parse("-S") == chord([:right_s])
  expect parse("KAT") == chord([:left_k, :a, :right_t])
  expect parse("R*R") == chord([:left_r, :star, :right_r])
  expect parse("P-P") == chord([:left_p, :right_p])
}

test "a digit stands for its key and the number bar" {
  expect parse("1-9") == chord([:number_bar, :left_s, :right_t])
}

test "each stroke has one raw form" {
  (written, raw) = each(
    ("#STKPWHRAO*EUFRPBLGTSDZ", "12K3W4R50*EU6R7B8G9SDZ"),
    ("STKPWHRAO*EUFRPBLGTSDZ", "STKPWHRAO*EUFRPBLGTSDZ"),
    ("#S-T", "1-9"),
    ("#-Z", "#-Z"),
    ("TS", "T-S"),
    ("A-E", "AE"),
    ("S-", "S"),
  )
  expect parse(written).map(stroke => raw_form(stroke)) == raw
}

test "what isn't a stroke is refused" {
  expect parse(each("", "-", "kat", "TAK", "SSS", "AA", "E-T", "KAT ", "KAT/S", "É")) is none
}

test "the keys can be read back from the raw form" (stroke: Stroke) {
  expect parse(raw_form(stroke)) == stroke
}

test "each key is written with its own letter, or its digit while the number bar is down" {
  expect Key.all.map(key => raw_form(key.bit())).join(" ")
    == "# S T K P W H R A O * E U -F -R -P -B -L -G -T -S -D -Z"
  expect Key.all.map(key => raw_form(key.bit() | Key.number_bar.bit())).join(" ")
    == "# 1 2 #K 3 #W 4 #R 5 0 #* #E #U -6 #-R -7 #-B -8 #-G -9 #-S #-D #-Z"
}

test "a number is the number bar and any digit keys, and no other key" {
  chosen = each(1..1024)
  numerals = "1234506789"
  keys = ["S", "T", "P", "H", "A", "O", "-F", "-P", "-L", "-T"].map(raw => parse(raw) else never)
  var stroke = Key.number_bar.bit(), wanted = ""
  for at, key in keys {
    if ((chosen >> at) & 1) == 0 { continue }
    stroke |= key
    wanted.add(numerals[at..at + 1])
  }

  expect is_number(stroke) and digits(stroke) == wanted
  expect not is_number(stroke & ~Key.number_bar.bit())
  for other in "K W R * E U -R -B -G -S -D -Z".words() {
    expect not is_number(stroke | (parse(other) else never))
  }
}

expect not is_number(Key.number_bar.bit())
