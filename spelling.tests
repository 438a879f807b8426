import unicode
import ./stroke { Stroke, raw_form }

// Checks examples such as "zone+ing=zoning".
fn expect_spellings(examples: Str) {
  for example in examples.words() {
    [word, suffix, expected] = example.split_in(ascii_set("+=")) else panic("bad example")
    change = change_before(word, suffix)
    expect "{word[..word.size - change.erase]}{change.link}{suffix}" == expected
  }
}

test "plurals" {
  expect_spellings("""
    lot+s=lots porch+s=porches business+s=businesses annex+s=annexes bush+s=bushes
    property+s=properties alley+s=alleys stomach+s=stomachs fence+s=fences city+es=cities
    waltz+s=waltzes
    """)
}

test "a silent e" {
  expect_spellings("""
    zone+ing=zoning approve+ed=approved approve+al=approval locate+ion=location use+able=usable
    agree+ed=agreed agree+ing=agreeing agree+able=agreeable be+ing=being dye+ing=dyeing
    lie+ing=lying lie+ed=lied argue+ing=arguing type+ing=typing noise+y=noisy ease+ment=easement
    notice+able=noticeable advantage+ous=advantageous notice+ing=noticing acre+age=acreage
    judge+ment=judgment argue+ment=argument drain+age=drainage store+age=storage
    """)
}

test "a last y" {
  expect_spellings("""
    deny+ed=denied deny+al=denial vary+ance=variance apply+ing=applying survey+or=surveyor
    easy+ly=easily busy+er=busier dry+ness=dryness summary+ize=summarize lobby+ist=lobbyist
    shy+ly=shyly
    """)
}

test "a doubled consonant" {
  expect_spellings("""
    plat+ed=platted plan+er=planner stop+ing=stopping big+est=biggest quit+ing=quitting
    yap+ing=yapping permit+ed=permitted resubmit+al=resubmittal abut+ers=abutters
    refer+al=referral refer+ence=reference occur+ence=occurrence limit+ed=limited open+ing=opening
    offer+ed=offered need+ed=needed park+ing=parking fix+ed=fixed show+ing=showing
    ship+ment=shipment travel+ed=traveled traffic+ed=trafficked traffic+er=trafficker
    picnic+ing=picnicking panic+y=panicky uncommit+ed=uncommitted ah+ed=ahed
    """)
}

test "adverbs" {
  expect_spellings("""
    reasonable+ly=reasonably full+ly=fully basic+ly=basically public+ly=publicly due+ly=duly
    whole+ly=wholly sole+ly=solely legal+ly=legally increase+ingly=increasingly
    """)
}

test "only a real suffix changes a word" {
  expect_spellings(
    "every+one=everyone city+wide=citywide city+'s=city's set+up=setup there+of=thereof"
  )
}

test "a capital begins a word, but abbreviations, raw strokes and numbers don't change" {
  expect_spellings("""
    City+s=Cities Up+ed=Upped PUD+s=PUDs ADU+s=ADUs KAT+ed=KATed TKPWE+ing=TKPWEing -S+s=-Ss
    PLe+ly=PLely 1990+s=1990s +ed=ed café+s=cafés décor+ed=décored
    """)
}

// Every suffix that changes a word, by what it makes of "zone", "deny", "plat" and "refer". It's
// kept apart from the code's lists, and README.md lists the same suffixes.
const suffixes_by_stems: List<(Text, Text)> = [
  ("zon deni platt referr", "age al ance ancy ant ed en ened ening er ery est or"),
  ("zon deni platt refer", "able ably ee ence ency ent"),
  ("zon deny platt referr", "ing ish ist y"),
  ("zon deni plat refer", "ability ary ate ation ational es eth ory ous ure"),
  ("zon deny plat refer", "ion ional ism ition ity ive"),
  ("zon den plat refer", "ial ic ical ify ious ization ize ized izing"),
  ("zone deni plat refer", "ful hood less ly ment ness"),
  ("zone denie plat refer", "s"),
]

// Returns the word as it's written before the suffix.
fn stem(word: Str, suffix: Str) -> Text {
  change = change_before(word, suffix)
  "{word[..word.size - change.erase]}{change.link}"
}

test "every listed suffix changes each kind of word, with or without -s, -ly or -ness" {
  (stems, suffixes) = each(suffixes_by_stems)
  suffix = each(suffixes.words().list()) + each("", "s", "ly", "ness")
  expect ["zone", "deny", "plat", "refer"].map(word => stem(word, suffix)).join(" ") == stems
}

test "no other suffix is on the code's lists" {
  listed = word_set(suffixes_by_stems.map(row => row.1).join(" "))
  expect listed.has_all(doubling_suffixes) and listed.has_all(other_suffixes)
}

// Words are made of these, which between them reach each rule for doubling.
type Letters = a | e | y | qu | t | x | re | un | fer | permit | excel

test "-ancy, -ency, -ened and -ening change any word as -ance, -ence and -en do" (
  parts: List<Letters>,
) {
  word = parts.map(part => part.name).join("")
  for (suffix, like) in [("ancy", "ance"), ("ency", "ence"), ("ened", "en"), ("ening", "en")] {
    expect stem(word, suffix) == stem(word, like)
  }
}

// Every listed suffix, with and without -s, -ly or -ness.
fn all_suffixes() -> List<Text> {
  listed = suffixes_by_stems.flat_map(row => row.1.words().map(suffix => copy suffix))
  listed.flat_map(suffix => ["", "s", "ly", "ness"].map(extra => suffix + extra))
}

test "any -ble becomes -bil before -ity and iz, and otherwise changes as -ple does" (
  parts: List<Letters>,
) {
  start = parts.map(part => part.name).join("")
  for suffix in all_suffixes() {
    like_ple = stem("{start}ple", suffix)
    if suffix.starts_with("ity") or suffix.starts_with("iz") {
      expect stem("{start}ble", suffix) == "{start}bil" and like_ple.starts_with("{start}pl")
    } else {
      expect stem("{start}ble", suffix) == "{start}b{like_ple[start.size + 1..]}"
    }
  }
}

test "-bil needs a listed suffix and a lowercase l, and otherwise the spelling is as usual" {
  expect_spellings("""
    stable+izer=stableizer stable+ityish=stableityish ABle+ity=ABility ABLe+ity=ABLity
    ABLE+ity=ABLEity
    """)
}

test "a last y changes after qu as it does after a consonant, and stays after any other u" (
  parts: List<Letters>,
) {
  start = parts.map(part => part.name).join("")
  for suffix in all_suffixes() {
    after_t = stem("{start}ty", suffix)[start.size + 1..]
    expect stem("{start}quy", suffix) == "{start}qu{after_t}"
    for word in ["{start}uy", "{start}guy", "{start}quay"] { expect stem(word, suffix) == word }
  }
}

// Between them, these take each kind of change, and each exception to one.
type LastLetters = ble | ce | ee | ge | ic | ie | quy | at | ty | ze | fer | excel

test "a plural in -ies changes any word as its singular does" (
  parts: List<Letters>,
  last: LastLetters,
) {
  word = parts.map(part => part.name).join("") + last.name
  for singular in "ability ancy ary ency ery ity ory".words() {
    plural = singular.trim_suffix("y") + "ies"
    for after in ["", "'", " of"] { expect stem(word, plural + after) == stem(word, singular) }
  }
}

test "no other ending in -ies is a listed suffix" {
  word = each("zone", "deny", "plat", "stable", "full")
  expect stem(word, each("ies", "ifies", "lies", "ablies", "itiess", "itiesly", "cities")) == word
}

test "the forms that README.md says need an entry go by the rules" {
  expect_spellings("go+s=gos pay+ed=payed occupy+ancy=occupiancy")
}

// Returns true if the text doubles its last letter before -ed.
fn is_doubled(text: Str) -> Bool { stem(text, "ed") == text + text.last_bytes(1) }

// What can come before a word's last syllable.
table Start  | text: Str {
  vowel      | "a"
  consonant  | "m"
  capital    | "O"
  acute      | "é"
  tilde      | "ñ"
  two_marks  | "ệ"
  apostrophe | "'"
  curly      | "’"
  hyphen     | "-"
  space      | " "
  digit      | "9"
  emoji      | "❤\u{fe0f}"
}

test "a syllable doubles just if its word has no other vowel, however its accents are written" (
  parts: List<Start>,
) {
  // The word begins after the last part that's neither a letter nor an apostrophe between two.
  is_letter = parts.map(
    part => part is :vowel | :consonant | :capital | :acute | :tilde | :two_marks
  ) + [true]
  var has_vowel = false
  for at, part in parts {
    is_inside = part is :apostrophe | :curly and at > 0 and is_letter[at - 1] and is_letter[at + 1]
    if not is_letter[at] and not is_inside { has_vowel = false }
    if is_letter[at] and part != :consonant { has_vowel = true }
  }

  text = parts.map(part => part.text).join("") + each("am", "stop")
  expect is_doubled(text) == not has_vowel
  expect is_doubled(unicode.nfd(text)) == not has_vowel
}

test "an apostrophe is never a vowel or a last consonant, and a listed word has to be all of one" {
  expect_spellings("""
    d'or+ed=d'orred d’or+ed=d’orred ma's+ed=ma'sed he’d+ing=he’ding 'admit+ed='admitted
    o'admit+ed=o'admited e\u{301}admit+ed=e\u{301}admited
    """)
}

test "a sounded e only goes before another" { expect_spellings("see+eth=seeth free+ify=freeify") }

test "no suffix erases any of a raw stroke, even through letters that were joined to it" (
  keys: Stroke,
) {
  raw = raw_form(keys)
  for suffix in suffixes_by_stems.map(row => row.1).join(" ").words() {
    expect stem(raw, suffix) == raw
    for joined in ["e", "y", "le", "ie"] {
      var joins = Joins.new()
      joins.mark()
      joins.grow(joined.size)
      expect change_before(raw + joined, suffix, joins).erase <= joined.size
    }
  }
}
