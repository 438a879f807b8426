// Runs generated hearings that are full of folds, and checks each step against a plain translator
// that follows README.md's rules for them.

import random
import steno { Dictionary, Translator }
import ./hearing { apply, keys, raw_form }
import ./page { Meaning, Page, spelling_choices }

// Most of these are another with one or two keys added, so that folds overlap and tie.
const chords: List<Text> = [
  "A", "AG", "AS", "AD", "AZ", "AGS", "ASD", "ADZ", "AGZ", "1-9", "1-9D", "-D", "-SD",
]

const folding_keys: List<Text> = ["-Z", "-D", "-S", "-G"]

data Entry { outline: List<u32>, meanings: List<Meaning> }

fn Entry.add_to(self, edit dictionary: Dictionary) {
  notation = @meanings.map(meaning => meaning.notation).join(" ")
  dictionary.add(@outline.map(raw_form).join("/"), notation)
}

fn entry_for(outline: [u32], entries: [Entry]) -> List<Meaning>? {
  if entries.last_where(entry => entry.outline == outline) is some(entry) { return entry.meanings }
  if outline == [keys("1-9")] { [:nineteen] } else { none }
}

fn fold_for(outline: [u32], key: u32, entries: [Entry]) -> List<Meaning>? {
  var stem = copy outline
  pressed = try stem.pop()
  if (pressed & key) == 0 { return none }
  stem.push(pressed - key)

  suffix = try entry_for([key], entries)
  entry = try entry_for(stem, entries)
  if suffix is not [:past | :owns | :dot] { return none }
  if entry is [] | [.., :prefix | :join | :period | :speaker | :capital | :close_up] { return none }
  if entry is [.., :abbreviation | :dot] { return none }
  entry_for(stem + [key], entries) else entry + suffix
}

// A stroke that wasn't undone, with the whole page from just before it.
data Pressed { stroke: u32, page: Page, can_begin: Bool = true }

// All that an undo takes back. `reach` is how many of the last strokes an entry can still take in.
data Progress { strokes: List<Pressed> = [], page: Page = Page.new(), reach: Size = 0 }

// The page with the meanings added, and with as many spelling changes as final text allows.
fn written(page: Page, meanings: [Meaning], final: Str) -> Page? {
  for respells in spelling_choices(meanings.size) {
    var next = copy page
    for at, meaning in meanings { next.write(meaning, respells[at], final) }
    if next.text.starts_with(final) { return next }
  }

  none
}

fn Progress.after(self, stroke: u32, entries: [Entry], final: Str) -> Progress {
  var strokes = @strokes + [Pressed { stroke, page: @page }]
  longest = entries.map(entry => entry.outline.size).max() else 1
  reach = min(@reach + 1, longest - 1)

  // Each choice is where it begins, and the key that it folds, if any. The best comes first.
  var choices = List<(Size, u32?)>()
  for first in @strokes.size - @reach..strokes.size { choices.push((first, none)) }
  for first in @strokes.size - @reach..strokes.size {
    for key in folding_keys { choices.push((first, keys(key))) }
  }

  for (first, folded) in choices {
    if not strokes[first].can_begin { continue }
    outline = strokes[first..].map(pressed => pressed.stroke)
    meanings = match folded {
      some(key) => fold_for(outline, key, entries)
      none => entry_for(outline, entries)
    }

    page = written(strokes[first].page, meanings else continue, final) else continue
    if folded is none {
      for edit pressed in strokes[first + 1..] { pressed.can_begin = false }
    }

    return Progress { strokes, page, reach }
  }

  var page = copy @page
  page.add_raw(raw_form(stroke))
  Progress { strokes, page, reach }
}

fn random_stroke(edit rng: random.Rng) -> u32 { keys(rng.choice(chords) else never) }

// Half of the entries go on from the end of an earlier one, which may have a key folded into it.
fn random_entry(edit rng: random.Rng, entries: [Entry]) -> Entry {
  var outline = List<u32>(), meanings = List<Meaning>()
  if rng.below(2) == 0 and rng.choice(entries) is some(earlier) {
    outline = earlier.outline
    if rng.below(4) == 0 {
      outline.push(keys(rng.choice(folding_keys) else never))
    } else {
      outline = with_fold(edit rng, outline[rng.below(outline.size)..]) + [random_stroke(edit rng)]
    }

    if rng.below(2) == 0 { meanings = earlier.meanings.first_items(2) }
  } else {
    for _ in 0..=rng.below(3) { outline.push(random_stroke(edit rng)) }
  }

  choices: List<Meaning> = if rng.below(2) == 0 {
    [:deny, :plat, :long, :past]
  } else {
    Meaning.all
  }

  for _ in 0..=rng.below(2) { meanings.push(rng.choice(choices) else never) }
  Entry { outline, meanings }
}

// Half of the time, this adds a folding key to the last stroke.
fn with_fold(edit rng: random.Rng, outline: [u32]) -> List<u32> {
  var strokes = copy outline
  if rng.below(2) == 0 {
    strokes[outline.size - 1] |= keys(rng.choice(folding_keys) else never)
  }

  strokes
}

// Each folding key is a suffix, unless a later entry replaces that.
fn random_entries(edit rng: random.Rng) -> List<Entry> {
  var entries = List<Entry>()
  for _ in 0..=rng.below(14) { entries.push(random_entry(edit rng, entries)) }
  folding_keys.map(key => {
    Entry { outline: [keys(key)], meanings: [if rng.below(2) == 0 { :past } else { :owns }] }
  }) + entries
}

// Writes outlines, some with a fold, and some that go on from strokes that were just pressed.
fn random_strokes(edit rng: random.Rng, entries: [Entry], count: Size) -> List<u32> {
  var strokes = List<u32>()
  while strokes.size < count {
    done = strokes.last_items(1 + rng.below(3))
    begun =
      entries.filter(entry => entry.outline.size > done.size and entry.outline.starts_with(done))
    rest = match rng.choice(begun) {
      some(entry) => copy entry.outline[done.size..]
      none => copy (rng.choice(entries) else never).outline
    }

    strokes.append(with_fold(edit rng, rest))
  }

  strokes
}

test "the text is the plain version's, through folds, undos, final text and new entries" (
  seed: u64,
) {
  var rng = random.new(seed), entries = random_entries(edit rng), dictionary = Dictionary.new()
  for entry in entries { entry.add_to(edit dictionary) }

  var translator = Translator.new(1_000), display = "", final = ""
  var now = Progress {}, history = List<Progress>()
  for stroke in random_strokes(edit rng, entries, 40) {
    match rng.below(20) {
      0..=2 => {
        text = display.first_bytes(max(display.size - rng.below(3) * rng.below(30), final.size))
        translator.declare_final(text.size)
        final = text
      }
      3..=4 => for _ in 0..min(1 + rng.below(4), history.size) {
        if history.last()?.page.text.starts_with(final) == true {
          apply(edit display, translator.push(dictionary, keys("*")))
          now = history.pop() else never
        } else {
          expect translator.push(dictionary, keys("*")) fails :text_is_final
        }

        expect display == now.page.text
      }
      5 => {
        entry = random_entry(edit rng, entries)
        entry.add_to(edit dictionary)
        entries.push(entry)
      }
      else => {}
    }

    change = translator.push(dictionary, stroke)
    expect display.size - change.erase >= final.size
    apply(edit display, change)
    history.push(now)
    now = now.after(stroke, entries, final)
    expect display == now.page.text and display == translator.text()
  }
}

// Reads the strokes from the left, as if there were no folds or numbers. It's none if any is raw.
fn text_of_entries(strokes: [u32], entries: [Entry]) -> Text? {
  var page = Page.new(), rest = strokes
  while not rest.is_empty() {
    matching = entries.filter(entry => rest.starts_with(entry.outline))
    longest = try matching.sorted_by(entry => entry.outline.size).last()
    for meaning in longest.meanings { page.write(meaning) }
    rest = rest[longest.outline.size..]
  }

  page.text
}

test "folds never cost an entry" (seed: u64) {
  var rng = random.new(seed), entries = random_entries(edit rng), dictionary = Dictionary.new()
  for entry in entries { entry.add_to(edit dictionary) }

  // Any two entries may make a fold where they meet, or partway through the second.
  for earlier in entries {
    for later in entries {
      strokes = earlier.outline + later.outline + (rng.choice(entries) else never).outline
      wanted = text_of_entries(strokes, entries) else continue
      var translator = Translator.new(0)
      for stroke in strokes { _ = translator.push(dictionary, stroke) }
      expect translator.text() == wanted
    }
  }
}
