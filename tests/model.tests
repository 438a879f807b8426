// Runs generated hearings through the library, and checks each step against the spec's words.

import random
import steno { Dictionary, Translator }
import ./hearing { apply, keys }
import ./page { Meaning, Page, spelling_choices }

// There are only three strokes, so that entries often overlap. None folds: see fold_model.tests.
table Chord | raw: Str {
  cat       | "KAT"
  suffix    | "-G"
  number    | "1-9"
}

type Outline = List<Chord> where 1 <= it.size <= 8
type Depth = Int where 0 <= it <= 6
type Meanings = List<Meaning> where it.size <= 4
data Entry { outline: Outline, meanings: Meanings }

fn Entry.raw_outline(self) -> Text { @outline.map(chord => chord.raw).join("/") }
fn Entry.notation(self) -> Text { @meanings.map(meaning => meaning.notation).join(" ") }

fn dictionary_of(entries: [Entry]) -> Dictionary {
  var dictionary = Dictionary.new()
  for entry in entries { dictionary.add(entry.raw_outline(), entry.notation()) }
  dictionary
}

// The number acts as if it had this entry, unless a real one comes after it.
fn with_number(entries: [Entry]) -> List<Entry> {
  [Entry { outline: [:number], meanings: [:nineteen] }] + entries
}

// Translates all of the strokes afresh, from the left, taking the longest entry at each place.
fn plain_translation(entries: [Entry], chords: [Chord]) -> Text {
  var page = Page.new(), rest = chords
  while not rest.is_empty() {
    matching = with_number(entries).filter(entry => rest.starts_with(entry.outline))
    if matching.sorted_by(entry => entry.outline.size).last() is some(longest) {
      for meaning in longest.meanings { page.write(meaning) }
      rest = rest[longest.outline.size..]
    } else {
      page.add_raw(rest[0].raw)
      rest = rest[1..]
    }
  }

  page.text
}

// A step of none is the undo stroke.
test "the display shows what the strokes that weren't undone would give" (
  entries: List<Entry>,
  depth: Depth,
  steps: List<Chord?>,
) {
  dictionary = dictionary_of(entries)
  var translator = Translator.new(u32(depth)), display = "", chords = List<Chord>(), undoable = 0
  for step in steps {
    if step is some(chord) {
      apply(edit display, translator.push(dictionary, keys(chord.raw)))
      chords.push(chord)
      undoable = min(undoable + 1, depth)
    } else if undoable > 0 {
      apply(edit display, translator.push(dictionary, keys("*")))
      _ = chords.pop()
      undoable -= 1
    } else {
      expect translator.push(dictionary, keys("*")) fails :nothing_to_undo
    }

    expect display == plain_translation(entries, chords) and display == translator.text()
  }
}

type Back = Int where 0 <= it <= 12
type Step = press(Chord) | undo | declare_final(Back)

test "final text never changes, and only it stands in the way of an undo" (
  entries: List<Entry>,
  steps: List<Step>,
) {
  dictionary = dictionary_of(entries)
  var translator = Translator.new(1_000_000), display = "", final = "", earlier = List<Text>()
  for step in steps {
    match step {
      :press(chord) => {
        earlier.push(display)
        change = translator.push(dictionary, keys(chord.raw))
        expect display.size - change.erase >= final.size

        // The edit is the smallest that would do.
        expect display[display.size - change.erase..].common_prefix(change.insert) == ""
        apply(edit display, change)
      }
      :undo => match earlier.last() {
        none => expect translator.push(dictionary, keys("*")) fails :nothing_to_undo
        some(text) if not text.starts_with(final) => {
          expect translator.push(dictionary, keys("*")) fails :text_is_final
        }
        some(_) => {
          apply(edit display, translator.push(dictionary, keys("*")))
          expect display == earlier.pop()
        }
      }
      :declare_final(back) => {
        text = display.first_bytes(max(display.size - back, 0))
        translator.declare_final(text.size)
        if text.size > final.size { final = text }
      }
    }

    expect display == translator.text() and display.starts_with(final)
  }
}

// Some strokes as the plain version has read them. A raw stroke's meanings are none. `respells`
// says of each meaning whether it makes its spelling change, and `final` is what was final then.
data Reading {
  chords: List<Chord>,
  meanings: Meanings?,
  respells: List<Bool> = [],
  final: Text = "",
}

fn text_of(readings: [Reading]) -> Text {
  var page = Page.new()
  for reading in readings {
    if reading.meanings is some(meanings) {
      for at, meaning in meanings { page.write(meaning, reading.respells[at], reading.final) }
    } else {
      page.add_raw(reading.chords[0].raw)
    }
  }

  page.text
}

// All that an undo takes back. `reach` is how many of the last strokes an entry can still take in.
data Progress { readings: List<Reading> = [], reach: Size = 0 }

// The plain version of a hearing with final text and a dictionary that changes. It forgets nothing,
// and writes the whole text afresh to try each entry.
type PlainHearing {
  entries: List<Entry>,
  depth: Depth,
  now: Progress = Progress {},
  history: List<Progress> = [],
  final: Text = "",
}

fn PlainHearing.readings_after(self, chord: Chord) -> List<Reading> {
  readings = @now.readings
  for kept in max(readings.size - @now.reach, 0)..=readings.size {
    chords = readings[kept..].flat_map(reading => reading.chords) + [chord]
    if chords.size - 1 > @now.reach { continue }
    entry = with_number(@entries).last_where(entry => entry.outline == chords) else continue
    for respells in spelling_choices(entry.meanings.size) {
      reading = Reading { chords, meanings: entry.meanings, respells, final: @final }
      revised = readings[..kept] + [reading]
      if text_of(revised).starts_with(@final) { return revised }
    }
  }

  readings + [Reading { chords: [chord], meanings: none }]
}

fn PlainHearing.press(edit self, chord: Chord) {
  @history = (@history + [@now]).last_items(@depth)
  longest = @entries.map(entry => entry.outline.size).max() else 1
  @now = Progress { readings: @readings_after(chord), reach: min(@now.reach + 1, longest - 1) }
}

fn PlainHearing.undo(edit self) -> steno.Refusal? {
  earlier = @history.last() else return :nothing_to_undo
  if not text_of(earlier.readings).starts_with(@final) { return :text_is_final }
  @now = @history.pop() else never
  none
}

type Action =
  | press(Chord)
  | undo
  | declare_final(Back)
  | add(Entry)
  | load(Entry)
  // The caller passes another dictionary, which has only the later half of the entries.
  | switch_dictionary

// Takes each action in the library and in the plain version, and expects the same of both.
fn compare(entries: [Entry], depth: Depth, actions: [Action]) {
  var dictionary = dictionary_of(entries), translator = Translator.new(u32(depth)), display = ""
  var plain = PlainHearing { entries, depth }
  for action in actions {
    match action {
      :press(chord) => {
        apply(edit display, translator.push(dictionary, keys(chord.raw)))
        plain.press(chord)
      }
      :undo => if plain.undo() is some(refusal) {
        expect translator.push(dictionary, keys("*")) fails reason and reason == refusal
      } else {
        apply(edit display, translator.push(dictionary, keys("*")))
      }
      :declare_final(back) => {
        text = display.first_bytes(max(display.size - back, 0))
        translator.declare_final(text.size)
        if text.size > plain.final.size { plain.final = text }
      }
      :add(entry) => {
        dictionary.add(entry.raw_outline(), entry.notation())
        plain.entries.push(entry)
      }
      :load(entry) => {
        dictionary.load("\{\"{entry.raw_outline()}\": \"{entry.notation()}\"\}")
        plain.entries.push(entry)
      }
      :switch_dictionary => {
        plain.entries.remove_range(0, plain.entries.size / 2)
        dictionary = dictionary_of(plain.entries)
      }
    }

    expect display == text_of(plain.now.readings) and display == translator.text()
    expect translator.final_size() == plain.final.size
  }
}

test "the text is the plain version's, as it becomes final and the dictionary changes" (
  entries: List<Entry>,
  depth: Depth,
  actions: List<Action>,
) {
  compare(entries, depth, actions)
}

// Half of the entries continue an earlier one, so that long ones revise shorter ones.
fn random_entry(edit rng: random.Rng, entries: [Entry], closes_often: Bool) -> Entry {
  var outline = List<Chord>(), meanings = List<Meaning>()
  if rng.below(2) == 0 and rng.choice(entries) is some(earlier) {
    outline = earlier.outline
    if rng.below(2) == 0 { meanings = earlier.meanings }
  }

  for _ in 0..=rng.below(3) { outline.push(rng.choice(Chord.all) else never) }

  // Spelling changes meet final text in the most ways, so half of the entries have little else.
  choices: List<Meaning> = if rng.below(2) == 0 {
    [:deny, :plat, :past, :past]
  } else {
    Meaning.all
  }

  for _ in 0..rng.below(4) { meanings.push(rng.choice(choices) else never) }
  if closes_often and rng.below(2) == 0 { meanings.insert(rng.below(meanings.size + 1), :close_up) }

  Entry { outline: outline.first_items(8), meanings: meanings.first_items(4) }
}

// Strokes that are drawn one by one seldom complete a long entry. So this reporter writes whole
// outlines, and is interrupted at any point in them.
test "the text is the plain version's, however a long entry is interrupted" (
  seed: u64,
  depth: Depth,
) {
  closes_often = each(false, true)
  var rng = random.new(seed), entries = List<Entry>(), actions = List<Action>()
  for _ in 0..=rng.below(10) { entries.push(random_entry(edit rng, entries, closes_often)) }
  first_entries = copy entries

  for _ in 0..25 {
    outline = copy (rng.choice(entries) else never).outline
    for chord in outline {
      match rng.below(40) {
        0..=4 => actions.push(:declare_final(0))
        5..=7 => actions.push(:declare_final(rng.below(13)))
        8..=10 => actions.append([:press(rng.choice(Chord.all) else never), :undo])
        11..=12 => for _ in 0..=rng.below(7) { actions.push(:undo) }
        13..=17 => {
          entry = random_entry(edit rng, entries, closes_often)
          actions.push(if rng.below(2) == 0 { :add(entry) } else { :load(entry) })
          entries.push(entry)
        }
        18 if rng.below(3) == 0 => actions.push(:switch_dictionary)
        else => {}
      }

      actions.push(:press(chord))
    }
  }

  compare(first_entries, depth, actions)
}
