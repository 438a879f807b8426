// Runs generated hearings through the library, and checks each step against the spec's words.

import steno { Dictionary, Edit, Translator }

// There are only three strokes, so that entries often overlap.
table Chord | raw: Str {
  cat       | "KAT"
  suffix    | "-G"
  number    | "1-9"
}

// The long one pushes earlier words out of the text that the library keeps at hand.
table Meaning | notation: Str {
  deny        | "deny"
  plat        | "plat"
  cafe        | "café"
  long        | "notwithstanding the ordinance’s requirements"
  past        | `{^ed}`
  prefix      | `{re^}`
  join        | `{^}`
  period      | `{.}`
  speaker     | `{:speaker:Q}`
  capital     | `{-|}`
}

type Outline = List<Chord> where 1 <= it.size <= 4
type Depth = Int where 0 <= it <= 6
data Entry { outline: Outline, meaning: Meaning }

fn dictionary_of(entries: [Entry]) -> Dictionary {
  var dictionary = Dictionary.new()
  for entry in entries {
    dictionary.add(entry.outline.map(chord => chord.raw).join("/"), entry.meaning.notation)
  }

  dictionary
}

fn keys(raw: Str) -> u32 { steno.parse_stroke(raw) else panic("{raw} isn't a stroke") }

fn apply(edit display: Text, change: Edit) {
  display.truncate(display.size - change.erase)
  display.add(change.insert)
}

// The plain version's page, which knows how to write just the meanings above.
type Page {
  text: Text = "",
  is_joined: Bool = true,
  is_capital: Bool = true,
  // Where the last word or prefix began.
  word_start: Size = 0,
}

fn Page.add(edit self, words: Str, is_joined: Bool) {
  if not is_joined and not @text.is_empty() { @text.add(" ") }
  @text.add(if @is_capital { words[..1].upper_ascii() + words[1..] } else { words })
  (@is_joined, @is_capital) = (false, false)
}

fn Page.add_word(edit self, word: Str) {
  @add(word, @is_joined)
  @word_start = @text.size - word.size
}

fn Page.write(edit self, meaning: Meaning) {
  match meaning {
    :deny | :plat | :cafe | :long => @add_word(meaning.notation)
    :past => {
      if not @is_capital { @text = before_ed(@text, @word_start) }
      @add("ed", true)
    }
    :prefix => {
      @add_word("re")
      @is_joined = true
    }
    :join => @is_joined = true
    :period => {
      @add(".", true)
      @is_capital = true
    }
    :speaker => {
      @text.add(if @text.is_empty() { "Q:" } else { "\nQ:" })
      (@is_joined, @is_capital) = (false, true)
    }
    :capital => @is_capital = true
  }
}

// The spelling rules, for the words that those meanings can make.
fn before_ed(text: Str, word_start: Size) -> Text {
  if doubles(text) or doubles(text[word_start..]) { return text + text.last_bytes(1) }
  if text.ends_with("y") { text.trim_suffix("y") + "i" } else { text.trim_suffix("e") }
}

fn doubles(text: Str) -> Bool {
  word = text.split_in(ascii_set(" .:-9")).last() else never
  vowels =
    word.lower_ascii().char_list().count(letter => letter is 'a' | 'e' | 'i' | 'o' | 'y' | 'é')
  vowels == 1 and (word.lower_ascii().ends_with("ed") or word.ends_with("at"))
}

// Translates all of the strokes afresh, from the left, taking the longest entry at each place.
fn plain_translation(entries: [Entry], chords: [Chord]) -> Text {
  var page = Page {}, rest = chords
  while not rest.is_empty() {
    matching = entries.filter(entry => rest.starts_with(entry.outline))
    if matching.sorted_by(entry => entry.outline.size).last() is some(longest) {
      page.write(longest.meaning)
      rest = rest[longest.outline.size..]
    } else {
      page.add(rest[0].raw, false)
      rest = rest[1..]
    }
  }

  page.text
}

// A step of none is the undo stroke.
test "the display shows what the strokes that weren't undone would give" (
  entries: List<Entry>,
  depth: Depth,
  steps: List<Chord?>,
) {
  dictionary = dictionary_of(entries)
  var translator = Translator.new(u32(depth)), display = "", chords = List<Chord>(), undoable = 0
  for step in steps {
    if step is some(chord) {
      apply(edit display, translator.push(dictionary, keys(chord.raw)))
      chords.push(chord)
      undoable = min(undoable + 1, depth)
    } else if undoable > 0 {
      apply(edit display, translator.push(dictionary, keys("*")))
      _ = chords.pop()
      undoable -= 1
    } else {
      expect translator.push(dictionary, keys("*")) fails :nothing_to_undo
    }

    expect display == plain_translation(entries, chords) and display == translator.text()
  }
}

type Back = Int where 0 <= it <= 12
type Step = press(Chord) | undo | declare_final(Back)

test "final text never changes, and only it stands in the way of an undo" (
  entries: List<Entry>,
  steps: List<Step>,
) {
  dictionary = dictionary_of(entries)
  var translator = Translator.new(1_000_000), display = "", final = "", earlier = List<Text>()
  for step in steps {
    match step {
      :press(chord) => {
        earlier.push(display)
        change = translator.push(dictionary, keys(chord.raw))
        expect display.size - change.erase >= final.size

        // The edit is the smallest that would do.
        expect display[display.size - change.erase..].common_prefix(change.insert) == ""
        apply(edit display, change)
      }
      :undo => match earlier.last() {
        none => expect translator.push(dictionary, keys("*")) fails :nothing_to_undo
        some(text) if not text.starts_with(final) => {
          expect translator.push(dictionary, keys("*")) fails :text_is_final
        }
        some(_) => {
          apply(edit display, translator.push(dictionary, keys("*")))
          expect display == earlier.pop()
        }
      }
      :declare_final(back) => {
        text = display.first_bytes(max(display.size - back, 0))
        translator.declare_final(text.size)
        if text.size > final.size { final = text }
      }
    }

    expect display == translator.text() and display.starts_with(final)
  }
}
