// How the plain translators in model.tests and fold_model.tests write their text. It's taken from
// the rules, and shares no code with the library.

// The long one pushes earlier words out of the text that the library keeps at hand.
pub table Meaning | notation: Str {
  deny            | "deny"
  plat            | "plat"
  cafe            | "café"
  long            | "notwithstanding the ordinance’s requirements"
  abbreviation    | "p.m."
  dot             | `{^.}`
  past            | `{^ed}`
  owns            | `{^'s}`
  prefix          | `{re^}`
  join            | `{^}`
  period          | `{.}`
  speaker         | `{:speaker:Q}`
  capital         | `{-|}`
  nineteen        | `{&19}`
  close_up        | `{*!}`
}

// The plain version's page, which knows how to write just the meanings above.
pub type Page {
  pub readonly text: Text = "",
  is_joined: Bool = true,
  is_capital: Bool = true,
  is_after_digits: Bool = false,
  // Where the last word or prefix began.
  word_start: Size = 0,
  // How many periods the text had when a sentence was last ended.
  periods_at_stop: Size = 0,
  // Where each raw stroke begins and ends.
  raws: List<(Int, Int)> = [],
}

fn Page.add(edit self, words: Str, is_joined: Bool) {
  written = if @is_capital { words[..1].upper_ascii() + words[1..] } else { words }
  reads_as_key = @raws.last()?.1 == @text.size and written[0] is 'A'..='Z' | '0'..='9'
  if (reads_as_key or not is_joined) and not @text.is_empty() { @text.add(" ") }
  @text.add(written)
  (@is_joined, @is_capital, @is_after_digits) = (false, false, false)
}

pub fn Page.new() -> Page { Page {} }

pub fn Page.add_raw(edit self, raw: Str) {
  @add(raw, false)
  @raws.push((@text.size - raw.size, @text.size))
}

fn Page.add_word(edit self, word: Str) {
  @add(word, @is_joined)
  @word_start = @text.size - word.size
}

fn Page.close_up(edit self, final: Str) {
  (before, after) = @text.cut_last(' ')
  word = after else return
  if word.contains("\n") or word.size > 30 or final.starts_with("{before} ") { return }

  // No other meaning has a colon.
  if before.ends_with("Q:") { return }

  text = before + word
  raws = @raws.map(((from, to)) => if from > before.size { (from - 1, to - 1) } else { (from, to) })
  for (from, to) in raws {
    if text[..from].bytes.last() is some('A'..='Z' | '0'..='9' | '-') { return }
    if text[to..].trim_start_chars("-").get(0) is some('A'..='Z' | '0'..='9') { return }
  }

  if @word_start > before.size { @word_start -= 1 }
  (@text, @raws) = (text, raws)
}

pub fn Page.write(edit self, meaning: Meaning, respells: Bool = true, final: Str = "") {
  match meaning {
    :deny | :plat | :cafe | :long | :abbreviation => @add_word(meaning.notation)
    :dot => {
      is_capital = @is_capital
      @add(".", true)
      @is_capital = is_capital
    }
    :past => {
      // A space or a label's colon is all that a suffix can follow here, and not continue.
      if @text.bytes.last() is some(last) and last is not ' ' | ':' { @is_capital = false }
      if respells and not @is_joined { @text = before_ed(@text, @word_start) }
      @add("ed", true)
    }
    :owns => @add("'s", true)
    :prefix => {
      @add_word("re")
      @is_joined = true
    }
    :join => @is_joined = true
    :period => {
      has_spare = @text.ends_with(".") and @text.count(".") > @periods_at_stop
      if not has_spare { @text.add(".") }
      @periods_at_stop = @text.count(".")
      (@is_joined, @is_capital, @is_after_digits) = (false, true, false)
    }
    :speaker => {
      @text.add(if @text.is_empty() { "Q:" } else { "\nQ:" })
      (@is_joined, @is_capital, @is_after_digits) = (false, true, false)
    }
    :capital => @is_capital = true
    :close_up => @close_up(final)
    :nineteen => {
      @add("19", @is_joined or @is_after_digits)
      @is_after_digits = true
    }
  }
}

// The spelling rules, for the words that those meanings can make.
fn before_ed(text: Str, word_start: Size) -> Text {
  if doubles(text) or doubles(text[word_start..]) { return text + text.last_bytes(1) }
  if text.ends_with("y") { text.trim_suffix("y") + "i" } else { text.trim_suffix("e") }
}

fn doubles(text: Str) -> Bool {
  // Only an s follows an apostrophe here, so each either opens the word or is between two letters.
  word = text.last_bytes(32).split_in(ascii_set(" .:-9")).last() else never
  vowels =
    word.lower_ascii().char_list().count(letter => letter is 'a' | 'e' | 'i' | 'o' | 'y' | 'é')
  vowels == 1 and (word.lower_ascii().ends_with("ed") or word.ends_with("at"))
}

// Every choice of which spelling changes to make. Making one comes before leaving it out.
pub fn spelling_choices(count: Size) -> List<List<Bool>> {
  var choices: List<List<Bool>> = [[]]
  for _ in 0..count {
    choices = choices.flat_map(made => [made + [true], made + [false]])
  }

  choices
}
