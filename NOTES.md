# Notes

## Rules that must always hold
1. The longest matching entry wins whenever it can be written without changing final text. The
   owner accepts the two exceptions that README.md gives: an entry that's added partway through its
   own strokes, and one that needs more than 64 spellings followed at once.
2. Nothing said is lost: a stroke that makes no entry, number or fold appears in raw form, from
   which its keys can be read back, whatever is written after it.
3. Within the undo history, undoing a stroke restores exactly the earlier text, and the strokes
   after an undo are spelled as if the undone ones had never been pressed.
4. No edit reaches into text that was declared final, and no spelling change erases any of a raw
   stroke.
5. A display that applies each edit shows exactly the transcript, and never half a character.
6. No stroke and no dictionary file can crash the transcript program during a hearing.
7. Folds never cost an entry. With no text declared final, a run of strokes that would leave no raw
   stroke without folds and numbers gives exactly the same text with them.
8. Each `{*!}` takes out at most one space, and changes no other character.
9. A suffix never changes the letters of a prefix that it directly follows.

## Other rules
These are the rules and known limits that neither SPEC.md nor README.md gives.

### The dictionary
- A named command is refused even if it ends in a caret, as `{:attach:re^}` does. So is `{#lot^}`,
  which can be written `#lot{^}`. But a command that begins with = and ends in a caret, such as
  `{=[bmp]/im^/in^}`, is taken for a prefix.
- Plover's `~|` is accepted and ignored, so `{~|the}` is just the word "the".
- An empty translation is accepted, and leaves no trace in the text.
- Control characters in a translation are written as they are. In a file, an escape for half of a
  surrogate pair is read as U+FFFD.
- An outline can't contain the undo stroke. Its length has no limit, and a long one adds nothing to
  the undo history's memory until it's used.
- Where `load_lossy` leaves an entry out, an earlier one for its strokes stays.

### Spaces, capitals and punctuation
- The transcript begins with a capital. Words and sentences have one space between them, which is
  written with the later word.
- A capital that's due passes over punctuation and symbols, to the next letter or number, even one
  such as ½. An ending such as `{^'s}` uses it up and stays as it is, as in "Dr.'s lot". A word that
  begins with a ligature, such as ﬁ, gets no capital.
- Only `{.}` shares a period. One in other text, as in `{^.}`, is always written, and a later `{.}`
  can take it. A command that writes nothing, such as `{}`, doesn't let `{.}` take a period twice.
- A speaker label is printed exactly as the dictionary has it, and adds no period to the line
  before. Text that attaches follows its colon with no space, as in "Q:--No".

### Letters and digits
- Where a fold or a suffix's case asks for a letter or a digit, one of any script will do, as in
  "cafés", but a sign such as ½ won't.
- Outside doubling and a suffix's case, a combining accent isn't taken as part of its letter. So
  with such accents, `crème` `{^ing}` gives "crèmeing" and not "crèming", and `café` takes no fold.

### Suffixes
- Spelling changes are American, and apply only to a word that ends in a lowercase letter. So a
  suffix attaches to a raw stroke as it stands. A name isn't told from a word, so "Kellys" needs an
  entry.
- For doubling, any letter with an accent counts as a vowel, even ñ. Every other change goes by the
  letters after the last apostrophe.
- A last e that's sounded stays before a suffix, as in "agreeing", unless the suffix begins with
  another, as in "agreed" and "seeth".
- Text in a suffix's form, such as `{^en}` or `{^owner}`, continues the word before it, even after a
  prefix. It never doubles as a word by itself would, so `{dark^}` `{^en}` `{^ed}` gives "darkened".
  An infix such as `{^o^}` isn't a suffix.
- `{}` calls off a prefix's join, so a suffix after it no longer directly follows the prefix, and
  makes its usual change. After `{-|}` or `{>}`, the join is still due.

### Numbers and folds
- A number acts as an entry in every way, so it uses up a capital that's due, and 50/-S can be the
  irregular form of 50S. If a real entry hides a number, a fold goes by that entry alone.
- Digits that are only part of a translation don't stick to others, so `7` and `20{^-foot}` give
  "7 20-foot".
- A folding key's entry may be any text in a suffix's form, listed or not, such as `{^'s}`. It can't
  be empty, or have anything beside it, as `{^ate}{^ed}` and `{^s}{-|}` do.
- An entry that ends in a command, as `lot{-|}`, `lot{}` and `way{*!}` do, takes no fold. If the
  longest entry can't take a fold, a shorter one still can.
- A fold's irregular form, such as "paid", is used only where the regular fold could be made, and
  may itself end in anything. If final text rules it out, the regular one isn't tried in its place.
- A fold that gives way to a later fold comes back if that one gives way in turn.

### Raw strokes and closing up
- A raw stroke keeps its capitals, and only `{*!}` joins it to the word before. Once it's closed up,
  it can pass for text: with no entry for 2K, 12 `{.}` 2K `{*!}` gives "12.2K".
- Text that a space keeps off a raw stroke is then spelled like any word after a space, so KAT `{^}`
  `Plat` `{^ed}` gives "KAT Platted".
- For `{*!}`, white space is a space, a tab, a line feed, a carriage return or a form feed, so a
  no-break space is part of a word. Only a plain space is taken out, and of several in a row, the
  last. A word after a space that begins a line doesn't itself begin the line, so `{*!}` can take a
  space from a line's indent.
- Where several spaces keep a key off a raw stroke, `{*!}` takes out all but the first. Of a run of
  32 or more just before a raw stroke, it may take out only the last 31, whatever precedes them.
  After a character of several bytes, a space can stay from a shorter run: 31 after é, and just 29
  after an emoji.
- Where a `{*!}` meets a final space, the rest of its entry is still written. That's settled for
  each `{*!}` in an entry by itself.

### Undo, and the sample program
- An undo takes back one stroke, and not a whole entry. It can't itself be undone.
- In the sample program, the word "final" among the strokes declares all the text so far final. A
  word that isn't a stroke is reported and skipped, and the program exits with 1 at the end. So a
  star after such a word undoes the stroke before that word.
