# Notes

## Rules that must always hold
1. The longest matching entry wins whenever it can be written without changing final text, within
   the limit that README.md gives.
2. Nothing said is lost: a stroke that makes no entry, number or fold appears in raw form, from
   which its keys can be read back, whatever is written after it.
3. Within the undo history, undoing a stroke restores exactly the earlier text, and the strokes
   after an undo are spelled as if the undone ones had never been pressed.
4. No edit reaches into text that was declared final, and no spelling change erases any of a raw
   stroke.
5. A display that applies each edit shows exactly the transcript, and never half a character.
6. No stroke and no dictionary file can crash the transcript program during a hearing.
7. Folds never cost an entry. With no text declared final, a run of strokes that would leave no raw
   stroke without folds and numbers gives exactly the same text with them.
8. Each `{*!}` takes out at most one space, and changes no other character.
9. A suffix never changes the letters of a prefix that it directly follows.

## Other rules
- Entries are read from the left, and the longest wins at each place, so a later entry replaces whole
  earlier ones and never splits one. With entries for A/B and B/C/D, the strokes A B C D give A/B,
  then C, then D. Only a fold can be split, since it gives way.
- The calling program declares text final, up to a position that it chooses. The library never does
  so by itself.
- Final text beats a longer entry, and the next longest is used. It beats a spelling change too, and
  the suffix is attached as it stands, so a final "carry" becomes "carryed". An entry's other
  suffixes still make their changes.
- The dictionary is in Plover's JSON format, with the part of its notation that README.md gives, and
  one addition for speaker labels. A named command is refused even if it ends in a caret, as
  `{:attach:re^}` does. So is `{#lot^}`, which can be written `#lot{^}`.
- A command that begins with = and ends in a caret, such as `{=[bmp]/im^/in^}`, is taken for a
  prefix. Plover's `~|` is accepted and ignored, so `{~|the}` is just the word "the".
- An empty translation is accepted, and leaves no trace in the text.
- Where `load_lossy` leaves an entry out, an earlier one for its strokes stays.
- Outside doubling and a suffix's case, a combining accent isn't taken as part of its letter. So with
  such accents, `crème` `{^ing}` gives "crèmeing" and not "crèming", and `café` takes no fold.
- A word that begins with a ligature, such as ﬁ, gets no capital.
- Digits stick to others only if they're the whole translation, so `7` and `20{^-foot}` give
  "7 20-foot".
- The transcript begins with a capital. Words and sentences have one space between them, which is
  written with the later word.
- A capital that's due passes over punctuation and symbols, to the next letter or number, even one
  such as ½. A suffix such as `{^'s}` uses it up and stays as it is, as in "Dr.'s lot".
- A suffix keeps its case after a letter or a digit of any script, with or without a combining
  accent on the letter, but not after a sign such as ½. An infix such as `{^o^}` isn't a suffix.
- Only `{.}` shares a period. One in other text, as in `{^.}`, is always written, and a later `{.}`
  can take it. A command that writes nothing, such as `{}`, doesn't let `{.}` take a period twice.
- A speaker label is printed exactly as the dictionary has it, and adds no period to the line before.
  Text that attaches follows its colon with no space, as in "Q:--No".
- Only `{*!}` joins a raw stroke to the word before it. It closes up on either side of one wherever
  the keys can still be read back. A raw stroke keeps its capitals, and a suffix attaches to it as
  it stands.
- Text that a space keeps off a raw stroke is then spelled like any word after a space, so KAT `{^}`
  `Plat` `{^ed}` gives "KAT Platted".
- A number acts as an entry in every way, so it uses up a capital that's due, and 50/-S can be the
  irregular form of 50S. If a real entry hides a number, a fold goes by that entry alone.
- A folding key's entry may be any text in a suffix's form, listed or not, such as `{^'s}`. It can't
  be empty, or have anything beside it, as `{^ate}{^ed}` and `{^s}{-|}` do.
- A fold can follow a letter or a digit of any script, as in "cafés", but not a sign such as ½. An
  entry that ends in a command, as `lot{-|}`, `lot{}` and `way{*!}` do, takes no fold.
- If the longest entry can't take a fold, a shorter one still can. An irregular form is used only
  where the regular fold could be made, and may itself end in anything.
- If final text rules out a fold's irregular form, such as "paid", the regular one isn't tried. The
  next fold is, and with none left the stroke is raw.
- A fold that gives way to a later fold comes back if that one gives way in turn, since the text
  goes back to what it was just before the stroke.
- Final text beats `{*!}` as it does a spelling change. A final space stays, and the rest of the
  entry is still written. That's settled for each `{*!}` in an entry by itself.
- For `{*!}`, white space is a space, a tab, a line feed, a carriage return or a form feed, so a
  no-break space is part of a word. Only a plain space is taken out, and of several in a row, the
  last. A word after a space that begins a line doesn't itself begin the line, so `{*!}` can take a
  space from a line's indent.
- A raw stroke that's closed up can pass for text. With no entry for 2K, the strokes 12 `{.}` 2K
  `{*!}` give "12.2K".
- Where several spaces keep a key off a raw stroke, `{*!}` takes out all but the first. Of a run of
  32 or more just before a raw stroke, it may take out only the last 31, whatever precedes them.
  After a character of several bytes, a space can stay from a shorter run: 31 after é, and just 29
  after an emoji.
- Spelling changes are American and go by rule, with no word list. They apply to the common suffixes
  in README.md, and only to a word that ends in a lowercase letter. An irregular form such as
  "paid" or "Kellys" needs an entry of its own.
- The list of suffixes is fixed. An entry for another, such as -ated, can be written `{^ate}{^ed}`.
- After a prefix, only doubling goes by the word itself, so "wellbeing" and "reargument" need
  entries.
- For doubling, any letter with an accent counts as a vowel, even ñ. Every other change goes by the
  letters after the last apostrophe or combining accent.
- A last e that's sounded stays before a suffix, as in "agreeing", unless the suffix begins with
  another, as in "agreed" and "seeth".
- Text in a suffix's form, such as `{^en}` or `{^owner}`, continues the word before it, even after a
  prefix. It never doubles as a word by itself would, so `{dark^}` `{^en}` `{^ed}` gives "darkened".
- Once `{}` has called off a prefix's join, a suffix no longer directly follows it, and makes its
  usual change. After `{-|}`, `{>}` or `{*!}`, the join is still due.
- Final text may still be added to, so a final "cat" can become "catalog".
- Control characters in a translation are written as they are. In a file, an escape for half of a
  surrogate pair is read as U+FFFD.
- An undo can't itself be undone. It takes back one stroke, and not a whole entry.
- An outline can't contain the undo stroke. Its length has no limit, and a long one adds nothing to
  the undo history's memory until it's used.
- A later entry for the same keys replaces an earlier one, in the same file or another.
- An entry that's added during a hearing changes no text until a later stroke completes it. It can
  take in strokes from before it was added, if they're still in reach. Each stroke leaves at most
  one fewer in reach than the longest entry then has, and only an undo brings any back. So one
  that's longer than all the others, and is added partway through its own strokes, may miss that
  once. The owner accepts this exception to rule 1.
- `steno_Key_bit` aborts on a number that isn't a key's, as a mistake in the C program.
- In the sample program, the word "final" among the strokes declares all the text so far final. A
  word that isn't a stroke is reported and skipped, and the program exits with 1 at the end. So a
  star after such a word undoes the stroke before that word.
