# Notes

## Open questions
- **Should these spellings be mended?** They're left, since the owner said that every other spelling
  stays as it is. Each needs an entry today, and each could be a rule.
  - A last -ble before -ity gives "feasiblity", and a y after qu gives "colloquys".
  - -ities, -encies and -ated aren't listed suffixes, which gives "activeities".
  - After a prefix, only doubling goes by the word itself. So `{well^}` `be` `{^ing}` gives
    "wellbing", and `{re^}` `argue` `{^ment}` gives "rearguement".
- **May a capital or a digit be joined to a raw stroke?** It is today, if the dictionary asks for a
  join. An unknown KAT and then `{^}` `{&S}` give "KATS", which reads back as other keys, against
  rule 2. A space would prevent that, but an unknown 1 and then `{^0}` would no longer give "10".
- **Should number strokes work without entries?** Today they're raw, so the strokes 1, 2 and 1-9
  give "1 2 1-9". They could be digits that stick together, as "1219". The same goes for a -G or -S
  that's folded into a known stroke, which could be read as a suffix.
- **Should a new entry reach further back?** If it's longer than all the others, and is added partway
  through its own strokes, it may miss that once, against rule 1. Always keeping a set number of
  strokes in reach would prevent that for entries up to that length.
- **Should there be a limit on an outline's length?** There's none, and one of many thousands of
  strokes would slow every stroke. A limit would refuse such an entry.
- **Should `steno_Key_bit` return 0 for a number that isn't a key's?** Today it aborts, as a mistake
  in the C program. To return 0, it would have to take a plain number in place of a `steno_Key`.

## Rules that must always hold
1. The longest matching entry wins.
2. Nothing said is lost: a stroke that the dictionary doesn't know appears in raw form, from which
   its keys can be read back.
3. Within the undo history, undoing a stroke restores exactly the earlier text, and the strokes
   after an undo are spelled as if the undone ones had never been pressed.
4. No edit reaches into text that was declared final, and no spelling change erases any of a raw
   stroke.
5. A display that applies each edit shows exactly the transcript, and never half a character.
6. No stroke and no dictionary file can crash the transcript program during a hearing.

## Other rules
- Entries are read from the left, and the longest wins at each place, so a later entry replaces whole
  earlier ones and never splits one. With entries for A/B and B/C/D, the strokes A B C D give A/B,
  then C, then D.
- The calling program declares text final, up to a position that it chooses. The library never does
  so by itself.
- Final text beats a longer entry, and the next longest is used. It beats a spelling change too, and
  the suffix is attached as it stands, so a final "carry" becomes "carryed". That's settled for each
  of an entry's suffixes by itself, so the others still make their changes.
- The dictionary is in Plover's JSON format, with the part of its notation that README.md gives, and
  one addition for speaker labels.
- The transcript begins with a capital. Words and sentences have one space between them, which is
  written with the later word.
- A capital that's due passes over punctuation and symbols, to the next letter or number, even one
  such as ½. A suffix such as `{^'s}` uses it up and stays as it is, as in "Dr.'s lot".
- A speaker label is printed exactly as the dictionary has it, and adds no period to the line before.
  Text that attaches follows its colon with no space, as in "Q:--No".
- A raw stroke is never joined to the word before it, and keeps its capitals. A suffix attaches to
  it as it stands. A stroke with the number bar is raw too, such as "1-9", unless it has an entry.
- A suffix has to be a stroke of its own, or part of an entry. A -G or -S key that's folded into a
  known stroke makes an unknown one.
- Spelling changes are American and go by rule, with no word list. They apply to the common suffixes
  in README.md, and only to a word that ends in a lowercase letter. An irregular form such as
  "paid" or "Kellys" needs an entry of its own.
- A last e that's sounded stays before a suffix, as in "agreeing", unless the suffix begins with
  another, as in "agreed" and "seeth".
- Text in a suffix's form, such as `{^en}` or `{^owner}`, continues the word before it, even after a
  prefix. It never doubles as a word by itself would, so `{dark^}` `{^en}` `{^ed}` gives "darkened".
- Final text may still be added to, so a final "cat" can become "catalog".
- Control characters in a translation are written as they are. In a file, an escape for half of a
  surrogate pair is read as U+FFFD.
- An undo can't itself be undone. It takes back one stroke, and not a whole entry.
- An outline can't contain the undo stroke.
- A later entry for the same keys replaces an earlier one, in the same file or another.
- An entry that's added during a hearing changes no text until a later stroke completes it. It can
  take in strokes from before it was added, if they're still in reach. Each stroke leaves at most
  one fewer in reach than the longest entry then has, and only an undo brings any back.
- In the sample program, the word "final" among the strokes declares all the text so far final. A
  word that isn't a stroke is reported and skipped, and the program exits with 1 at the end.
