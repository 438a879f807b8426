# Reviews

## 2027-01-07, at 25eb2dc

I found two small bugs, both on unusual input. I saw no lost stroke, crash, wrong undo or change to
final text.

### What I tried, from C
- About 52,000 random hearings against a plain translator of my own, with `{*!}`, folds, numbers,
  labels, raw strokes, odd white space, undos and final text. The text and the edits always agreed.
- About 100 cases by hand, on the edges of closing up, capitals, spelling and the notation.
- Files that are cut short, empty, not UTF-8 or nested five million deep, or have a byte-order mark,
  escapes, a million repeats or a million refused entries.
- A 5 MB entry, 200,000 `{*!}`s in one entry, a 1,000-stroke outline, 40,000 folds that each give
  way, and a million-stroke undo history (about 650 bytes a stroke). None was unduly slow.
- Four threads that share a dictionary, README.md's C example, and a run under valgrind.

### Bugs
1. **An accent that's a combining mark makes a consonant double.** With the dictionary
   `{"A": "de\u0301cor", "-D": "{^ed}"}`, the strokes A -D should give "Décored", as they do when é
   is one character. README.md doubles only after a word's only vowel, and this word has two. The
   program gave "Décorred", and likewise "débutted".
2. **A space stays before a raw stroke after fewer than 32 spaces.** With the dictionary
   `{"KA": "café", "SP": "{^ ^}", "TK-FPS": "{*!}"}`, press KA, SP 31 times, KAT, and TK-FPS 31
   times. That should give "CaféKAT", as "cafe" gives "CafeKAT", since NOTES.md makes an exception
   only for 32 or more. The program gave "Café KAT". After ” it takes 30 spaces, and after an emoji
   29. A reporter is very unlikely to meet this.

### For the owner to decide
I saw each of these. They follow the written rules, but can put wrong text in the record, and the
edit doesn't tell the caller.
- A slip that folds is written as a word: HROTD gives "lotted", and 1-9D gives "19ed".
- Final text can force a misspelling or block a close-up. After a final "zone", -G gives "zoneing",
  and a final "side walk" stays apart. A caller that declares text final too soon will often see it.
- A raw stroke can pass for real text, and more so once it's closed up. 12 `{.}` 5K `{*!}` gives
  "12.5K", where 5K is an unknown stroke. This bears on the open question in NOTES.md.
- Spelling by rule gives "transferror" and "occupiancy", and `lim` `it` `{*!}` `{^ed}` gives
  "limitted".
- An entry that's added partway through its own strokes can miss, as "set back" for "setback". The
  owner has already accepted this.
- `{*!}` takes a space out of a line's indent, if the last word is the line's first.
- A command that begins with = and ends in a caret is taken for a prefix. `{=[aeiou]/an/a}` is
  refused, but `{=[bmp]/im^/in^}` `proper` gives "=[Bmp]/im^/inproper".
- When `load_lossy` leaves out an entry, an earlier one for the same strokes is still used. The
  caller is told of the refusal at loading, but not of that.
