# Reviews

## 2027-01-07, at 25eb2dc

I found two small bugs, both on unusual input. I saw no lost stroke, crash, wrong undo or change to
final text.

### What I tried, from C
- About 52,000 random hearings against a plain translator of my own, with `{*!}`, folds, numbers,
  labels, raw strokes, odd white space, undos and final text. The text and the edits always agreed.
- About 100 cases by hand, on the edges of closing up, capitals, spelling and the notation.
- Files that are cut short, empty, not UTF-8 or nested five million deep, or have a byte-order mark,
  escapes, a million repeats or a million refused entries.
- A 5 MB entry, 200,000 `{*!}`s in one entry, a 1,000-stroke outline, 40,000 folds that each give
  way, and a million-stroke undo history (about 650 bytes a stroke). None was unduly slow.
- Four threads that share a dictionary, README.md's C example, and a run under valgrind.

### Bugs
1. **An accent that's a combining mark makes a consonant double.** With the dictionary
   `{"A": "de\u0301cor", "-D": "{^ed}"}`, the strokes A -D should give "Décored", as they do when é
   is one character. README.md doubles only after a word's only vowel, and this word has two. The
   program gave "Décorred", and likewise "débutted".
2. **A space stays before a raw stroke after fewer than 32 spaces.** With the dictionary
   `{"KA": "café", "SP": "{^ ^}", "TK-FPS": "{*!}"}`, press KA, SP 31 times, KAT, and TK-FPS 31
   times. That should give "CaféKAT", as "cafe" gives "CafeKAT", since NOTES.md makes an exception
   only for 32 or more. The program gave "Café KAT". After ” it takes 30 spaces, and after an emoji
   29. A reporter is very unlikely to meet this.

### For the owner to decide
I saw each of these. They follow the written rules, but can put wrong text in the record, and the
edit doesn't tell the caller.
- A slip that folds is written as a word: HROTD gives "lotted", and 1-9D gives "19ed".
- Final text can force a misspelling or block a close-up. After a final "zone", -G gives "zoneing",
  and a final "side walk" stays apart. A caller that declares text final too soon will often see it.
- A raw stroke can pass for real text, and more so once it's closed up. 12 `{.}` 5K `{*!}` gives
  "12.5K", where 5K is an unknown stroke. This bears on the open question in NOTES.md.
- Spelling by rule gives "transferror" and "occupiancy", and `lim` `it` `{*!}` `{^ed}` gives
  "limitted".
- An entry that's added partway through its own strokes can miss, as "set back" for "setback". The
  owner has already accepted this.
- `{*!}` takes a space out of a line's indent, if the last word is the line's first.
- A command that begins with = and ends in a caret is taken for a prefix. `{=[aeiou]/an/a}` is
  refused, but `{=[bmp]/im^/in^}` `proper` gives "=[Bmp]/im^/inproper".
- When `load_lossy` leaves out an entry, an earlier one for the same strokes is still used. The
  caller is told of the refusal at loading, but not of that.

## 2027-01-07, a second look, at af205e0

I found four small bugs. Only the first is likely at a hearing. I saw no crash, leak or change to
final text. The code is as it was for the review above, so that one's findings are still open.

### What I tried
- About 600,000 longer entries that complete after final text, each against every choice of which
  suffixes stand as they are and which `{*!}`s act. 26 missed a choice that fits, as in bug 3.
- About 4,000 pairs of a real word and a suffix, against the forms that English prose has. The
  misses there all follow README.md's rules, as "unwraped" and "dayly" do.
- About 120 cases by hand, mostly a suffix after a prefix, a join or a capital that's due, and
  notation that's close to a command.
- From C++: null and out-of-range arguments, a translator that's moved or passed among 20,000
  threads, a fork, and deeply nested files on a thread with a small stack.
- Ten million strokes, with and without final text and an undo history, and dictionaries of 300,000
  near-identical outlines, each loaded 16 times. Time and memory stayed in proportion.
- The sample program, with two JSON objects in a file, values of the wrong type, one outline spelled
  two ways, a link, a pipe, a folder, a full disk and its own output.

### Bugs
1. **A suffix after an abbreviation gets a capital.** With `{"TPHO": "No.{-|}", "-S": "{^s}"}`,
   TPHO -S 12 should give "No.s 12". README.md gives the capital to the next word, and NOTES.md says
   that a suffix continues the word before it, and that one such as `{^'s}` uses the capital up and
   stays as it is. The program gave "No.S 12". Likewise `O.K{.}` `{^ed}` gave "O.K.Ed", and a
   possessive in two strokes, `Dr.{-|}` `{^'}` `{^s}` `lot`, gave "Dr.'S lot" for "Dr.'s lot".
2. **A word with an apostrophe wrongly doubles its consonant.** `ma'am` `{^ed}` should give
   "Ma'amed", since README.md doubles only after a word's only vowel, and this word has two. The
   program gave "Ma'ammed".
3. **A longer entry loses, though it can leave final text alone.** With
   `{"PHAPB": "man", "EUBG": "{^ic}", "EUBG/KA": "{^y}{^ic}"}`, press PHAPB EUBG, declare "Manic"
   final, and press KA. That should give "Manic". By NOTES.md, -y is attached as it stands, since
   its doubling would change final text, and -ic still makes its own change. The program gave
   "Manic KA", with a raw stroke, though with `poet` for `man` it gives "Poetic". Every miss had
   `{^y}` and then another suffix in one entry, so a reporter is very unlikely to meet this.
4. **A word that begins with a ligature gets no capital.** With `{"TPAOEUL": "\ufb01le"}`, whose
   "ﬁ" is one character, as when it's pasted from a PDF, TPAOEUL should give "File", since the
   transcript begins with a capital. The program gave "ﬁle".

### For the owner to decide
- A suffix respells a prefix. `{un^}` `{^able}` gives "unnable", and `{dis^}` `{^able}` `{^ed}` gives
  "dissabled", which a reporter could well meet. A bare join doesn't stop a change either, so `zone`
  `{^}` `{^ing}` gives "zoning". README.md's table says that a prefix or a bare join comes "with no
  spelling change", but NOTES.md has a suffix continue the word "even after a prefix".
- An entry whose translation is empty is accepted, and its stroke leaves no trace in the record.
- In the sample program, a star after a word that isn't a stroke undoes the good stroke before it.
  SET HROT oops * gives "Set", and only "oops" is reported.
- Plover's `~|` is accepted and then ignored, as in `{~|the}`, though README.md doesn't list it and
  says that any other command is refused. `{~|the}` `lot` gives "The lot", with no capital carried on.
