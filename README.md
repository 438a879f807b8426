# steno

This library turns what a hearing reporter types on a stenotype machine into text, while the hearing
goes on. It's for a transcript program in C, which keeps the keyboard and the display. The library
looks up what was typed in the reporter's dictionary, and takes care of spelling, numbers, capitals
and speaker labels. It answers with a small edit to the display: erase so many bytes from the end,
and then insert this text.

## Terms

- A **stroke** is a set of keys that the reporter presses together. It stands for a syllable, a word
  or a phrase. The star key by itself is the undo stroke, which takes back the stroke before it.
- A stroke's **raw form** is the letters of its keys in the machine's order, such as HROT or -G. A
  hyphen shows that the keys after it are the right hand's. A stroke that the library can't
  translate goes into the transcript in this form, so that nothing said is lost. That's a raw
  stroke.
- An **outline** is a run of one or more strokes, and is written with slashes, as in SET/PWABG.
- An **entry** of the dictionary gives an outline its **translation**, such as "setback". The
  longest entry wins, so a stroke can revise the last few words. SET writes "set", and PWABG then
  makes that "setback" and not "set back".
- A **fold** is a suffix's key that's pressed along with a word's last stroke, to save a stroke. If
  HROT is "lot" and -S is the plural, HROTS gives "lots" with no entry of its own.
- **Final text** is the start of the transcript, as far as the calling program has declared it
  final, perhaps because it has been printed. The library never changes it.

## Try it

These commands build the library and a small sample program, and translate the strokes of a short
hearing. Run them in this folder. They need `stet` and a C compiler.

    stet release steno.stet --lib c -o dist/c
    cc -O2 -iquote dist/c hosts/c/transcribe.c dist/c/libsteno.a -pthread -o dist/transcribe
    dist/transcribe examples/zoning.json < examples/hearing.strokes

The last one prints this, in which TPHORT is a stroke that the dictionary doesn't have:

    THE CHAIR: You applied for a Special Use Permit on lot 12B?
    MS. OKAFOR: Yes, and for rezoning. The lot was platted on Elm Street.
    THE CHAIR: Do the porches fit in the TPHORT setback?

## Call it from C

A program fills a dictionary, makes a translator, and then pushes each stroke and applies the edit
that it gets back. This one writes "Zone", makes it "Zoning", and undoes that.

```c
#include <stdio.h>
#include <string.h>
#include "steno.h"

static steno_Bytes bytes(const char *text) { return (steno_Bytes){(const uint8_t *)text, strlen(text)}; }

int main(void) {
  steno_Dictionary dictionary;
  steno_Dictionary_new(&dictionary);
  if (steno_Dictionary_add(&dictionary, bytes("SOEPB"), bytes("zone")).kind != steno_NothingOrBadEntry_ok) return 1;
  if (steno_Dictionary_add(&dictionary, bytes("-G"), bytes("{^ing}")).kind != steno_NothingOrBadEntry_ok) return 1;

  steno_Translator translator;
  steno_Translator_new(100, &translator);  // The last 100 strokes can be undone.

  // This prints 0 "Zone", then 1 "ing", then 3 "e".
  uint32_t strokes[] = {
    steno_parse_stroke(bytes("SOEPB")).value,
    steno_Key_bit(steno_Key_right_g),  // For several keys, join their bits with |.
    steno_Key_bit(steno_Key_star),
  };
  for (int i = 0; i < 3; i++) {
    steno_EditOrRefusal pushed = steno_Translator_push(&translator, &dictionary, strokes[i]);
    if (pushed.kind == steno_EditOrRefusal_failed) continue;  // Nothing changed, and .failed says why.
    printf("%d \"%.*s\"\n", (int)pushed.ok.erase, (int)pushed.ok.insert.size, pushed.ok.insert.data);
    steno_drop_Edit(&pushed.ok);
  }

  steno_drop_Translator(&translator);
  steno_drop_Dictionary(&dictionary);
}
```

Save it as dist/example.c. Once the library is built as above, this runs it:

    cc -iquote dist/c dist/example.c dist/c/libsteno.a -pthread -o dist/example && dist/example

The header dist/c/steno.h describes every function, and hosts/c/transcribe.c is a fuller caller.

- Text is UTF-8 with no zero byte after it, and sizes count bytes.
- `steno_Translator_declare_final(&translator, size)` makes the first `size` bytes final. No later
  edit erases any of them, and an undo that would is refused.
- `steno_Translator_text` lends the whole transcript, until the translator next changes.
- The dictionary may change between strokes. While a call changes a dictionary or a translator, no
  other thread may use it.

## The dictionary

A dictionary file is a JSON object in the format of Plover, an open steno program, such as
`{"SET/PWABG": "setback"}`. `steno_Dictionary_load` adds all of its entries or none.
`steno_Dictionary_load_lossy` leaves out those that it refuses and returns them, which suits a file
that has commands for other software. A later entry for the same keys replaces an earlier one, in
the same file or another.

A translation is made of words, and of commands in braces. A command may ask for a capital, or for a
join, which means no space. That is then **due** until the next text is written.

| In a translation | What it does |
|-|-|
| `lot line` | Words, with a space before them |
| `{^ing}` | A suffix, with the regular spelling changes, as in zoning, denied, platted and porches |
| `{re^}` `{^-^}` `{^}` | A prefix, an infix and a bare join, with no spelling change |
| `{&B}` `12` | A spelled letter, or a translation that's all digits. These stick to others like them |
| `{.}` `{?}` `{!}` | Ends a sentence, so the next word gets a capital. `{.}` can share a period |
| `{,}` `{:}` `{;}` | Other punctuation |
| `{-\|}` `{>}` | Begins the next word with a capital, or in lowercase |
| `{}` | Calls off a join or a capital that's due |
| `{*!}` | Takes out the space before the last word. This is called closing up |
| `{:speaker:THE CHAIR}` | Begins a line with "THE CHAIR:", and a new sentence. Plover doesn't have this |
| `\{` `\}` | Ordinary braces, whose backslash is doubled in JSON |

Any other command in braces, such as `{*?}` or `{*-|}`, or a macro such as `=undo`, is refused.

## What's proved, and what's tested

The rules in the next four lists are proved for every run of strokes and every dictionary. The
dictionary may change between strokes, except where a rule says otherwise. A number, here, is a
stroke of the number bar and digit keys, which needs no entry.

### Proved of edits, final text and undo

- Each edit turns the previous transcript into the new one, erases only whole characters, and is the
  smallest that would do.
- Text that's declared final stays final and never changes, and no edit erases any of it. Only the
  caller makes text final.
- An undo restores exactly the text from before the stroke, and all that the translator remembered
  for matching and spelling later strokes.
- The history holds as many strokes as were asked for. An undo is refused only if the history is
  empty or final text would change.

### Proved of what a stroke writes

- A stroke writes the longest entry that it completes and that leaves final text alone. A number
  counts as an entry. An entry can take in whole earlier entries, but never splits one, and it's
  written onto the text as that was just before its first stroke.
- Only recent strokes can be taken in. After each stroke, the translator keeps enough of them for
  the longest entry that the dictionary then has.
- A stroke that completes no such entry writes its longest fold in the same way, and a tie goes by
  the order of the keys. A fold never stops a later entry or fold from beginning at its strokes.
- A stroke that makes no such entry or fold is added in raw form, apart from the word before it, and
  erases nothing. A stroke that has an entry of its own, or is a number, is never folded or raw.
- Pressing all of an entry's strokes writes that entry, however long it is, and whatever they made
  along the way. That's proved if no text is final, the dictionary doesn't change during those
  strokes, and no entry that began earlier takes any of them in.

### Proved of earlier text

- No capital from A to Z, digit, # or * ever follows a raw stroke, directly or with only hyphens
  between, whatever is written, closed up, revised, undone or declared final after it.
- A spelling change erases only lowercase letters, and a raw stroke has none.
- Text that's written while a join is due erases nothing, even if it's a suffix. It's added exactly
  as it stands, unless a capital or lowercase is due or it comes after a raw stroke. That a prefix's
  join is still due at the next text is only tested.
- A `{*!}` takes out at most one space, the one before the last word. It changes no other character,
  and no capital or join that's due.
- A stroke whose whole entry is `{*!}` does take that space out, if the word has 1 to 30 bytes and
  the stroke completes no longer entry. The space stays only if it's final, or is one that the
  translator keeps. Which spaces it keeps, for speaker labels and raw strokes, is only tested.

In an entry that has `{*!}` and more, such as `way{*!}`, the rules on spelling and on `{*!}` are
proved for each part. That each part is written once, in order and with no other change, is only
tested.

### Proved of dictionaries and bad input

- A dictionary begins empty. Once an entry or a file has been read and accepted, its entries are all
  added, the last for each outline wins, and no other changes. A refused one changes nothing.
- Keys that aren't a stroke are refused. A refused stroke, or a refused size for final text, changes
  nothing and gives the true reason.
- The library never panics, and no stroke, entry or file makes it loop forever. It still aborts if
  memory runs out, or if C breaks the header's rules, as by passing a key's number that isn't one to
  `steno_Key_bit`.

### Only tested

The proofs say which entry or fold is written, and where. They don't say that its text comes out
right, which strokes are numbers or folds, or that a file is read correctly. The tests cover
those, mostly by examples and by plain translators, which are slow, simple versions of the library.

- The whole text, with its spaces and capitals, is compared with two plain translators on generated
  dictionaries and hearings (tests/model.tests). One reads all of the strokes afresh from the left.
  The other also follows final text, and a dictionary that changes or is swapped between strokes.
- Every set of digit keys is tried, to see which strokes are numbers and what their digits are.
- Examples and a third plain translator (tests/fold_model.tests) check which keys fold, in what
  order and after which entries, and what a fold writes, with undos, final text and new entries.
- Generated runs of strokes that need no raw stroke, number or fold have to give just their entries.
- Generated entries are fitted to final text, and compared with every way to spell their suffixes
  (tests/final_text.tests). The proofs count an entry or a fold as leaving final text alone only if
  the code finds such a spelling.
- Examples and the plain translators check when `{.}` takes a period, and when a suffix keeps its
  case.
- A raw form is read back as the same keys for all 8,388,607 strokes, and in generated hearings
  whatever is written after it (tests/raw.tests). Examples there show that a space is what keeps a
  key's character off a raw stroke, and that other text still joins.
- Examples and the plain translators check which spaces `{*!}` leaves for speaker labels and raw
  strokes, and how an entry's `{*!}`s fit final text. That includes keeping keys off the start of a
  raw stroke.
- Generated words that were closed up have to take a suffix as they would after bare joins
  (tests/close_up.tests).
- Spelling is tested by examples, by each listed suffix on each kind of word, and by generated words
  with prefixes, infixes, joins, apostrophes and accents.
- Examples check the rest of the notation, the reading of dictionaries, and the reason that a
  refused entry or file gives. Others pin the known limits (tests/limits.tests).
- The undo history is run with a limit on its memory (tests/memory.tests).
- The script test/hosts.sh runs the C callers. It also runs a million strokes and undoes them all,
  with folds and closing up and without, and times entries of up to 150,000 suffixes.

The script test/header.sh checks that the released header lists no claim as unproved, and that each
function that can change a translator has the claim about final text.

## The fine points

This part gives the rules in full, but for a few small ones and known limits that are in NOTES.md.

### Matching

Entries are read from the left, and the longest wins at each place, so a later entry replaces whole
earlier ones and never splits one. With entries for A/B and B/C/D, the strokes A B C D give A/B,
then C, then D.

An entry that's added during a hearing changes no text until a later stroke completes it. It can
take in strokes from before it was added, if they're still in reach. Each stroke leaves at most one
fewer in reach than the longest entry then has, and only an undo brings any back. So an entry that's
longer than all the others, and is added partway through its own strokes, may miss that once.

### Periods and capitals

Where the text already ends in a period that `{.}` didn't write, `{.}` takes that period as its own
and writes none, so `p.m.` `{.}` `the` gives "p.m. The". The stroke still counts as one for undo,
and a further `{.}` writes a period. The rule goes by the last character alone, so it won't always
be right. `{^...}` `{.}` gives three periods and not four, and `etc.` `{^"}` `{.}` still gives two.

A suffix keeps the case that the dictionary gives it if it begins with a letter, and comes straight
after a letter, a digit, a period or an apostrophe (' or ’). It uses up the capital or lowercase
that's due, and makes its usual spelling change, so `O.K{.}` `{^ed}` `it` gives "O.K.ed it". This
rule won't always be right either. It can't tell a period that really ends a sentence, so `lot`
`{.}` `{^s}` `the` gives "lot.s the". And `Mc{^}{-|}` gives its capital to `donald`, but not to
`{^donald}`.

### Raw strokes

A stroke that makes no entry, number or fold appears in raw form. A capital from A to Z, a digit, #
or * never follows it directly, or with only hyphens between, since that could read as other keys.
One space goes just before such a character, as it's written after any capital that was due. So with
no entry for KAT, TK or K5, KAT `{^}` `{&S}` gives "KAT S", TK `{^-S}` gives "TK- S" and K5 `{^0}`
gives "K5 0". Other text joins as usual, as in "KATs" and "TK-lot". An entry's text is never a raw
stroke, whatever it looks like.

### Final text

Final text may still be added to, so a final "cat" can become "catalog". An entry that would change
it gives way to the next longest. A suffix whose spelling change would reach it is attached as it
stands, so a final "carry" becomes "carryed". The entry's other suffixes still make their changes.

A longer entry wins whenever it fits final text with some of its suffixes attached as they stand.
So after a final "Manic", an entry for `{^y}{^ic}` can still take the place of `{^ic}`. If several
spellings fit, the earlier suffixes make their changes first.

There's one limit, so that no entry stalls a stroke. An entry is read from the left, and at most 64
of its spellings that could still fit are followed at once. That's always enough for six suffixes.
Most spellings are ruled out within two letters, so it's enough for thousands too. The only entries
known to lose by it write a long run of e's with `{^ee}` over and over.

### Closing up

`{*!}` takes out the space just before the last word, so "side walk" becomes "sidewalk". The last
word is all that follows the last white space, with any punctuation, and may be part of a longer
entry's text.

- No spelling or capital changes, and a capital or a join that's due is still due.
- A later suffix is spelled as if a bare join had been written between the two words, so `non`
  `plat` `{*!}` `{^ed}` gives "nonplatted".
- Used again, it takes out the space before the word that it just made.
- It may stand anywhere in a translation, as in `way{*!}`, and acts on the text up to there.
- A longer entry can take in its stroke, and one undo puts the space back.

It does nothing in these cases. The stroke is still taken, and counts as one for undo.

- The text is empty or ends in white space, or the last word begins the transcript or a line.
- The last word has more than 30 bytes. A letter such as é has two.
- The space is inside a speaker label, or just after one.
- The space is final.
- A raw stroke would no longer read as its own keys. A capital from A to Z, a digit, # or * never
  comes to follow one, even after hyphens, and none of those or a hyphen comes just before one. So
  with no entry for KAT, "KAT S" and "HUD KAT" stay, but "KAT walk" and "the KAT" close up.

### Numbers

A stroke of the number bar (#) and one or more digit keys, with no other key, acts as if it had an
entry of just its digits, in steno order. So 1-9 is 19, and it sticks to other digits and spelled
letters: HROT 12 50 PW*P gives "Lot 1250B". A real entry for the stroke wins, and so does a longer
one. 12K and # aren't numbers.

### Folds

A suffix's key can be folded into the last stroke of a word or a number, so HROTS gives "lots" and
1-9 50S gives "1950s". **A slip that happens to fold is written as a word,** and not in raw form. If
a finger catches -D in HROT, the transcript says "lotted", and nothing marks it as a guess.

- A stroke is tried as a fold only if it would otherwise be raw, so any entry beats any fold.
- The keys that fold are -Z, -D, -S and -G, and just one in a stroke. A key folds only if its own
  one-stroke entry is a single suffix, such as `{^ing}`.
- With the key left out, the stroke has to be a number, or complete an entry of any length, whose
  earlier strokes are just as they were pressed.
- That entry has to end in a word, a suffix or a spelled letter, whose last character is a letter or
  a digit. There's no fold after anything else, such as punctuation, a prefix or a speaker label.
- The fold that takes in the most strokes wins. A tie goes to -Z, then -D, then -S, then -G.
- A fold writes the entry and then the suffix, with their usual spelling and capitals. But if the
  outline and then the key's own stroke has an entry, that's written in place of both. So with
  PAEU/-D as `paid`, PAEUD gives "paid".
- Final text limits a fold as it does an entry, and the next fold is then tried. With none left, the
  stroke is raw.
- A fold is one stroke, with one edit, and one undo takes all of it back.

A fold is only a guess, so it gives way. A later entry or fold can begin wherever it could have if
the folded stroke had stayed raw, even at a stroke that the fold took in. The text goes back to what
it was just before that stroke, and the new translation follows, unless that would change final
text. So SPERB AOUS PERPLTS gives "Special Use Permits", but with an entry for PERPLTS/OFS, OFS then
makes that "Special use Permits Office". In an unbroken run of folds that each give way to the next,
an edit can reach back to the first of them, and costs time and undo memory to match.

### Spelling

Only these suffixes change the word before them, and each may have -s, -ly or -ness on its end. Any
other is attached as it stands, as in homeowner, everyone and thereafter. The list is fixed, so
write an entry for another in parts, as `{^ate}{^ed}` for -ated and `{^ify}{^s}` for -ifies.

- These can double a last consonant: -able, -ably, -age, -al, -ance, -ancy, -ant, -ed, -ee, -en,
  -ence, -ency, -ened, -ening, -ent, -er, -ery, -est, -ing, -ish, -ist, -or and -y.
- These double none: -ability, -ary, -ate, -ation, -ational, -es, -eth, -ful, -hood, -ial, -ic,
  -ical, -ify, -ion, -ional, -ious, -ism, -ition, -ity, -ive, -ization, -ize, -ized, -izing, -less,
  -ly, -ment, -ness, -ory, -ous, -s and -ure.
- These plurals each make the change that their singular makes: -abilities, -ancies, -aries,
  -encies, -eries, -ities and -ories.

The main changes are these:

- A silent e goes before a vowel, as in zoning and financial.
- A last -ble becomes -bil before -ity and those that begin with iz, as in feasibility and
  stabilization.
- A y after a consonant goes before -ial, -ic, -ical, -ify, -ious and those that begin with iz, as
  in historic. It stays before -y and the others that begin with i, as in lobbyist. Otherwise it
  becomes i, as in denied and twentieth. A y after qu changes in the same way, as in colloquies.
- A last consonant doubles after a word's only vowel, as in flattened, and in a short list of
  longer words that are stressed at the end, as in permitted.
- For doubling, an apostrophe (' or ’) between two letters is part of the word, as in ma'amed, and a
  letter with a combining accent counts just as the one character does, as in décored. A hyphen, or
  an apostrophe that opens a word, begins a new word, as in re-platted and 'stopped.
- A suffix that's written while a prefix, an infix or a bare join is due makes no change, as in
  unable, and even in `zone` `{^}` `{^ing}`. Later suffixes make theirs, as in disabled.
- A word that's written after a prefix, an infix or a bare join also doubles whenever it would by
  itself, as in unplatted and nonpermitted. Only doubling goes by the word itself. Every other
  change goes by the whole word, with its prefix.

A suffix goes by the last 32 bytes of the text, even partway through a long entry. So a vowel that's
further back than that doesn't stop a consonant from doubling.

The changes go by rule, so a form that breaks the rules needs an entry of its own:

| Strokes for | Give | So add an entry for |
|-|-|-|
| `go` `{^s}` | gos | goes |
| `pay` `{^ed}` | payed | paid |
| `occupy` `{^ancy}` | occupiancy | occupancy |
| `{pro^}` `fit` `{^ed}` | profitted | profited |
| `{well^}` `be` `{^ing}` | wellbing | wellbeing |
| `{re^}` `argue` `{^ment}` | rearguement | reargument |

## Speed and memory

- A stroke takes about 2 µs with 300,000 entries of up to 12 strokes, which load in under half a
  second. That grows with the longest outline. If one has 1,000 strokes, a stroke takes under
  0.1 ms, and up to 0.2 ms more for each key that's tried as a fold.
- A suffix takes a few µs to fit to final text, and about 50 µs in a long run of `{^ee}`.
- A translator keeps its text, and under 1 KB for each stroke in the undo history. A stroke that
  completes a long entry or fold also keeps the text that it replaced, and for an entry, about 100
  bytes for each stroke that it took in.

## Working on the library

`stet prove --thorough` proves the claims, and `stet test --thorough --scripts` runs the tests. A
module's own tests are beside it. Those in tests/ use the whole library, with the driver in
tests/hearing.tests.

| To change | Read |
|-|-|
| What a caller sees, and undo | steno.stet, and transcript.stet for edits |
| Strokes and dictionaries | stroke.stet, notation.stet and dictionary.stet |
| Which entry or fold wins | window.stet and fold.stet |
| How text is written | pen.stet, with capitals.stet, spelling.stet, joins.stet and closing.stet |
| How raw strokes stay readable | shield.stet |
| How an entry fits final text | fitting.stet |
| A limit, or what counts as a letter | limits.stet, characters.stet and utf8.stet |
| The proofs' terms and lemmas | window_specs.stet, pen_specs.stet, shielding.stet and proved.stet |
