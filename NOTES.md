# Notes

## Open questions
- **When two entries overlap, which is "the longest"?** With entries for A/B and B/C/D, the strokes
  A B C D give A/B, then C, then D. Strokes are read from the left, and the longest entry wins at
  each place, so a later entry replaces whole earlier ones and never splits one. That's what
  reporters' software usually does.
- **Who declares text final?** The C program does, up to a position that it chooses. The library
  never does so by itself.
- **What if the longest entry would change final text?** The final text wins, and the next longest
  entry is used. A suffix whose spelling change would reach final text is attached as it stands, so
  a final "carry" becomes "carryed".
- **Which dictionary format?** The spec names none. This reads Plover's JSON, with the part of its
  notation that the spec calls for, and one addition for speaker labels.

## Rules that must always hold
1. The longest matching entry wins.
2. Nothing said is lost: a stroke that the dictionary doesn't know appears in raw form, from which
   its keys can be read back.
3. Within the undo history, undoing a stroke restores exactly the earlier text.
4. No edit reaches into text that was declared final.
5. A display that applies each edit shows exactly the transcript, and never half a character.
6. No stroke and no dictionary file can crash the transcript program during a hearing.
