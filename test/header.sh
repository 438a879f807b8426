#!/bin/sh
# Checks what the released C header says is proved. It runs in the package's folder.
set -eu

stet release steno.stet --lib c -o dist/release
header=dist/release/steno.h

if grep -A 3 'and not proved' "$header" >&2; then exit 1; fi

# Each function that can change a translator has to keep its final text.
awk '
  /^$/ { is_claimed = 0 }
  /^\/\/ - `(@|[a-z_]+\.)keeps_final_text_and_depth\(old [a-z_]+\)`/ { is_claimed = 1 }
  /^static inline .*(\(|, )steno_Translator \*.*\);$/ && !/steno_Translator_new|steno_drop_/ {
    count++
    if (!is_claimed) { print "no claim that it keeps final text: " $0; is_bad = 1 }
  }
  END {
    if (count < 2) { print "expected to find at least push and declare_final"; is_bad = 1 }
    exit is_bad
  }
' "$header" >&2
