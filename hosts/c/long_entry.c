// Completes entries that have very many suffixes, with and without final text, and times the stroke.
#include <stdio.h>
#include <stdlib.h>
#include <string.h>
#include <time.h>

#include "steno.h"

// Each run takes a small part of this, unless each suffix reads all of the text before it.
static const double MOST_SECONDS = 10;

static void expect(bool is_true, const char *what) {
  if (is_true) return;
  fprintf(stderr, "long_entry.c: expected that %s\n", what);
  exit(1);
}

static steno_Bytes bytes(const char *text) { return (steno_Bytes){(const uint8_t *)text, strlen(text)}; }

// Adds an entry of the word "agree", then the part many times over, and then the ending.
static void add(steno_Dictionary *dictionary, const char *outline, int repeats, const char *part, const char *ending) {
  char *translation;
  size_t size;
  FILE *file = open_memstream(&translation, &size);
  expect(file, "there's memory for the entry");
  fputs("agree", file);
  for (int count = 0; count < repeats; count++) fputs(part, file);
  fputs(ending, file);
  fclose(file);

  steno_NothingOrBadEntry added = steno_Dictionary_add(dictionary, bytes(outline), bytes(translation));
  expect(added.kind == steno_NothingOrBadEntry_ok, "the entry is added");
  free(translation);
}

static void press(steno_Translator *translator, const steno_Dictionary *dictionary, const char *raw) {
  steno_EditOrRefusal pushed = steno_Translator_push(translator, dictionary, steno_parse_stroke(bytes(raw)).value);
  expect(pushed.kind == steno_EditOrRefusal_ok, "the stroke is taken");
  steno_drop_Edit(&pushed.ok);
}

// One stroke writes `shown` over and over, and the next completes an entry that has `part` instead.
static void run(int repeats, const char *shown, bool is_final, const char *part, bool wins) {
  steno_Dictionary dictionary;
  steno_Dictionary_new(&dictionary);
  add(&dictionary, "A", repeats, shown, " lot");
  add(&dictionary, "A/O", repeats, part, " lot line");

  steno_Translator translator;
  steno_Translator_new(10, &translator);
  clock_t start = clock();
  press(&translator, &dictionary, "A");
  if (is_final) steno_Translator_declare_final(&translator, (int64_t)steno_Translator_text(&translator).size);
  press(&translator, &dictionary, "O");
  double seconds = (double)(clock() - start) / CLOCKS_PER_SEC;
  printf("%d of %s%s took %.2f s\n", repeats, part, is_final ? " after final text" : "", seconds);
  expect(seconds < MOST_SECONDS, "no entry stalls a stroke");

  steno_Str text = steno_Translator_text(&translator);
  const char *ending = wins ? " lot line" : " lot O";
  expect(memcmp(text.data + text.size - strlen(ending), ending, strlen(ending)) == 0, "an entry wins just if it fits");
  steno_drop_Translator(&translator);
  steno_drop_Dictionary(&dictionary);
}

int main(void) {
  run(100000, "", false, "{^ing}", true);
  run(100000, "{^ing}", true, "{^ed}", false);
  run(50000, " manic", true, " man{^y}{^ic}", true);
  run(50000, "{^manic}", true, "{^ man}{^y}{^ic}{*!}", true);

  // This keeps as many spellings in play as the library allows, right to the end.
  run(10000, "{^eee}", true, "{^ee}", false);
}
