// Runs the library at full size: a dictionary as large as a career reporter's, and a million
// strokes, which is about two weeks of hearings. Then it undoes every one of them. It does all that
// again with -S folded into the last stroke of many entries, and then with words closed up too.
#include <stdio.h>
#include <stdlib.h>
#include <string.h>
#include <time.h>

#include "steno.h"

enum { ENTRIES = 300000, STROKES = 1000000, LONGEST = 12, CHORDS = 5000 };

static void expect(bool is_true, const char *what) {
  if (is_true) return;
  fprintf(stderr, "long_hearing.c: expected that %s\n", what);
  exit(1);
}

static double seconds(void) { return (double)clock() / CLOCKS_PER_SEC; }

static uint32_t mix(uint32_t n) {
  n = (n ^ n >> 16) * 0x45d9f3b;
  n = (n ^ n >> 16) * 0x45d9f3b;
  return n ^ n >> 16;
}

// An entry's strokes follow from its number. They're drawn from few chords, so that entries overlap,
// and each has the last key, so that none is the undo stroke.
static uint32_t stroke_count(uint32_t entry) { return entry % 100 == 0 ? LONGEST : 1 + entry % 4; }

static uint32_t stroke_of(uint32_t entry, uint32_t at) {
  return mix(mix(entry * LONGEST + at) % CHORDS) >> 10 | steno_Key_bit(steno_Key_right_z);
}

static void load(steno_Dictionary *dictionary) {
  const char *translations[] = {"zone", "deny", "plat", "café", "lot line", "{^ed}", "{^s}", "{.}", "{:speaker:Q}"};
  char *json;
  size_t size;
  FILE *file = open_memstream(&json, &size);
  expect(file, "there's memory for the file");
  for (uint32_t entry = 0; entry < ENTRIES; entry++) {
    fputs(entry == 0 ? "{\"" : ",\n\"", file);
    for (uint32_t at = 0; at < stroke_count(entry); at++) {
      steno_TextOrNone raw = steno_format_stroke(stroke_of(entry, at));
      fprintf(file, "%s%.*s", at == 0 ? "" : "/", (int)raw.value.size, raw.value.data);
      steno_drop_TextOrNone(&raw);
    }
    fprintf(file, "\": \"%s\"", translations[entry % (sizeof translations / sizeof *translations)]);
  }
  fputs("}", file);
  fclose(file);

  double start = seconds();
  steno_NothingOrBadFile loaded = steno_Dictionary_load(dictionary, (steno_Bytes){(const uint8_t *)json, size});
  expect(loaded.kind == steno_NothingOrBadFile_ok, "the dictionary loads");
  printf("Loaded %d entries in %.2f s\n", ENTRIES, seconds() - start);
  free(json);
}

static char display[STROKES * 30];
static size_t display_size;

static void push(steno_Translator *translator, const steno_Dictionary *dictionary, uint32_t keys) {
  steno_EditOrRefusal pushed = steno_Translator_push(translator, dictionary, keys);
  expect(pushed.kind == steno_EditOrRefusal_ok, "each stroke is taken");
  expect((size_t)pushed.ok.erase <= display_size, "an edit stays inside the display");
  display_size -= (size_t)pushed.ok.erase;
  if (pushed.ok.insert.size > 0) memcpy(display + display_size, pushed.ok.insert.data, pushed.ok.insert.size);
  display_size += pushed.ok.insert.size;
  steno_drop_Edit(&pushed.ok);
}

static void run(const steno_Dictionary *dictionary, uint32_t undo_depth, uint32_t folded_key, uint32_t close_up) {
  steno_Translator translator;
  steno_Translator_new(undo_depth, &translator);
  display_size = 0;
  size_t *sizes = malloc(STROKES * sizeof *sizes);
  expect(sizes, "there's memory for the sizes");

  double start = seconds();
  for (uint32_t count = 0; count < STROKES;) {
    uint32_t entry = mix(count) % ENTRIES;
    for (uint32_t at = 0; at < stroke_count(entry) && count < STROKES; at++) {
      sizes[count++] = display_size;
      bool is_folded = entry % 2 == 0 && at + 1 == stroke_count(entry);
      push(&translator, dictionary, stroke_of(entry, at) | (is_folded ? folded_key : 0));
    }
    for (uint32_t left = close_up ? entry % 3 : 0; left > 0 && count < STROKES; left--) {
      sizes[count++] = display_size;
      push(&translator, dictionary, close_up);
      expect(sizes[count - 1] - display_size <= 1, "closing up takes out at most one byte");
    }
  }
  printf("With %u undos%s%s, a stroke took %.1f us\n", undo_depth, folded_key ? " and folds" : "",
         close_up ? " and closing up" : "", (seconds() - start) * 1e6 / STROKES);

  steno_Str text = steno_Translator_text(&translator);
  expect(text.size == display_size && memcmp(text.data, display, text.size) == 0, "the display shows the transcript");
  for (uint32_t undone = 1; undone <= undo_depth; undone++) {
    push(&translator, dictionary, steno_Key_bit(steno_Key_star));
    expect(display_size == sizes[STROKES - undone], "an undo restores the earlier size");
  }

  free(sizes);
  steno_drop_Translator(&translator);
}

int main(void) {
  steno_Dictionary dictionary;
  steno_Dictionary_new(&dictionary);
  load(&dictionary);
  run(&dictionary, 100, 0, 0);
  run(&dictionary, STROKES, 0, 0);

  steno_Bytes key = {(const uint8_t *)"-S", 2}, suffix = {(const uint8_t *)"{^s}", 4};
  expect(steno_Dictionary_add(&dictionary, key, suffix).kind == steno_NothingOrBadEntry_ok, "-S is added");
  run(&dictionary, STROKES, steno_Key_bit(steno_Key_right_s), 0);

  steno_Bytes outline = {(const uint8_t *)"TK-FPS", 6}, command = {(const uint8_t *)"{*!}", 4};
  expect(steno_Dictionary_add(&dictionary, outline, command).kind == steno_NothingOrBadEntry_ok, "{*!} is added");
  run(&dictionary, STROKES, steno_Key_bit(steno_Key_right_s), steno_parse_stroke(outline).value);
  steno_drop_Dictionary(&dictionary);
}
