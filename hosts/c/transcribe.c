// A small transcript program. It reads strokes in raw form from standard input, in place of a
// keyboard, and keeps a display by applying the library's edits.
//
// The word "final" among the strokes declares all the text so far final. No edit can reach that
// text, so it's printed straight away. The rest is printed when the input ends.
#include <stdio.h>
#include <stdlib.h>
#include <string.h>

#include "steno.h"

enum { UNDO_DEPTH = 100 };

typedef struct {
  char *data;
  size_t size, capacity;
} Buffer;

static void append(Buffer *buffer, const char *data, size_t size) {
  if (size == 0) return;
  if (size > buffer->capacity - buffer->size) {
    buffer->capacity = 2 * (buffer->size + size);
    buffer->data = realloc(buffer->data, buffer->capacity);
    if (!buffer->data) {
      fputs("out of memory\n", stderr);
      exit(1);
    }
  }
  memcpy(buffer->data + buffer->size, data, size);
  buffer->size += size;
}

static steno_Bytes bytes(const Buffer *buffer) { return (steno_Bytes){(const uint8_t *)buffer->data, buffer->size}; }

static bool read_file(const char *path, Buffer *contents) {
  FILE *file = fopen(path, "rb");
  if (!file) return false;
  char chunk[4096];
  for (size_t size; (size = fread(chunk, 1, sizeof chunk, file)) > 0;) append(contents, chunk, size);
  bool is_read = !ferror(file);
  fclose(file);
  return is_read;
}

// A reporter's dictionary often has commands for other software, so those only get a warning.
static bool load(steno_Dictionary *dictionary, const char *path) {
  Buffer file = {0};
  if (!read_file(path, &file)) {
    perror(path);
    free(file.data);
    return false;
  }
  steno_RefusedEntryListOrBadFile loaded = steno_Dictionary_load_lossy(dictionary, bytes(&file));
  free(file.data);

  if (loaded.kind == steno_RefusedEntryListOrBadFile_failed) {
    fprintf(stderr, "%s: %.*s\n", path, (int)loaded.failed.malformed.size, loaded.failed.malformed.data);
    steno_drop_BadFile(&loaded.failed);
    return false;
  }
  for (size_t i = 0; i < loaded.ok.size; i++) {
    steno_Text outline = loaded.ok.data[i].outline;
    steno_Str why = steno_BadEntry_message(loaded.ok.data[i].problem);
    fprintf(stderr, "%s: left out %.*s: %.*s\n", path, (int)outline.size, outline.data, (int)why.size, why.data);
  }
  steno_drop_RefusedEntryList(&loaded.ok);
  return true;
}

// Reads the next word, which ends at a blank or a slash. Returns false at the end of the input.
static bool read_word(Buffer *word) {
  word->size = 0;
  for (int next; (next = getchar()) != EOF;) {
    char c = (char)next;
    if (c == '\0' || !strchr(" \t\r\n/", c)) append(word, &c, 1);
    else if (word->size > 0) break;
  }
  return word->size > 0;
}

// `display` has the text that isn't final yet.
static void print_and_clear(Buffer *display) {
  if (display->size > 0) fwrite(display->data, 1, display->size, stdout);
  fflush(stdout);
  display->size = 0;
}

// Returns false if a word of the input wasn't a stroke, though it carries on to the end.
static bool transcribe(const steno_Dictionary *dictionary) {
  steno_Translator translator;
  steno_Translator_new(UNDO_DEPTH, &translator);
  Buffer word = {0}, display = {0};
  bool is_all_read = true;

  while (read_word(&word)) {
    if (word.size == 5 && memcmp(word.data, "final", 5) == 0) {
      steno_Translator_declare_final(&translator, (int64_t)steno_Translator_text(&translator).size);
      print_and_clear(&display);
      continue;
    }

    steno_U32OrNone keys = steno_parse_stroke(bytes(&word));
    if (!keys.is_some) {
      fprintf(stderr, "%.*s: not a stroke\n", (int)word.size, word.data);
      is_all_read = false;
      continue;
    }

    steno_EditOrRefusal pushed = steno_Translator_push(&translator, dictionary, keys.value);
    if (pushed.kind == steno_EditOrRefusal_failed) {
      steno_Str why = steno_Refusal_message(pushed.failed);
      fprintf(stderr, "%.*s: %.*s\n", (int)word.size, word.data, (int)why.size, why.data);
      continue;
    }
    display.size -= (size_t)pushed.ok.erase;
    append(&display, pushed.ok.insert.data, pushed.ok.insert.size);
    steno_drop_Edit(&pushed.ok);
  }

  append(&display, "\n", 1);
  print_and_clear(&display);
  free(word.data);
  free(display.data);
  steno_drop_Translator(&translator);
  return is_all_read;
}

int main(int argc, char **argv) {
  if (argc < 2) {
    fputs("usage: transcribe DICTIONARY.json... < STROKES\n", stderr);
    return 2;
  }

  steno_Dictionary dictionary;
  steno_Dictionary_new(&dictionary);
  bool is_ok = true;
  for (int i = 1; i < argc && is_ok; i++) is_ok = load(&dictionary, argv[i]);
  is_ok = is_ok && transcribe(&dictionary);
  steno_drop_Dictionary(&dictionary);

  if (ferror(stdin) || ferror(stdout)) {
    fputs("couldn't read the strokes or write the transcript\n", stderr);
    return 1;
  }
  return is_ok ? 0 : 1;
}
