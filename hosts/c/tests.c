// Tests the library from C, through its header.
#include <stdio.h>
#include <stdlib.h>
#include <string.h>

#include "steno.h"

#define EXPECT(condition) expect(condition, #condition, __LINE__)

static void expect(bool is_true, const char *condition, int line) {
  if (is_true) return;
  fprintf(stderr, "tests.c:%d: expected %s\n", line, condition);
  exit(1);
}

static steno_Bytes bytes(const char *text) { return (steno_Bytes){(const uint8_t *)text, strlen(text)}; }

static bool is_text(const char *data, size_t size, const char *expected) {
  return size == strlen(expected) && (size == 0 || memcmp(data, expected, size) == 0);
}

static steno_EditOrRefusal push(steno_Translator *translator, const steno_Dictionary *dictionary, const char *raw) {
  return steno_Translator_push(translator, dictionary, steno_parse_stroke(bytes(raw)).value);
}

static bool is_edit(steno_EditOrRefusal pushed, int64_t erase, const char *insert) {
  if (pushed.kind != steno_EditOrRefusal_ok) return false;
  bool is_same = pushed.ok.erase == erase && is_text(pushed.ok.insert.data, pushed.ok.insert.size, insert);
  steno_drop_Edit(&pushed.ok);
  return is_same;
}

static bool is_refusal(steno_EditOrRefusal pushed, steno_Refusal refusal) {
  return pushed.kind == steno_EditOrRefusal_failed && pushed.failed == refusal;
}

static void test_edits_revise_undo_and_stop_at_final_text(void) {
  steno_Dictionary dictionary;
  steno_Dictionary_new(&dictionary);
  steno_Bytes file = bytes("{\"TKPHAOEU\": \"deny\", \"-D\": \"{^ed}\"}");
  EXPECT(steno_Dictionary_load(&dictionary, file).kind == steno_NothingOrBadFile_ok);
  EXPECT(steno_Dictionary_add(&dictionary, bytes("KA/TPAEU"), bytes("café")).kind == steno_NothingOrBadEntry_ok);

  steno_Translator translator;
  steno_Translator_new(10, &translator);
  EXPECT(is_refusal(push(&translator, &dictionary, "*"), steno_Refusal_nothing_to_undo));
  EXPECT(is_edit(push(&translator, &dictionary, "TKPHAOEU"), 0, "Deny"));
  EXPECT(is_edit(push(&translator, &dictionary, "-D"), 1, "ied"));
  EXPECT(steno_Translator_declare_final(&translator, 6).kind == steno_NothingOrBadPosition_ok);
  EXPECT(is_edit(push(&translator, &dictionary, "KA"), 0, " KA"));
  EXPECT(is_edit(push(&translator, &dictionary, "TPAEU"), 2, "café"));
  EXPECT(is_edit(push(&translator, &dictionary, "*"), 5, "KA"));
  EXPECT(is_edit(push(&translator, &dictionary, "*"), 3, ""));
  EXPECT(is_refusal(push(&translator, &dictionary, "*"), steno_Refusal_text_is_final));

  steno_Str text = steno_Translator_text(&translator);
  EXPECT(is_text(text.data, text.size, "Denied") && steno_Translator_final_size(&translator) == 6);
  steno_drop_Translator(&translator);
  steno_drop_Dictionary(&dictionary);
}

// Each of these has to come back as a failure. A parameter of a narrower type would abort instead.
static void test_bad_input_does_not_abort(void) {
  steno_Dictionary dictionary;
  steno_Dictionary_new(&dictionary);
  steno_NothingOrBadEntry added = steno_Dictionary_add(&dictionary, bytes("KAT"), bytes("\xff"));
  EXPECT(added.kind == steno_NothingOrBadEntry_failed && added.failed == steno_BadEntry_not_utf8);
  steno_NothingOrBadFile loaded = steno_Dictionary_load(&dictionary, bytes("{\"KAT\": \"\xff\"}"));
  EXPECT(loaded.kind == steno_NothingOrBadFile_failed && loaded.failed.kind == steno_BadFile_malformed);
  steno_drop_BadFile(&loaded.failed);

  steno_Translator translator;
  steno_Translator_new(UINT32_MAX, &translator);
  EXPECT(is_refusal(steno_Translator_push(&translator, &dictionary, 0), steno_Refusal_not_a_stroke));
  EXPECT(is_refusal(steno_Translator_push(&translator, &dictionary, UINT32_MAX), steno_Refusal_not_a_stroke));
  EXPECT(steno_Translator_declare_final(&translator, INT64_MIN).kind == steno_NothingOrBadPosition_failed);
  EXPECT(steno_Translator_declare_final(&translator, INT64_MAX).kind == steno_NothingOrBadPosition_failed);
  steno_drop_Translator(&translator);
  steno_drop_Dictionary(&dictionary);
}

static void test_keys_make_a_stroke(void) {
  uint32_t keys = steno_Key_bit(steno_Key_left_k) | steno_Key_bit(steno_Key_a) | steno_Key_bit(steno_Key_right_t);
  EXPECT(steno_parse_stroke(bytes("KAT")).value == keys);
  EXPECT(!steno_parse_stroke(bytes("\xff")).is_some);
  EXPECT(!steno_format_stroke(0).is_some);
  EXPECT(!steno_format_stroke(1u << 23).is_some);
}

static void test_every_stroke_reads_back_from_its_raw_form(void) {
  for (uint32_t keys = 1; keys < 1u << 23; keys++) {
    steno_TextOrNone raw = steno_format_stroke(keys);
    EXPECT(raw.is_some);
    steno_U32OrNone read = steno_parse_stroke((steno_Bytes){(const uint8_t *)raw.value.data, raw.value.size});
    EXPECT(read.is_some && read.value == keys);
    steno_drop_TextOrNone(&raw);
  }
}

int main(void) {
  test_edits_revise_undo_and_stop_at_final_text();
  test_bad_input_does_not_abort();
  test_keys_make_a_stroke();
  test_every_stroke_reads_back_from_its_raw_form();
}
