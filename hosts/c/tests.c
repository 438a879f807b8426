// Tests the library from C, through its header.
#include <stdio.h>
#include <stdlib.h>
#include <string.h>

#include "steno.h"

#define EXPECT(condition) expect(condition, #condition, __LINE__)

static void expect(bool is_true, const char *condition, int line) {
  if (is_true) return;
  fprintf(stderr, "tests.c:%d: expected %s\n", line, condition);
  exit(1);
}

static steno_Bytes bytes(const char *text) { return (steno_Bytes){(const uint8_t *)text, strlen(text)}; }

static void test_keys_make_a_stroke(void) {
  uint32_t keys = steno_Key_bit(steno_Key_left_k) | steno_Key_bit(steno_Key_a) | steno_Key_bit(steno_Key_right_t);
  EXPECT(steno_parse_stroke(bytes("KAT")).value == keys);
  EXPECT(!steno_parse_stroke(bytes("\xff")).is_some);
  EXPECT(!steno_format_stroke(0).is_some);
  EXPECT(!steno_format_stroke(1u << 23).is_some);
}

static void test_every_stroke_reads_back_from_its_raw_form(void) {
  for (uint32_t keys = 1; keys < 1u << 23; keys++) {
    steno_TextOrNone raw = steno_format_stroke(keys);
    EXPECT(raw.is_some);
    steno_U32OrNone read = steno_parse_stroke((steno_Bytes){(const uint8_t *)raw.value.data, raw.value.size});
    EXPECT(read.is_some && read.value == keys);
    steno_drop_TextOrNone(&raw);
  }
}

int main(void) {
  test_keys_make_a_stroke();
  test_every_stroke_reads_back_from_its_raw_form();
}
