// Tests what only a C caller sees: the fields of a played bar, who frees what, and running out of
// memory.
#include <stdio.h>
#include <stdlib.h>
#include <string.h>

#include "chord_chart.h"

#define EXPECT(condition)                                             \
  do {                                                                \
    if (!(condition)) {                                               \
      printf("%s:%d: failed: %s\n", __FILE__, __LINE__, #condition);  \
      exit(1);                                                        \
    }                                                                 \
  } while (0)

#define IS_TEXT(text, expected) \
  ((text).size == strlen(expected) && memcmp((text).data, expected, (text).size) == 0)

// Counts the library's blocks, to show that the drop functions free them all.
static long blocks_in_use;

static chord_chart_Bytes bytes(const char *text) {
  return (chord_chart_Bytes){(const uint8_t *)text, strlen(text)};
}

static bool is_note(chord_chart_Note note, chord_chart_Letter letter, int sharps) {
  return note.step.kind == chord_chart_Step_letter && note.step.letter == letter &&
         note.sharps == sharps;
}

static void test_a_transposed_chart_outlives_its_source(void) {
  chord_chart_ChartOrMistake chart = chord_chart_Chart_read(bytes("Key: G\n[Dub]\n|: Am7/G | % :|"));
  EXPECT(chart.kind == chord_chart_ChartOrMistake_ok && blocks_in_use > 0);
  chord_chart_ChartOrRefusal moved = chord_chart_Chart_in_key(&chart.ok, bytes("Ab"));
  chord_chart_drop_Chart(&chart.ok);
  EXPECT(moved.kind == chord_chart_ChartOrRefusal_ok);

  chord_chart_TextOrNone key = chord_chart_Chart_key_name(&moved.ok);
  EXPECT(key.is_some && IS_TEXT(key.value, "Ab"));
  chord_chart_drop_Text(&key.value);

  chord_chart_PlayedBarListOrNone bars = chord_chart_Chart_unfold(&moved.ok, 4);
  EXPECT(bars.is_some && bars.value.size == 4);
  chord_chart_PlayedBar last = bars.value.data[3];
  EXPECT(IS_TEXT(last.section, "Dub") && last.at.line == 3 && last.at.column == 12);
  EXPECT(last.symbols.size == 1 && last.symbols.data[0].kind == chord_chart_Symbol_chord);

  chord_chart_Chord chord = last.symbols.data[0].chord;
  EXPECT(is_note(chord.root, chord_chart_Letter_b, -1) && IS_TEXT(chord.quality, "m7"));
  EXPECT(chord.bass.is_some && is_note(chord.bass.value, chord_chart_Letter_a, -1));

  chord_chart_drop_PlayedBarList(&bars.value);
  chord_chart_drop_Chart(&moved.ok);
}

static void test_a_chart_with_similes_outlives_its_source(void) {
  chord_chart_ChartOrMistake chart = chord_chart_Chart_read(bytes("[Dub] | Am7 | Am7 |"));
  EXPECT(chart.kind == chord_chart_ChartOrMistake_ok);
  chord_chart_Chart rewritten;
  chord_chart_Chart_with_similes(&chart.ok, &rewritten);
  chord_chart_drop_Chart(&chart.ok);

  chord_chart_Text text = chord_chart_Chart_write(&rewritten);
  EXPECT(IS_TEXT(text, "[Dub]\n| Am7 | % |\n"));
  chord_chart_drop_Text(&text);
  chord_chart_drop_Chart(&rewritten);
}

// Only large blocks come from allocate_zeros.
static void test_a_large_chart_gets_similes(void) {
  static char source[2 * 300000 + 1];
  for (size_t i = 0; i + 1 < sizeof source; i++) source[i] = "|C"[i % 2];
  chord_chart_ChartOrMistake chart = chord_chart_Chart_read(bytes(source));
  EXPECT(chart.kind == chord_chart_ChartOrMistake_ok);
  chord_chart_Chart rewritten;
  chord_chart_Chart_with_similes(&chart.ok, &rewritten);
  EXPECT(chord_chart_Chart_played_count(&rewritten) == 300000);
  chord_chart_drop_Chart(&rewritten);
  chord_chart_drop_Chart(&chart.ok);
}

static void test_a_mistake_has_its_kind_and_position(void) {
  chord_chart_ChartOrMistake chart = chord_chart_Chart_read(bytes("|: C |1. F :|\n|3. G |"));
  EXPECT(chart.kind == chord_chart_ChartOrMistake_failed);
  EXPECT(chart.failed.problem == chord_chart_Problem_unreachable_ending);
  EXPECT(chart.failed.at.line == 2 && chart.failed.at.column == 2);
}

static void test_problems_keep_their_values(void) {
  static const chord_chart_Problem in_order[] = {
      chord_chart_Problem_not_utf8,
      chord_chart_Problem_no_bars,
      chord_chart_Problem_unknown_line,
      chord_chart_Problem_unknown_symbol,
      chord_chart_Problem_empty_bar,
      chord_chart_Problem_mixed_notation,
      chord_chart_Problem_empty_section,
      chord_chart_Problem_unknown_key,
      chord_chart_Problem_second_key,
      chord_chart_Problem_late_field,
      chord_chart_Problem_unclosed_repeat,
      chord_chart_Problem_unopened_repeat,
      chord_chart_Problem_stray_count,
      chord_chart_Problem_bad_count,
      chord_chart_Problem_too_many_bars,
      chord_chart_Problem_bad_ending,
      chord_chart_Problem_empty_repeat,
      chord_chart_Problem_unreachable_ending,
      chord_chart_Problem_wrong_count,
      chord_chart_Problem_stray_simile,
      chord_chart_Problem_chords_in_heading,
      chord_chart_Problem_key_in_heading,
      chord_chart_Problem_call_in_repeat,
      chord_chart_Problem_called_ending,
      chord_chart_Problem_bad_heading_count,
      chord_chart_Problem_zero_count,
      chord_chart_Problem_count_splits_repeat,
  };
  for (size_t i = 0; i < sizeof in_order / sizeof *in_order; i++) EXPECT(in_order[i] == i);
}

static void test_running_out_of_memory_can_be_survived(void) {
  static chord_chart_Heap heap = {.limit = 1 << 20};
  static chord_chart_ChartOrMistake chart;
  chord_chart_Bytes source = bytes("|: C :| x4000000000");
  EXPECT(chord_chart_TRY(&heap, chart = chord_chart_Chart_read(source)) == chord_chart_RETURNED);
  EXPECT(chord_chart_TRY(&heap, chord_chart_Chart_unfold(&chart.ok, INT64_MAX)) ==
         chord_chart_OUT_OF_MEMORY);
  chord_chart_free_heap(&heap);
}

static void *allocate(size_t size) {
  blocks_in_use++;
  return malloc(size);
}

static void *allocate_zeros(size_t size) {
  blocks_in_use++;
  return calloc(1, size);
}

static void release(void *block) {
  blocks_in_use--;
  free(block);
}

int main(void) {
  static const chord_chart_Allocator counter = {
      .allocate = allocate,
      .allocate_zeros = allocate_zeros,
      .resize = realloc,
      .release = release,
  };
  chord_chart_use_allocator(&counter);

  test_a_transposed_chart_outlives_its_source();
  test_a_chart_with_similes_outlives_its_source();
  test_a_large_chart_gets_similes();
  test_a_mistake_has_its_kind_and_position();
  test_problems_keep_their_values();
  EXPECT(blocks_in_use == 0);

  test_running_out_of_memory_can_be_survived();
  return 0;
}
