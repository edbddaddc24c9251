// A small caller of the library, in place of the archive program. It reads one chart from a file.
#include <inttypes.h>
#include <stdio.h>
#include <stdlib.h>
#include <string.h>

#include "chord_chart.h"

enum { OK, FAILED, BAD_USAGE };
enum { MAX_PRINTED_BARS = 10000000 };

static const char usage[] =
    "usage: chart bars FILE        print the bars in playing order\n"
    "       chart key KEY FILE     rewrite the chart in a key such as Bb or F#m\n"
    "       chart numbers FILE     rewrite the chart in numbers\n"
    "       chart similes FILE     write % for each bar that's the same as the one before\n";

// The library's text has a size, and no zero byte after it.
static void put(FILE *stream, const char *data, size_t size) {
  if (size > 0) fwrite(data, 1, size, stream);
}

// Returns the file's bytes, which the caller frees, or NULL with errno set.
static uint8_t *read_file(const char *path, size_t *size) {
  FILE *file = fopen(path, "rb");
  if (!file) return NULL;

  uint8_t *data = NULL;
  *size = 0;
  for (size_t capacity = 4096;; capacity *= 2) {
    uint8_t *grown = realloc(data, capacity);
    if (!grown) break;
    data = grown;
    *size += fread(data + *size, 1, capacity - *size, file);
    if (ferror(file)) break;
    if (feof(file)) {
      fclose(file);
      return data;
    }
  }

  free(data);
  fclose(file);
  return NULL;
}

static int report(const char *path, chord_chart_Mistake mistake) {
  chord_chart_Str message = chord_chart_describe_problem(mistake.problem);
  fprintf(stderr, "%s:%" PRId64 ":%" PRId64 ": %.*s\n", path, mistake.at.line, mistake.at.column,
          (int)message.size, message.data);
  return FAILED;
}

// Prints a line for each played bar: its number, its section, where it's written and its chords.
static int print_bars(const char *path, const chord_chart_Chart *chart) {
  chord_chart_PlayedBarListOrNone played = chord_chart_Chart_unfold(chart, MAX_PRINTED_BARS);
  if (!played.is_some) {
    fprintf(stderr, "%s: %" PRId64 " bars are too many to print\n", path,
            chord_chart_Chart_played_count(chart));
    return FAILED;
  }

  for (size_t i = 0; i < played.value.size; i++) {
    const chord_chart_PlayedBar *bar = &played.value.data[i];
    printf("%zu\t", i + 1);
    put(stdout, bar->section.data, bar->section.size);
    printf("\t%" PRId64 ":%" PRId64, bar->at.line, bar->at.column);
    for (size_t j = 0; j < bar->symbols.size; j++) {
      chord_chart_Text name = chord_chart_Symbol_name(&bar->symbols.data[j]);
      putchar(j == 0 ? '\t' : ' ');
      put(stdout, name.data, name.size);
      chord_chart_drop_Text(&name);
    }
    putchar('\n');
  }

  chord_chart_drop_PlayedBarList(&played.value);
  return OK;
}

// Prints a chart and frees it.
static int print_chart(chord_chart_Chart *chart) {
  chord_chart_Text text = chord_chart_Chart_write(chart);
  put(stdout, text.data, text.size);
  chord_chart_drop_Text(&text);
  chord_chart_drop_Chart(chart);
  return OK;
}

// Prints a rewritten chart and frees it, or says why there isn't one.
static int print_rewritten(const char *path, chord_chart_ChartOrRefusal rewritten) {
  if (rewritten.kind == chord_chart_ChartOrRefusal_failed) {
    chord_chart_Str message = chord_chart_describe_refusal(rewritten.failed);
    fprintf(stderr, "%s: %.*s\n", path, (int)message.size, message.data);
    return FAILED;
  }

  return print_chart(&rewritten.ok);
}

int main(int argc, char **argv) {
  bool wants_bars = argc == 3 && strcmp(argv[1], "bars") == 0;
  bool wants_key = argc == 4 && strcmp(argv[1], "key") == 0;
  bool wants_numbers = argc == 3 && strcmp(argv[1], "numbers") == 0;
  bool wants_similes = argc == 3 && strcmp(argv[1], "similes") == 0;
  if (!wants_bars && !wants_key && !wants_numbers && !wants_similes) {
    fputs(usage, stderr);
    return BAD_USAGE;
  }

  const char *path = argv[argc - 1];
  size_t size;
  uint8_t *source = read_file(path, &size);
  if (!source) {
    perror(path);
    return FAILED;
  }

  // The chart keeps its own copy of what it needs.
  chord_chart_ChartOrMistake chart = chord_chart_Chart_read((chord_chart_Bytes){source, size});
  free(source);
  if (chart.kind == chord_chart_ChartOrMistake_failed) return report(path, chart.failed);

  int status;
  if (wants_key) {
    chord_chart_Bytes key = {(const uint8_t *)argv[2], strlen(argv[2])};
    status = print_rewritten(path, chord_chart_Chart_in_key(&chart.ok, key));
  } else if (wants_numbers) {
    status = print_rewritten(path, chord_chart_Chart_in_numbers(&chart.ok));
  } else if (wants_similes) {
    chord_chart_Chart rewritten;
    chord_chart_Chart_with_similes(&chart.ok, &rewritten);
    status = print_chart(&rewritten);
  } else {
    status = print_bars(path, &chart.ok);
  }
  chord_chart_drop_Chart(&chart.ok);

  if (fflush(stdout) != 0 || ferror(stdout)) {
    perror("standard output");
    return FAILED;
  }
  return status;
}
