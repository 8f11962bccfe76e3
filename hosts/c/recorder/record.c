// Records a scan from a pretend receiver. A real receiver's readings would take the place of these.

#include "recorder.h"

enum { samples = 4, max_peaks = 3 };

static bool encode_scan(fits_Heap *heap, const char *source, fits_U8List *bytes) {
  // The third sample was lost, and each sample has its own number of peaks.
  int64_t nanoseconds[samples], power[samples], peak_counts[samples], peaks[samples * max_peaks];
  bool lost[samples];
  size_t peak_total = 0;
  for (int i = 0; i < samples; i++) {
    nanoseconds[i] = INT64_C(1799366400000000001) + i * INT64_C(250000000);
    power[i] = 40000 + 1500 * i;
    lost[i] = i == 2;
    peak_counts[i] = lost[i] ? 0 : i % max_peaks + 1;
    for (int peak = 0; peak < peak_counts[i]; peak++) peaks[peak_total++] = 120 + 7 * i + peak;
  }

  fits_Shape one = {.kind = fits_Shape_fixed, .fixed = 1};
  fits_Column columns[] = {
      {.name = text("TIME"),
       .unit = text("ns"),
       .shape = one,
       .values = {.kind = fits_Values_integers, .integers = {nanoseconds, samples, 0}}},
      {.name = text("POWER"),
       .unit = text("adu"),
       .shape = one,
       .values = {.kind = fits_Values_integers, .integers = {power, samples, 0}},
       .missing = {lost, samples, 0}},
      {.name = text("PEAKS"),
       .unit = text("chan"),
       .shape = {.kind = fits_Shape_lists, .lists = {peak_counts, samples, 0}},
       .values = {.kind = fits_Values_integers, .integers = {peaks, peak_total, 0}}},
  };
  fits_Card cards[] = {
      {.keyword = text("OBJECT"), .value = {.kind = fits_Value_text, .text = text(source)}},
      {.keyword = text("RESTFRQ"),
       .value = {.kind = fits_Value_real, .real = 1420405751.768},
       .comment = text("[Hz] the hydrogen line")},
  };
  fits_Table table = {.cards = {cards, 2, 0}, .rows = samples, .columns = {columns, 3, 0}};
  return encode_table(heap, &table, bytes);
}

bool record(const char *path, const char *source) {
  fits_Heap heap = new_heap();
  fits_U8List scan;
  bool saved = encode_scan(&heap, source, &scan) && save_table(path, &scan);
  fits_free_heap(&heap);
  return saved;
}
