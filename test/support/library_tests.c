// Tests the library as C sees it.
//
//   library_tests          the edges of the integer types, and damaged files
//   library_tests ROWS     a table of that many rows, with the time that it takes

#include "fits.h"

#include <stdio.h>
#include <stdlib.h>
#include <string.h>
#include <time.h>

#define CHECK(condition)                                                      \
  do {                                                                        \
    if (!(condition)) {                                                       \
      fprintf(stderr, "%s:%d: failed: %s\n", __FILE__, __LINE__, #condition); \
      exit(1);                                                                \
    }                                                                         \
  } while (0)

static const fits_Shape one = {.kind = fits_Shape_fixed, .fixed = 1};

static fits_Text text(const char *string) { return (fits_Text){string, strlen(string), 0}; }

static void *allocate(size_t count, size_t size) {
  void *memory = calloc(count, size);
  CHECK(memory);
  return memory;
}

// Returns a file that has just this table. The caller frees its data.
static fits_U8List file_of(fits_Table table) {
  fits_U8ListOrProblem primary = fits_write_primary((fits_CardSlice){NULL, 0});
  fits_U8ListOrProblem written = fits_write_table(&table);
  CHECK(primary.kind == fits_U8ListOrProblem_ok && written.kind == fits_U8ListOrProblem_ok);
  CHECK(primary.ok.size == 2880 && written.ok.size % 2880 == 0);

  fits_U8List file = {allocate(2880 + written.ok.size, 1), 2880 + written.ok.size, 0};
  memcpy(file.data, primary.ok.data, 2880);
  memcpy(file.data + 2880, written.ok.data, written.ok.size);
  fits_drop_U8List(&primary.ok);
  fits_drop_U8List(&written.ok);
  return file;
}

static fits_Table table_in(fits_U8List file) {
  fits_TableOrProblem read = fits_read_table((fits_Bytes){file.data, file.size}, 2880, INT64_MAX);
  CHECK(read.kind == fits_TableOrProblem_ok);
  return read.ok;
}

static void test_extreme_integers(void) {
  int64_t whole[] = {INT64_MIN, INT64_MAX, 0};
  uint64_t counts[] = {UINT64_MAX, 0, 0};
  bool missing[] = {false, false, true};
  fits_Column columns[] = {
      {.name = text("SIGNED"), .shape = one, .missing = {missing, 3, 0},
       .values = {.kind = fits_Values_integers, .integers = {whole, 3, 0}}},
      {.name = text("COUNT"), .shape = one, .missing = {missing, 3, 0},
       .values = {.kind = fits_Values_unsigned, .unsigned_ = {counts, 3, 0}}},
  };
  fits_U8List file = file_of((fits_Table){.rows = 3, .columns = {columns, 2, 0}});
  fits_Table table = table_in(file);

  fits_Column *back = table.columns.data;
  CHECK(back[0].values.kind == fits_Values_integers);
  CHECK(!memcmp(back[0].values.integers.data, whole, sizeof whole));
  for (int i = 0; i < 2; i++) CHECK(!memcmp(back[i].missing.data, missing, sizeof missing));

  fits_IntOrNone found = fits_find_column(&table, (fits_Str){"count", 5});
  CHECK(found.is_some && found.value == 1);
  fits_U64ListOrProblem exact = fits_to_unsigned(&back[1]);
  CHECK(exact.kind == fits_U64ListOrProblem_ok && !memcmp(exact.ok.data, counts, sizeof counts));
  fits_F64ListOrProblem rounded = fits_to_reals(&back[1]);
  CHECK(rounded.kind == fits_F64ListOrProblem_failed);
  CHECK(rounded.failed.reason == fits_Reason_out_of_range);

  fits_drop_Problem(&rounded.failed);
  fits_drop_U64List(&exact.ok);
  fits_drop_Table(&table);
  free(file.data);
}

static void test_chosen_marker(void) {
  int64_t readings[] = {10, 0, 200};
  bool missing[] = {false, true, false};
  fits_Column column = {.shape = one, .missing = {missing, 3, 0},
                        .values = {.kind = fits_Values_integers, .integers = {readings, 3, 0}},
                        .marker = {.is_some = true, .value = -999}};
  fits_Table source = {.rows = 3, .columns = {&column, 1, 0}};
  fits_U8List file = file_of(source);
  CHECK(!memcmp(file.data + 5760, "\x00\x0a\xfc\x19\x00\xc8", 6));

  fits_Table table = table_in(file);
  fits_Column *back = table.columns.data;
  CHECK(!memcmp(back->values.integers.data, readings, sizeof readings));
  CHECK(!memcmp(back->missing.data, missing, sizeof missing) && !back->marker.is_some);

  column.marker.value = 200;
  fits_U8ListOrProblem clash = fits_write_table(&source);
  CHECK(clash.kind == fits_U8ListOrProblem_failed);
  CHECK(clash.failed.reason == fits_Reason_marker_in_use);

  fits_drop_Problem(&clash.failed);
  fits_drop_Table(&table);
  free(file.data);
}

// Returns a small file that has lists, texts, bits, an offset, a marker and a continued string.
static fits_U8List varied_file(void) {
  int64_t lengths[] = {1, 3}, ones[] = {1, 1}, numbers[] = {40000, 0, 7, 65535};
  bool flags[] = {false, true, false, false};
  fits_Text names[] = {text("Sun"), text(""), text("Cas A"), text("M1")};
  fits_Shape lists = {.kind = fits_Shape_lists, .lists = {lengths, 2, 0}};
  fits_Shape pair = {.kind = fits_Shape_fixed, .fixed = 2};
  fits_Column columns[] = {
      {.shape = lists, .missing = {flags, 4, 0},
       .values = {.kind = fits_Values_integers, .integers = {numbers, 4, 0}}},
      {.shape = lists, .values = {.kind = fits_Values_bits, .bits = {flags, 4, 0}}},
      {.shape = pair, .values = {.kind = fits_Values_bits, .bits = {flags, 4, 0}}},
      {.shape = pair, .values = {.kind = fits_Values_texts, .texts = {names, 4, 0}}},
      {.shape = {.kind = fits_Shape_lists, .lists = {ones, 2, 0}},
       .values = {.kind = fits_Values_texts, .texts = {names, 2, 0}}},
      {.shape = pair, .values = {.kind = fits_Values_scaled, .scaled = {{numbers, 4, 0}, 0.5, 3}}},
  };
  fits_Card card = {.keyword = text("NOTE"), .value = {.kind = fits_Value_text, .text = text("R&")}};
  return file_of((fits_Table){.cards = {&card, 1, 0}, .rows = 2, .columns = {columns, 6, 0}});
}

// Describes the table, and selects from each column in turn. A column's description has to agree
// with a selection of no rows.
static void select_each(fits_Bytes file, bool is_readable) {
  fits_DescriptionOrProblem described = fits_describe_table(file, 2880);
  if (described.kind == fits_DescriptionOrProblem_failed) {
    CHECK(!is_readable);
    fits_drop_Problem(&described.failed);
    return;
  }

  fits_RowRange ranges[] = {{described.ok.rows, described.ok.rows}, {1, described.ok.rows}};
  for (size_t i = 0; i < described.ok.columns.size; i++) {
    fits_ColumnChoice choice = {.kind = fits_ColumnChoice_number, .number = i + 1};
    bool is_refused = described.ok.columns.data[i].contents.kind == fits_Contents_refused;
    for (size_t count = 0; count <= (described.ok.rows ? 2 : 0); count++) {
      fits_TableOrProblem read = fits_read_selection(file, 2880, (fits_ColumnChoiceSlice){&choice, 1},
                                                     (fits_RowRangeSlice){ranges, count}, 200000);
      bool is_read = read.kind == fits_TableOrProblem_ok;
      if (is_readable) CHECK(is_read);
      if (is_refused || count == 0) CHECK(is_read == !is_refused);
      if (is_read) fits_drop_Table(&read.ok);
      else fits_drop_Problem(&read.failed);
    }
  }
  fits_drop_Description(&described.ok);
}

// A panic would abort this program. Returns whether the table could still be read.
static bool survives(fits_U8List file) {
  fits_TableOrProblem read = fits_read_table((fits_Bytes){file.data, file.size}, 2880, 100000);
  select_each((fits_Bytes){file.data, file.size}, read.kind == fits_TableOrProblem_ok);
  if (read.kind == fits_TableOrProblem_failed) {
    fits_drop_Problem(&read.failed);
    return false;
  }

  fits_U8ListOrProblem again = fits_write_table(&read.ok);
  if (again.kind == fits_U8ListOrProblem_ok) fits_drop_U8List(&again.ok);
  else fits_drop_Problem(&again.failed);
  fits_drop_Table(&read.ok);
  return true;
}

// Changes each byte of the table in turn, to each character that has a meaning somewhere in it.
static void test_damaged_files(void) {
  static const uint8_t damage[] = "\x01\x80\xff 019-.'&/(,LXBIJKAEDCMPQ";  // It ends with a zero.
  fits_U8List file = varied_file();
  int read = 0, refused = 0;
  for (size_t at = 2880; at < file.size; at++) {
    uint8_t original = file.data[at];

    // The inside of a long run of padding is all alike.
    if (!memcmp(file.data + at - 24, file.data + at - 23, 24)) continue;
    for (size_t i = 0; i < sizeof damage; i++) {
      file.data[at] = damage[i];
      if (survives(file)) read++;
      else refused++;
    }
    file.data[at] = original;
  }

  CHECK(read > 1000 && refused > 1000);
  free(file.data);
}

// Each row has a time, and a list of up to 15 readings, some of them missing.
static void test_large_table(size_t rows) {
  int64_t *times = allocate(rows, 8), *lengths = allocate(rows, 8), *powers = allocate(rows, 15 * 8);
  bool *missing = allocate(rows, 15);
  size_t total = 0;
  for (size_t row = 0; row < rows; row++) {
    times[row] = INT64_C(1799366400000000001) + (int64_t)row * 1000003;
    lengths[row] = row % 16;
    for (int i = 0; i < lengths[row]; i++, total++) {
      missing[total] = total % 1001 == 0;
      powers[total] = missing[total] ? 0 : total * 2654435761u % 4294967291u;
    }
  }

  fits_Column columns[] = {
      {.shape = one, .values = {.kind = fits_Values_integers, .integers = {times, rows, 0}}},
      {.shape = {.kind = fits_Shape_lists, .lists = {lengths, rows, 0}},
       .values = {.kind = fits_Values_integers, .integers = {powers, total, 0}},
       .missing = {missing, total, 0}},
  };
  clock_t start = clock();
  fits_U8List file = file_of((fits_Table){.rows = rows, .columns = {columns, 2, 0}});
  clock_t written = clock();
  fits_Table table = table_in(file);
  printf("%zu values in %zu bytes: written in %.2f s, and read in %.2f s\n", rows + total, file.size,
         (double)(written - start) / CLOCKS_PER_SEC, (double)(clock() - written) / CLOCKS_PER_SEC);

  fits_Column *back = table.columns.data;
  CHECK(back[0].values.integers.size == rows && back[1].values.integers.size == total);
  CHECK(!memcmp(back[0].values.integers.data, times, rows * 8));
  CHECK(!memcmp(back[1].shape.lists.data, lengths, rows * 8));
  CHECK(!memcmp(back[1].values.integers.data, powers, total * 8));
  CHECK(!memcmp(back[1].missing.data, missing, total));

  fits_drop_Table(&table);
  free(file.data);
  free(times);
  free(lengths);
  free(powers);
  free(missing);
}

int main(int count, char **arguments) {
  if (count == 2) {
    test_large_table(strtoull(arguments[1], NULL, 10));
  } else {
    test_extreme_integers();
    test_chosen_marker();
    test_damaged_files();
  }
}
