// A small recorder, to start your own from. It keeps the receiver and the files, and leaves the
// format to the library.
//
//   recorder record FILE SOURCE                    adds a scan from a pretend receiver to the file
//   recorder columns FILE                          describes each table's columns
//   recorder show FILE                             prints each table in the file
//   recorder show FILE TABLE COLUMNS ROWS          prints a selection from one table
//   recorder extract FILE TABLE COLUMNS ROWS OUT [MARKER]
//                                                  adds that selection to OUT, which may be FILE
//
// TABLE counts binary tables from 1. COLUMNS is like TIME,3 and ROWS is like 7,10-12, or either is
// `all`. MARKER is like -999, and marks the gaps in each column of plain integers.

#include "recorder.h"

#include <errno.h>
#include <inttypes.h>
#include <stdio.h>
#include <stdlib.h>

enum { samples = 4, max_peaks = 3 };

// A keyword such as TFORM999 has room for only three digits.
enum { max_columns = 999 };

enum { card_size = 80 };

// What the recorder exits with.
typedef enum { status_ok = 0, status_problem = 1, status_wrong_form = 2 } Status;

// ---- Recording ----

static bool encode_scan(fits_Heap *heap, const char *source, fits_U8List *bytes) {
  // The third sample was lost, and each sample has its own number of peaks.
  int64_t nanoseconds[samples], power[samples], peak_counts[samples], peaks[samples * max_peaks];
  bool lost[samples];
  size_t peak_total = 0;
  for (int i = 0; i < samples; i++) {
    nanoseconds[i] = INT64_C(1799366400000000001) + i * INT64_C(250000000);
    power[i] = 40000 + 1500 * i;
    lost[i] = i == 2;
    peak_counts[i] = lost[i] ? 0 : i % max_peaks + 1;
    for (int peak = 0; peak < peak_counts[i]; peak++) peaks[peak_total++] = 120 + 7 * i + peak;
  }

  fits_Shape one = {.kind = fits_Shape_fixed, .fixed = 1};
  fits_Column columns[] = {
      {.name = text("TIME"),
       .unit = text("ns"),
       .shape = one,
       .values = {.kind = fits_Values_integers, .integers = {nanoseconds, samples, 0}}},
      {.name = text("POWER"),
       .unit = text("adu"),
       .shape = one,
       .values = {.kind = fits_Values_integers, .integers = {power, samples, 0}},
       .missing = {lost, samples, 0}},
      {.name = text("PEAKS"),
       .unit = text("chan"),
       .shape = {.kind = fits_Shape_lists, .lists = {peak_counts, samples, 0}},
       .values = {.kind = fits_Values_integers, .integers = {peaks, peak_total, 0}}},
  };
  fits_Card cards[] = {
      {.keyword = text("OBJECT"), .value = {.kind = fits_Value_text, .text = text(source)}},
      {.keyword = text("RESTFRQ"),
       .value = {.kind = fits_Value_real, .real = 1420405751.768},
       .comment = text("[Hz] the hydrogen line")},
  };
  fits_Table table = {.cards = {cards, 2, 0}, .rows = samples, .columns = {columns, 3, 0}};
  return encode_table(heap, &table, bytes);
}

static bool record(const char *path, const char *source) {
  fits_Heap heap = new_heap();
  fits_U8List scan;
  bool saved = encode_scan(&heap, source, &scan) && save_table(path, &scan);
  fits_free_heap(&heap);
  return saved;
}

// ---- Showing ----

static void show_card(const fits_Card *card) {
  const fits_Value *value = &card->value;
  printf("%.*s: ", PRINTED(card->keyword));
  switch (value->kind) {
    case fits_Value_undefined: printf("(undefined)"); break;
    case fits_Value_logical: printf("%c", value->logical ? 'T' : 'F'); break;
    case fits_Value_integer: printf("%" PRId64, value->integer); break;
    case fits_Value_real: printf("%.15g", value->real); break;
    case fits_Value_text: printf("%.*s", PRINTED(value->text)); break;
    case fits_Value_numeral: printf("%.*s", PRINTED(value->numeral)); break;
    case fits_Value_commentary: printf("%.*s", PRINTED(value->commentary)); break;
    case fits_Value_malformed: printf("(malformed)"); break;
  }
  printf("\n");
}

static void show_value(const fits_Column *column, size_t i) {
  const fits_Values *values = &column->values;
  if (column->missing.data[i]) {
    printf("-");
    return;
  }

  switch (values->kind) {
    case fits_Values_integers: printf("%" PRId64, values->integers.data[i]); break;
    case fits_Values_unsigned: printf("%" PRIu64, values->unsigned_.data[i]); break;
    case fits_Values_scaled:
      printf("%.15g", values->scaled.zero + values->scaled.scale * values->scaled.stored.data[i]);
      break;
    case fits_Values_reals: printf("%.15g", values->reals.data[i]); break;
    case fits_Values_complex:
      printf("%.15g%+.15gi", values->complex_.data[i].real, values->complex_.data[i].imaginary_);
      break;
    case fits_Values_logicals: printf("%c", values->logicals.data[i] ? 'T' : 'F'); break;
    case fits_Values_bits: printf("%d", values->bits.data[i]); break;
    case fits_Values_texts: printf("\"%.*s\"", PRINTED(values->texts.data[i])); break;
  }
}

// Prints a column on one line. A row that can hold several values is in brackets.
static void show_column(const fits_Column *column, int64_t rows) {
  const fits_Shape *shape = &column->shape;
  bool is_fixed = shape->kind == fits_Shape_fixed, is_single = is_fixed && shape->fixed == 1;
  printf("%.*s (%.*s):", PRINTED(column->name), PRINTED(column->unit));

  // A file can declare any number of rows that hold nothing.
  if (is_fixed && shape->fixed == 0) rows = 0;

  size_t next = 0;
  for (int64_t row = 0; row < rows; row++) {
    int64_t count = is_fixed ? shape->fixed : shape->lists.data[row];
    printf(is_single ? " " : " [");
    for (int64_t i = 0; i < count; i++) {
      if (i > 0) printf(" ");
      show_value(column, next++);
    }
    if (!is_single) printf("]");
  }
  printf("\n");
}

static void show_table(const fits_Table *table, int64_t start) {
  printf("A table of %" PRId64 " rows, at byte %" PRId64 "\n", table->rows, start);
  for (size_t i = 0; i < table->cards.size; i++) show_card(&table->cards.data[i]);
  for (size_t i = 0; i < table->columns.size; i++) show_column(&table->columns.data[i], table->rows);
}

static bool show_whole(const File *file, Walk at) {
  fits_Heap heap = new_heap();
  fits_Table table;
  bool is_read = read_table(&heap, file, at, &table);
  if (is_read) show_table(&table, at.start);
  fits_free_heap(&heap);
  return is_read;
}

// ---- Describing ----

static void list_cells(const fits_Cells *cells) {
  static const char *const kinds[] = {
      [fits_Kind_integers] = "integers", [fits_Kind_scaled] = "scaled",
      [fits_Kind_reals] = "reals",       [fits_Kind_complex] = "complex",
      [fits_Kind_logicals] = "logicals", [fits_Kind_bits] = "bits",
      [fits_Kind_texts] = "texts",
  };
  if (cells->count.is_some) printf("%s, %" PRId64 " a row\n", kinds[cells->kind], cells->count.value);
  else printf("%s, lists\n", kinds[cells->kind]);
}

// Returns whether every column can be read.
static bool list_columns(fits_Heap *heap, const fits_Description *description) {
  bool are_good = true;
  for (size_t i = 0; i < description->columns.size; i++) {
    const fits_ColumnDescription *column = &description->columns.data[i];
    bool is_good = column->contents.kind == fits_Contents_readable;
    fits_Text message = {0};
    if (!is_good && !explain(heap, &column->contents.refused, &message)) return false;

    printf("%zu %.*s (%.*s): ", i + 1, PRINTED(column->name), PRINTED(column->unit));
    if (is_good) list_cells(&column->contents.readable);
    else printf("%.*s\n", PRINTED(message));
    are_good &= is_good;
  }
  return are_good;
}

static bool list_table(const File *file, Walk at) {
  fits_Heap heap = new_heap();
  fits_Description table;
  bool is_good = read_description(&heap, file, at, &table);
  if (is_good) {
    printf("Table %" PRId64 ": %" PRId64 " rows, at byte %" PRId64 "\n", at.tables, table.rows,
           at.start);
    is_good = list_columns(&heap, &table);
  }
  fits_free_heap(&heap);
  return is_good;
}

// ---- Selecting ----

// What to say of a number that has the right form, but doesn't fit in 64 bits.
typedef struct {
  fits_Text name;
  const char *complaint;  // This follows the name, and is NULL if every number fits.
} TooLarge;

typedef struct {
  int64_t table;
  bool has_all_columns, has_all_rows;
  fits_ColumnChoice *columns;
  fits_RowRange *ranges;
  size_t column_count, range_count;
  fits_IntOrNone marker;
  TooLarge too_large;  // The last that was parsed.
} Request;

static const char digits[] = "0123456789";

static int64_t to_number(const char *start, TooLarge if_too_large, Request *request) {
  errno = 0;
  int64_t number = strtoll(start, NULL, 10);
  if (errno == ERANGE) request->too_large = if_too_large;
  return number;
}

// Moves `at` past the digits that are there, and returns false if there are none.
static bool parse_number(const char **at, int64_t *number, Request *request) {
  fits_Text written = {*at, strspn(*at, digits), 0};
  if (written.size == 0) return false;
  TooLarge if_too_large = {written, ": no file has a table, a column or a row with that number"};
  *number = to_number(*at, if_too_large, request);
  *at += written.size;
  return true;
}

static bool parse_column(const char *item, const char *end, Request *request) {
  fits_ColumnChoice *choice = &request->columns[request->column_count++];
  if (item + strspn(item, digits) == end) {
    choice->kind = fits_ColumnChoice_number;
    return parse_number(&item, &choice->number, request);
  }

  *choice = (fits_ColumnChoice){.kind = fits_ColumnChoice_name, .name = {item, end - item, 0}};
  return true;
}

static bool parse_range(const char *item, const char *end, Request *request) {
  fits_RowRange *range = &request->ranges[request->range_count++];
  if (!parse_number(&item, &range->first, request)) return false;
  range->last = range->first;
  if (item == end) return true;
  return *item++ == '-' && parse_number(&item, &range->last, request) && item == end;
}

static bool parse_list(const char *list, bool parse_item(const char *, const char *, Request *),
                       Request *request) {
  if (!*list) return true;
  for (const char *item = list, *end;; item = end + 1) {
    end = item + strcspn(item, ",");
    if (!parse_item(item, end, request)) return false;
    if (!*end) return true;
  }
}

static bool parse_marker(const char *marker, Request *request) {
  const char *start = marker + (*marker == '-');
  if (!*start || start[strspn(start, digits)]) return false;
  TooLarge if_too_large = {text("MARKER"), " has to fit in a signed 64-bit number"};
  request->marker.is_some = true;
  request->marker.value = to_number(marker, if_too_large, request);
  return true;
}

// Returns whether the arguments have the right form. The marker is parsed first, so that any other
// number that's too large is named in its place.
static bool parse_arguments(const char *table, const char *columns, const char *rows,
                            const char *marker, Request *request) {
  request->has_all_columns = !strcmp(columns, "all");
  request->has_all_rows = !strcmp(rows, "all");
  return (!marker || parse_marker(marker, request)) &&
         parse_number(&table, &request->table, request) && !*table &&
         (request->has_all_columns || parse_list(columns, parse_column, request)) &&
         (request->has_all_rows || parse_list(rows, parse_range, request));
}

// The marker may be NULL. Whatever the status is, the caller has to free the request.
static Status parse_request(const char *table, const char *columns, const char *rows,
                            const char *marker, Request *request) {
  // A list has no more items than characters, unless it's `all`.
  *request = (Request){.columns = calloc(strlen(columns) + max_columns, sizeof *request->columns),
                       .ranges = calloc(strlen(rows) + 1, sizeof *request->ranges)};
  if (!request->columns || !request->ranges) {
    perror("recorder");
    return status_problem;
  }

  if (!parse_arguments(table, columns, rows, marker, request)) return status_wrong_form;

  const TooLarge *too_large = &request->too_large;
  if (too_large->complaint) {
    fprintf(stderr, "recorder: %.*s%s\n", PRINTED(too_large->name), too_large->complaint);
    return status_problem;
  }
  return status_ok;
}

static void free_request(Request *request) {
  free(request->columns);
  free(request->ranges);
}

// Puts the table's own columns and rows in place of `all`.
static bool expand_all(const File *file, Walk at, Request *request) {
  if (!request->has_all_columns && !request->has_all_rows) return true;

  fits_Heap heap = new_heap();
  fits_Description table;
  bool is_read = read_description(&heap, file, at, &table);
  if (is_read && request->has_all_columns) {
    for (size_t i = 0; i < table.columns.size; i++) {
      request->columns[i] = (fits_ColumnChoice){.kind = fits_ColumnChoice_number, .number = i + 1};
    }
    request->column_count = table.columns.size;
  }
  if (is_read && request->has_all_rows && table.rows > 0) {
    request->ranges[request->range_count++] = (fits_RowRange){1, table.rows};
  }
  fits_free_heap(&heap);
  return is_read;
}

static bool read_request(fits_Heap *heap, const File *file, Request *request, Walk *at,
                         fits_Table *table) {
  if (!find_table(file, request->table, at) || !expand_all(file, *at, request)) return false;
  fits_ColumnChoiceSlice columns = {request->columns, request->column_count};
  fits_RowRangeSlice rows = {request->ranges, request->range_count};
  return read_selection(heap, file, *at, columns, rows, table);
}

static void give_marker(fits_Table *table, fits_IntOrNone marker) {
  for (size_t i = 0; i < table->columns.size; i++) {
    fits_Column *column = &table->columns.data[i];
    if (column->values.kind == fits_Values_integers || column->values.kind == fits_Values_unsigned) {
      column->marker = marker;
    }
  }
}

// The library refuses to write a malformed card, and the club can't mend an observatory's file.
static bool encode_well_formed(fits_Heap *heap, const fits_Table *table, fits_U8List *bytes) {
  fits_Table kept = *table;
  kept.cards = (fits_CardList){calloc(table->cards.size + 1, sizeof(fits_Card)), 0, 0};
  if (!kept.cards.data) return report_errno("recorder");
  for (size_t i = 0; i < table->cards.size; i++) {
    const fits_Card *card = &table->cards.data[i];
    if (card->value.kind != fits_Value_malformed) kept.cards.data[kept.cards.size++] = *card;
  }

  bool is_encoded = encode_table(heap, &kept, bytes);
  free(kept.cards.data);
  return is_encoded;
}

// Prints the card as its file has it, since its keyword may be blank, repeated or renumbered.
static void report_left_out(const fits_U8List *card) {
  char line[card_size + 1] = {0};
  size_t size = card_size;
  while (size > 0 && card->data[size - 1] == ' ') size--;
  for (size_t i = 0; i < size; i++) {
    line[i] = card->data[i] >= ' ' && card->data[i] <= '~' ? card->data[i] : '?';
  }
  fprintf(stderr, "recorder: left out a malformed card: %s\n", line);
}

// OUT isn't opened until all of its new bytes are ready, so a refusal can't even create it.
static bool extract(fits_Heap *heap, fits_Table *table, fits_IntOrNone marker, const char *out) {
  give_marker(table, marker);
  fits_U8List bytes;
  if (!encode_well_formed(heap, table, &bytes) || !save_table(out, &bytes)) return false;

  for (size_t i = 0; i < table->cards.size; i++) {
    const fits_Value *value = &table->cards.data[i].value;
    if (value->kind == fits_Value_malformed) report_left_out(&value->malformed);
  }
  return true;
}

// Adds the selection to the file at `out`, or prints it if that's NULL.
static bool select_from(const char *path, Request *request, const char *out) {
  File file;
  if (!open_file(path, &file)) return false;

  fits_Heap heap = new_heap();
  fits_Table table;
  Walk at;
  bool is_done = read_request(&heap, &file, request, &at, &table);
  close_file(&file);

  if (is_done && out) is_done = extract(&heap, &table, request->marker, out);
  else if (is_done) show_table(&table, at.start);
  fits_free_heap(&heap);
  return is_done;
}

// ---- Commands ----

static const char usage[] =
    "usage: recorder record FILE SOURCE\n"
    "       recorder columns FILE\n"
    "       recorder show FILE\n"
    "       recorder show FILE TABLE COLUMNS ROWS\n"
    "       recorder extract FILE TABLE COLUMNS ROWS OUT [MARKER]\n"
    "TABLE counts from 1. COLUMNS is like TIME,3 and ROWS is like 7,10-12, or either is all.\n"
    "MARKER is like -999.\n";

static Status status_of(bool is_done) { return is_done ? status_ok : status_problem; }

// The arguments are FILE, TABLE, COLUMNS and ROWS.
static Status run_selection(char **arguments, const char *out, const char *marker) {
  Request request;
  Status status = parse_request(arguments[1], arguments[2], arguments[3], marker, &request);
  if (status == status_ok) status = status_of(select_from(arguments[0], &request, out));
  free_request(&request);
  return status;
}

// The arguments are those after the command's name.
static Status run(const char *command, int count, char **arguments) {
  if (!strcmp(command, "record") && count == 2) {
    return status_of(record(arguments[0], arguments[1]));
  }
  if (!strcmp(command, "columns") && count == 1) {
    return status_of(visit_tables(arguments[0], list_table));
  }
  if (!strcmp(command, "show") && count == 1) {
    return status_of(visit_tables(arguments[0], show_whole));
  }
  if (!strcmp(command, "show") && count == 4) return run_selection(arguments, NULL, NULL);
  if (!strcmp(command, "extract") && (count == 5 || count == 6)) {
    return run_selection(arguments, arguments[4], count == 6 ? arguments[5] : NULL);
  }
  return status_wrong_form;
}

int main(int count, char **arguments) {
  catch_cut_files();
  catch_size_limit();

  Status status = count > 1 ? run(arguments[1], count - 2, arguments + 2) : status_wrong_form;
  if (status == status_wrong_form) fputs(usage, stderr);

  // A command hasn't succeeded if what it printed was lost.
  if (fflush(stdout) != 0 || ferror(stdout)) {
    perror("standard output");
    return status_problem;
  }
  return status;
}
