// Prints tables for `show`, and their descriptions for `columns`.

#include "recorder.h"

#include <inttypes.h>
#include <stdio.h>

// ---- Showing ----

static void show_card(const fits_Card *card) {
  const fits_Value *value = &card->value;
  printf("%.*s: ", PRINTED(card->keyword));
  switch (value->kind) {
    case fits_Value_undefined: printf("(undefined)"); break;
    case fits_Value_logical: printf("%c", value->logical ? 'T' : 'F'); break;
    case fits_Value_integer: printf("%" PRId64, value->integer); break;
    case fits_Value_real: printf("%.15g", value->real); break;
    case fits_Value_text: printf("%.*s", PRINTED(value->text)); break;
    case fits_Value_numeral: printf("%.*s", PRINTED(value->numeral)); break;
    case fits_Value_commentary: printf("%.*s", PRINTED(value->commentary)); break;
    case fits_Value_malformed: printf("(malformed)"); break;
  }
  printf("\n");
}

static void show_value(const fits_Column *column, size_t i) {
  const fits_Values *values = &column->values;
  if (column->missing.data[i]) {
    printf("-");
    return;
  }

  switch (values->kind) {
    case fits_Values_integers: printf("%" PRId64, values->integers.data[i]); break;
    case fits_Values_unsigned: printf("%" PRIu64, values->unsigned_.data[i]); break;
    case fits_Values_scaled:
      printf("%.15g", values->scaled.zero + values->scaled.scale * values->scaled.stored.data[i]);
      break;
    case fits_Values_reals: printf("%.15g", values->reals.data[i]); break;
    case fits_Values_complex:
      printf("%.15g%+.15gi", values->complex_.data[i].real, values->complex_.data[i].imaginary_);
      break;
    case fits_Values_logicals: printf("%c", values->logicals.data[i] ? 'T' : 'F'); break;
    case fits_Values_bits: printf("%d", values->bits.data[i]); break;
    case fits_Values_texts: printf("\"%.*s\"", PRINTED(values->texts.data[i])); break;
  }
}

// Prints a column on one line. A row that can hold several values is in brackets.
static void show_column(const fits_Column *column, int64_t rows) {
  const fits_Shape *shape = &column->shape;
  bool is_fixed = shape->kind == fits_Shape_fixed, is_single = is_fixed && shape->fixed == 1;
  printf("%.*s (%.*s):", PRINTED(column->name), PRINTED(column->unit));

  // A file can declare any number of rows that hold nothing.
  if (is_fixed && shape->fixed == 0) rows = 0;

  size_t next = 0;
  for (int64_t row = 0; row < rows; row++) {
    int64_t count = is_fixed ? shape->fixed : shape->lists.data[row];
    printf(is_single ? " " : " [");
    for (int64_t i = 0; i < count; i++) {
      if (i > 0) printf(" ");
      show_value(column, next++);
    }
    if (!is_single) printf("]");
  }
  printf("\n");
}

void show_table(const fits_Table *table, int64_t start) {
  printf("A table of %" PRId64 " rows, at byte %" PRId64 "\n", table->rows, start);
  for (size_t i = 0; i < table->cards.size; i++) show_card(&table->cards.data[i]);
  for (size_t i = 0; i < table->columns.size; i++) show_column(&table->columns.data[i], table->rows);
}

static bool show_whole(const File *file, Walk at) {
  fits_Heap heap = new_heap();
  fits_Table table;
  bool is_read = read_table(&heap, file, at, &table);
  if (is_read) show_table(&table, at.start);
  fits_free_heap(&heap);
  return is_read;
}

bool show_file(const char *path) { return visit_tables(path, show_whole); }

// ---- Describing ----

static void list_cells(const fits_Cells *cells) {
  static const char *const kinds[] = {
      [fits_Kind_integers] = "integers", [fits_Kind_scaled] = "scaled",
      [fits_Kind_reals] = "reals",       [fits_Kind_complex] = "complex",
      [fits_Kind_logicals] = "logicals", [fits_Kind_bits] = "bits",
      [fits_Kind_texts] = "texts",
  };
  if (cells->count.is_some) printf("%s, %" PRId64 " a row\n", kinds[cells->kind], cells->count.value);
  else printf("%s, lists\n", kinds[cells->kind]);
}

// Returns whether every column can be read.
static bool list_columns(fits_Heap *heap, const fits_Description *description) {
  bool are_good = true;
  for (size_t i = 0; i < description->columns.size; i++) {
    const fits_ColumnDescription *column = &description->columns.data[i];
    bool is_good = column->contents.kind == fits_Contents_readable;
    fits_Text message = {0};
    if (!is_good && !explain(heap, &column->contents.refused, &message)) return false;

    printf("%zu %.*s (%.*s): ", i + 1, PRINTED(column->name), PRINTED(column->unit));
    if (is_good) list_cells(&column->contents.readable);
    else printf("%.*s\n", PRINTED(message));
    are_good &= is_good;
  }
  return are_good;
}

static bool list_table(const File *file, Walk at) {
  fits_Heap heap = new_heap();
  fits_Description table;
  bool is_good = read_description(&heap, file, at, &table);
  if (is_good) {
    printf("Table %" PRId64 ": %" PRId64 " rows, at byte %" PRId64 "\n", at.tables, table.rows,
           at.start);
    is_good = list_columns(&heap, &table);
  }
  fits_free_heap(&heap);
  return is_good;
}

bool list_file(const char *path) { return visit_tables(path, list_table); }
