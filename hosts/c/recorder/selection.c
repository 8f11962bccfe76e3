// Reads the selection that a request asks for, and then shows it or extracts it.

#include "recorder.h"

#include <stdio.h>
#include <stdlib.h>

enum { card_size = 80 };

// Puts the table's own columns and rows in place of `all`.
static bool expand_all(const File *file, Walk at, Request *request) {
  if (!request->has_all_columns && !request->has_all_rows) return true;

  fits_Heap heap = new_heap();
  fits_Description table;
  bool is_read = read_description(&heap, file, at, &table);
  if (is_read && request->has_all_columns) {
    for (size_t i = 0; i < table.columns.size; i++) {
      request->columns[i] = (fits_ColumnChoice){.kind = fits_ColumnChoice_number, .number = i + 1};
    }
    request->column_count = table.columns.size;
  }
  if (is_read && request->has_all_rows && table.rows > 0) {
    request->ranges[request->range_count++] = (fits_RowRange){1, table.rows};
  }
  fits_free_heap(&heap);
  return is_read;
}

static bool read_request(fits_Heap *heap, const File *file, Request *request, Walk *at,
                         fits_Table *table) {
  if (!find_table(file, request->table, at) || !expand_all(file, *at, request)) return false;
  fits_ColumnChoiceSlice columns = {request->columns, request->column_count};
  fits_RowRangeSlice rows = {request->ranges, request->range_count};
  return read_selection(heap, file, *at, columns, rows, table);
}

static void give_marker(fits_Table *table, fits_IntOrNone marker) {
  for (size_t i = 0; i < table->columns.size; i++) {
    fits_Column *column = &table->columns.data[i];
    if (column->values.kind == fits_Values_integers || column->values.kind == fits_Values_unsigned) {
      column->marker = marker;
    }
  }
}

// The library refuses to write a malformed card, and the club can't mend an observatory's file.
static bool encode_well_formed(fits_Heap *heap, const fits_Table *table, fits_U8List *bytes) {
  fits_Table kept = *table;
  kept.cards = (fits_CardList){calloc(table->cards.size + 1, sizeof(fits_Card)), 0, 0};
  if (!kept.cards.data) return report_errno("recorder");
  for (size_t i = 0; i < table->cards.size; i++) {
    const fits_Card *card = &table->cards.data[i];
    if (card->value.kind != fits_Value_malformed) kept.cards.data[kept.cards.size++] = *card;
  }

  bool is_encoded = encode_table(heap, &kept, bytes);
  free(kept.cards.data);
  return is_encoded;
}

// Prints the card as its file has it, since its keyword may be blank, repeated or renumbered.
static void report_left_out(const fits_U8List *card) {
  char line[card_size + 1] = {0};
  size_t size = card_size;
  while (size > 0 && card->data[size - 1] == ' ') size--;
  for (size_t i = 0; i < size; i++) {
    line[i] = card->data[i] >= ' ' && card->data[i] <= '~' ? card->data[i] : '?';
  }
  fprintf(stderr, "recorder: left out a malformed card: %s\n", line);
}

// OUT isn't opened until all of its new bytes are ready, so a refusal can't even create it.
static bool extract(fits_Heap *heap, fits_Table *table, fits_IntOrNone marker, const char *out) {
  give_marker(table, marker);
  fits_U8List bytes;
  if (!encode_well_formed(heap, table, &bytes) || !save_table(out, &bytes)) return false;

  for (size_t i = 0; i < table->cards.size; i++) {
    const fits_Value *value = &table->cards.data[i].value;
    if (value->kind == fits_Value_malformed) report_left_out(&value->malformed);
  }
  return true;
}

bool select_from(const char *path, Request *request, const char *out) {
  File file;
  if (!open_file(path, &file)) return false;

  fits_Heap heap = new_heap();
  fits_Table table;
  Walk at;
  bool is_done = read_request(&heap, &file, request, &at, &table);
  close_file(&file);

  if (is_done && out) is_done = extract(&heap, &table, request->marker, out);
  else if (is_done) show_table(&table, at.start);
  fits_free_heap(&heap);
  return is_done;
}
