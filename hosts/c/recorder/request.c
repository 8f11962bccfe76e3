// Parses the arguments TABLE, COLUMNS, ROWS and MARKER.

#include "recorder.h"

#include <errno.h>
#include <stdio.h>
#include <stdlib.h>

// A keyword such as TFORM999 has room for only three digits.
enum { max_columns = 999 };

static const char digits[] = "0123456789";

static int64_t to_number(const char *start, TooLarge if_too_large, Request *request) {
  errno = 0;
  int64_t number = strtoll(start, NULL, 10);
  if (errno == ERANGE) request->too_large = if_too_large;
  return number;
}

// Moves `at` past the digits that are there, and returns false if there are none.
static bool parse_number(const char **at, int64_t *number, Request *request) {
  fits_Text written = {*at, strspn(*at, digits), 0};
  if (written.size == 0) return false;
  TooLarge if_too_large = {written, ": no file has a table, a column or a row with that number"};
  *number = to_number(*at, if_too_large, request);
  *at += written.size;
  return true;
}

static bool parse_column(const char *item, const char *end, Request *request) {
  fits_ColumnChoice *choice = &request->columns[request->column_count++];
  if (item + strspn(item, digits) == end) {
    choice->kind = fits_ColumnChoice_number;
    return parse_number(&item, &choice->number, request);
  }

  *choice = (fits_ColumnChoice){.kind = fits_ColumnChoice_name, .name = {item, end - item, 0}};
  return true;
}

static bool parse_range(const char *item, const char *end, Request *request) {
  fits_RowRange *range = &request->ranges[request->range_count++];
  if (!parse_number(&item, &range->first, request)) return false;
  range->last = range->first;
  if (item == end) return true;
  return *item++ == '-' && parse_number(&item, &range->last, request) && item == end;
}

static bool parse_list(const char *list, bool parse_item(const char *, const char *, Request *),
                       Request *request) {
  if (!*list) return true;
  for (const char *item = list, *end;; item = end + 1) {
    end = item + strcspn(item, ",");
    if (!parse_item(item, end, request)) return false;
    if (!*end) return true;
  }
}

static bool parse_marker(const char *marker, Request *request) {
  const char *start = marker + (*marker == '-');
  if (!*start || start[strspn(start, digits)]) return false;
  TooLarge if_too_large = {text("MARKER"), " has to fit in a signed 64-bit number"};
  request->marker.is_some = true;
  request->marker.value = to_number(marker, if_too_large, request);
  return true;
}

// Returns whether the arguments have the right form. The marker is parsed first, so that any other
// number that's too large is named in its place.
static bool parse_arguments(const char *table, const char *columns, const char *rows,
                            const char *marker, Request *request) {
  request->has_all_columns = !strcmp(columns, "all");
  request->has_all_rows = !strcmp(rows, "all");
  return (!marker || parse_marker(marker, request)) &&
         parse_number(&table, &request->table, request) && !*table &&
         (request->has_all_columns || parse_list(columns, parse_column, request)) &&
         (request->has_all_rows || parse_list(rows, parse_range, request));
}

Status parse_request(const char *table, const char *columns, const char *rows,
                     const char *marker, Request *request) {
  // A list has no more items than characters, unless it's `all`.
  *request = (Request){.columns = calloc(strlen(columns) + max_columns, sizeof *request->columns),
                       .ranges = calloc(strlen(rows) + 1, sizeof *request->ranges)};
  if (!request->columns || !request->ranges) {
    perror("recorder");
    return status_problem;
  }

  if (!parse_arguments(table, columns, rows, marker, request)) return status_wrong_form;

  const TooLarge *too_large = &request->too_large;
  if (too_large->complaint) {
    fprintf(stderr, "recorder: %.*s%s\n", PRINTED(too_large->name), too_large->complaint);
    return status_problem;
  }
  return status_ok;
}

void free_request(Request *request) {
  free(request->columns);
  free(request->ranges);
}
