// What the recorder's files offer each other. A function that returns false has already said why,
// on standard error.

#ifndef RECORDER_H
#define RECORDER_H

#include "fits.h"

#include <string.h>

// What the recorder exits with.
typedef enum { status_ok = 0, status_problem = 1, status_wrong_form = 2 } Status;

// ---- calls.c: calling the library, and reporting problems ----

// The library reads a caller's text in place, as long as its capacity is 0.
static inline fits_Text text(const char *string) { return (fits_Text){string, strlen(string), 0}; }

// The arguments for printf's "%.*s", since the library's text has no zero byte after it.
#define PRINTED(string) (int)(string).size, (string).size ? (string).data : ""

// A heap holds the results of the library's calls, until fits_free_heap frees them all.
fits_Heap new_heap(void);

// A call stops if it runs out of memory or is given text that isn't UTF-8. Without fits_TRY, that
// would end the program.
#define CALL(heap, ...) has_returned(fits_TRY(heap, __VA_ARGS__))
bool has_returned(fits_TryStatus status);

bool explain(fits_Heap *heap, const fits_Problem *problem, fits_Text *message);

// These two always return false.
bool report(fits_Heap *heap, const fits_Problem *problem);
bool report_errno(const char *path);

// ---- reading.c: finding and reading tables, in a file that may be cut back meanwhile ----

// A file is mapped, so it's only fetched where it's read, and may be larger than the memory.
typedef struct {
  int descriptor;
  fits_Bytes bytes;
} File;

// The part that a walk through a file has got to. It starts as {0}.
typedef struct {
  int64_t start, end;
  bool is_table;
  int64_t tables;  // How many binary tables there have been, including this part.
} Walk;

// This has to be called before any file is read.
void catch_cut_files(void);

bool open_file(const char *path, File *file);
void close_file(const File *file);

bool visit_tables(const char *path, bool visit(const File *, Walk));
bool find_table(const File *file, int64_t number, Walk *walk);
bool is_whole(int descriptor, const char *path);

bool read_table(fits_Heap *heap, const File *file, Walk at, fits_Table *table);
bool read_description(fits_Heap *heap, const File *file, Walk at, fits_Description *description);
bool read_selection(fits_Heap *heap, const File *file, Walk at, fits_ColumnChoiceSlice columns,
                    fits_RowRangeSlice rows, fits_Table *table);

// ---- saving.c: adding a whole table to a file, or else nothing ----

// This has to be called before anything is saved or printed.
void catch_size_limit(void);

bool encode_table(fits_Heap *heap, const fits_Table *table, fits_U8List *bytes);
bool save_table(const char *path, const fits_U8List *table);

// ---- record.c: building a table from a receiver's readings ----

bool record(const char *path, const char *source);

// ---- printing.c: printing tables and their descriptions ----

void show_table(const fits_Table *table, int64_t start);
bool show_file(const char *path);
bool list_file(const char *path);

// ---- request.c: parsing the arguments that choose a selection ----

// What to say of a number that has the right form, but doesn't fit in 64 bits.
typedef struct {
  fits_Text name;
  const char *complaint;  // This follows the name, and is NULL if every number fits.
} TooLarge;

typedef struct {
  int64_t table;
  bool has_all_columns, has_all_rows;
  fits_ColumnChoice *columns;
  fits_RowRange *ranges;
  size_t column_count, range_count;
  fits_IntOrNone marker;
  TooLarge too_large;  // The last that was parsed.
} Request;

// The marker may be NULL. Whatever the status is, the caller has to free the request.
Status parse_request(const char *table, const char *columns, const char *rows, const char *marker,
                     Request *request);
void free_request(Request *request);

// ---- selection.c: showing or extracting that selection ----

// Adds the selection to the file at `out`, or prints it if that's NULL.
bool select_from(const char *path, Request *request, const char *out);

#endif
