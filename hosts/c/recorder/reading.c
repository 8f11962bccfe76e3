// Finds and reads the tables in a file, which another recorder may cut back meanwhile.

#include "recorder.h"

#include <fcntl.h>
#include <inttypes.h>
#include <signal.h>
#include <stdio.h>
#include <sys/mman.h>
#include <unistd.h>

// Lists can share their storage, so a small file can stand for any number of values.
static const int64_t max_values = 100000000;

// ---- Mapping a file ----

static bool map_file(int descriptor, const char *path, File *file) {
  off_t size = lseek(descriptor, 0, SEEK_END);
  if (size < 0) return report_errno(path);
  uint8_t *bytes = size ? mmap(NULL, (size_t)size, PROT_READ, MAP_SHARED, descriptor, 0) : NULL;
  if (bytes == MAP_FAILED) return report_errno(path);
  *file = (File){descriptor, {bytes, (size_t)size}};
  return true;
}

static void unmap_file(const File *file) {
  if (file->bytes.size) munmap((void *)file->bytes.data, file->bytes.size);
}

bool open_file(const char *path, File *file) {
  int descriptor = open(path, O_RDONLY);
  if (descriptor < 0) return report_errno(path);
  if (map_file(descriptor, path, file)) return true;
  close(descriptor);
  return false;
}

void close_file(const File *file) {
  unmap_file(file);
  close(file->descriptor);
}

// ---- Noticing a cut ----

static const char cut_back[] = "recorder: the file was cut back or lost while it was being read\n";

// The system sends SIGBUS for a mapped page that's no longer in its file. Only the library reads
// those pages, so this never interrupts stdio or a write, and what's been printed is right.
static void give_up(int signal_number) {
  (void)signal_number;
  fflush(stdout);
  fputs(cut_back, stderr);
  _exit(status_problem);
}

void catch_cut_files(void) { sigaction(SIGBUS, &(struct sigaction){.sa_handler = give_up}, NULL); }

// Returns whether a call that read the file as far as `end` gave a true answer, and says why if it
// didn't. The problem is NULL if the call succeeded.
//
// The rest of the page where a file was cut reads as zeros, with no signal. So an answer or a
// problem only counts if the file still has what was read.
static bool confirm_read(fits_Heap *heap, const File *file, int64_t end,
                         const fits_Problem *problem) {
  if (lseek(file->descriptor, 0, SEEK_END) < end) {
    fputs(cut_back, stderr);
    return false;
  }
  return problem ? report(heap, problem) : true;
}

// ---- The library's four ways to read ----

static bool read_part(fits_Heap *heap, const File *file, int64_t start, fits_Part *part) {
  fits_PartOrProblem read;
  if (!CALL(heap, read = fits_read_part(file->bytes, start))) return false;
  bool is_ok = read.kind == fits_PartOrProblem_ok;
  if (is_ok) *part = read.ok;

  // A part that's refused has no known end, so any of the file may have been read.
  int64_t end = is_ok ? part->end : (int64_t)file->bytes.size;
  return confirm_read(heap, file, end, is_ok ? NULL : &read.failed);
}

bool read_table(fits_Heap *heap, const File *file, Walk at, fits_Table *table) {
  fits_TableOrProblem read;
  if (!CALL(heap, read = fits_read_table(file->bytes, at.start, max_values))) return false;
  bool is_ok = read.kind == fits_TableOrProblem_ok;
  if (is_ok) *table = read.ok;
  return confirm_read(heap, file, at.end, is_ok ? NULL : &read.failed);
}

bool read_description(fits_Heap *heap, const File *file, Walk at,
                      fits_Description *description) {
  fits_DescriptionOrProblem read;
  if (!CALL(heap, read = fits_describe_table(file->bytes, at.start))) return false;
  bool is_ok = read.kind == fits_DescriptionOrProblem_ok;
  if (is_ok) *description = read.ok;
  return confirm_read(heap, file, at.end, is_ok ? NULL : &read.failed);
}

bool read_selection(fits_Heap *heap, const File *file, Walk at,
                    fits_ColumnChoiceSlice columns, fits_RowRangeSlice rows,
                    fits_Table *table) {
  fits_TableOrProblem read;
  if (!CALL(heap, read = fits_read_selection(file->bytes, at.start, columns, rows, max_values))) {
    return false;
  }
  bool is_ok = read.kind == fits_TableOrProblem_ok;
  if (is_ok) *table = read.ok;
  return confirm_read(heap, file, at.end, is_ok ? NULL : &read.failed);
}

// ---- Walking from part to part ----

static bool next_part(const File *file, Walk *walk) {
  fits_Heap heap = new_heap();
  fits_Part part = {0};
  bool is_read = read_part(&heap, file, walk->end, &part);
  if (is_read) {
    bool is_table = part.kind == fits_PartKind_binary_table;
    *walk = (Walk){walk->end, part.end, is_table, walk->tables + is_table};
  }
  fits_free_heap(&heap);
  return is_read;
}

// One bad table doesn't hide the others, as long as its header says where it ends.
bool visit_tables(const char *path, bool visit(const File *, Walk)) {
  File file;
  if (!open_file(path, &file)) return false;

  bool is_read, are_good = true;
  Walk walk = {0};
  do {
    is_read = next_part(&file, &walk);
    if (is_read && walk.is_table) are_good &= visit(&file, walk);
  } while (is_read && (size_t)walk.end < file.bytes.size);
  close_file(&file);
  return is_read && are_good;
}

// Stops at that table, so damage after it doesn't matter.
bool find_table(const File *file, int64_t number, Walk *walk) {
  *walk = (Walk){0};
  do {
    if (!next_part(file, walk)) return false;
    if (walk->is_table && walk->tables == number) return true;
  } while ((size_t)walk->end < file->bytes.size && walk->tables < number);
  fprintf(stderr, "recorder: table %" PRId64 ": the file has no such binary table\n", number);
  return false;
}

// Whether a walk through the file gets to its end.
bool is_whole(int descriptor, const char *path) {
  File file;
  if (!map_file(descriptor, path, &file)) return false;

  Walk walk = {0};
  while ((size_t)walk.end < file.bytes.size && next_part(&file, &walk)) continue;
  unmap_file(&file);
  return (size_t)walk.end == file.bytes.size;
}
