// Adds a table to the end of a file. If it can't finish, it leaves the file as it was.

#include "recorder.h"

#include <fcntl.h>
#include <signal.h>
#include <stdio.h>
#include <sys/file.h>
#include <unistd.h>

// ---- Writing ----

bool encode_table(fits_Heap *heap, const fits_Table *table, fits_U8List *bytes) {
  fits_U8ListOrProblem written;
  if (!CALL(heap, written = fits_write_table(table))) return false;
  if (written.kind == fits_U8ListOrProblem_failed) return report(heap, &written.failed);
  *bytes = written.ok;
  return true;
}

static bool write_all(int file, const char *path, const fits_U8List *bytes) {
  for (size_t done = 0; done < bytes->size;) {
    ssize_t count = write(file, bytes->data + done, bytes->size - done);
    if (count < 0) return report_errno(path);
    done += (size_t)count;
  }
  return true;
}

static bool write_primary(int file, const char *path) {
  fits_Heap heap = new_heap();
  fits_U8ListOrProblem primary;
  bool saved = CALL(&heap, primary = fits_write_primary((fits_CardSlice){NULL, 0})) &&
               (primary.kind == fits_U8ListOrProblem_ok || report(&heap, &primary.failed)) &&
               write_all(file, path, &primary.ok);
  fits_free_heap(&heap);
  return saved;
}

// A file server may only report a failed write when the file is closed. Closing a copy brings that
// out while the file is still open and locked.
static bool flush(int file, const char *path) {
  int copy = dup(file);
  return (copy >= 0 && close(copy) == 0) || report_errno(path);
}

// ---- Taking a save back ----

// A write that's past a limit on file size then fails, as it does on a full disk.
void catch_size_limit(void) { signal(SIGXFSZ, SIG_IGN); }

// The file that a save is under way in, or else -1, and the size that it had before.
static volatile sig_atomic_t unfinished_file = -1;
static volatile off_t size_before;

static bool take_back(void) {
  return unfinished_file < 0 || ftruncate(unfinished_file, size_before) == 0;
}

static void take_back_and_end(int signal_number) {
  take_back();
  signal(signal_number, SIG_DFL);
  raise(signal_number);
}

static bool would_end_program(int signal_number) {
  switch (signal_number) {
    case SIGCHLD: case SIGCONT: case SIGURG: case SIGWINCH: return false;
    case SIGTSTP: case SIGTTIN: case SIGTTOU: return false;
  }

  struct sigaction action;
  return sigaction(signal_number, NULL, &action) == 0 && action.sa_handler == SIG_DFL;
}

// A signal such as Ctrl-C's still ends the program, but not with part of a table in the file.
static void start_save(int file, off_t size) {
  size_before = size;
  unfinished_file = file;
  for (int number = 1; number < NSIG; number++) {
    if (would_end_program(number)) signal(number, take_back_and_end);
  }
}

// ---- Saving ----

// A table that's after a broken part could never be found. So this doesn't add to a file that has
// one, and takes back what it wrote if it can't finish.
static bool lock_and_append(int file, const char *path, const fits_U8List *table) {
  // Another recorder waits here until this one has closed the file.
  off_t size = flock(file, LOCK_EX) == 0 ? lseek(file, 0, SEEK_END) : -1;
  if (size < 0) return report_errno(path);
  if (!is_whole(file, path)) return false;

  start_save(file, size);
  bool saved = (size > 0 || write_primary(file, path)) && write_all(file, path, table) &&
               flush(file, path);
  if (!saved && !take_back()) perror(path);
  unfinished_file = -1;
  return saved;
}

// If standard error is closed, the file mustn't take its number, or it would get the messages.
static int open_log(const char *path) {
  int file = open(path, O_RDWR | O_APPEND | O_CREAT, 0666);
  if (file != STDERR_FILENO) return file;
  int moved = dup(file);
  close(file);
  return moved;
}

bool save_table(const char *path, const fits_U8List *table) {
  int file = open_log(path);
  if (file < 0) return report_errno(path);
  bool saved = lock_and_append(file, path, table);
  close(file);
  return saved;
}
