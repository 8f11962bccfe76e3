// Linked into a program under test with -Wl,--wrap=write,--wrap=close, this upsets a save once
// $AFTER bytes have been written. $MISHAP is a signal's number, or `write` or `close` for that call
// to fail. With $UNHEARD set, standard error is a pipe that nobody reads.

#include <errno.h>
#include <signal.h>
#include <stdbool.h>
#include <stdlib.h>
#include <string.h>
#include <unistd.h>

ssize_t __real_write(int descriptor, const void *bytes, size_t size);
int __real_close(int descriptor);

static size_t written;

static bool is_due(void) { return written == strtoull(getenv("AFTER"), NULL, 10); }
static bool is_mishap(const char *name) { return !strcmp(getenv("MISHAP"), name); }

// Each write is cut short at 1,440 bytes, so that a save has several places to stop.
ssize_t __wrap_write(int descriptor, const void *bytes, size_t size) {
  if (is_due() && is_mishap("write")) {
    errno = ENOSPC;
    return -1;
  }

  ssize_t count = __real_write(descriptor, bytes, size < 1440 ? size : 1440);
  if (count > 0) written += (size_t)count;
  if (is_due() && atoi(getenv("MISHAP"))) raise(atoi(getenv("MISHAP")));
  return count;
}

// A file server may only say that it's full when the file is closed.
int __wrap_close(int descriptor) {
  int status = __real_close(descriptor);
  if (written == 0 || !is_mishap("close")) return status;
  errno = EDQUOT;
  return -1;
}

// Signals start as a user's shell has them, whatever runs the test, apart from $IGNORED.
__attribute__((constructor)) static void prepare(void) {
  for (int number = 1; number < NSIG; number++) signal(number, SIG_DFL);
  if (getenv("IGNORED")) signal(atoi(getenv("IGNORED")), SIG_IGN);

  int ends[2];
  if (!getenv("UNHEARD")) return;
  if (pipe(ends) || dup2(ends[1], STDERR_FILENO) < 0 || __real_close(ends[0])) abort();
}
