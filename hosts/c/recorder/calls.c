// Calls the library in a way that can't end the program, and reports problems.

#include "recorder.h"

#include <stdio.h>
#include <unistd.h>

// Without a limit, the system could kill the program before any allocation failed.
fits_Heap new_heap(void) {
  return (fits_Heap){.limit = (size_t)sysconf(_SC_PHYS_PAGES) / 2 * (size_t)sysconf(_SC_PAGESIZE)};
}

bool has_returned(fits_TryStatus status) {
  if (status == fits_RETURNED) return true;
  const char *reason = status == fits_OUT_OF_MEMORY ? "not enough memory" : fits_stopped();
  fprintf(stderr, "recorder: %s\n", reason);
  return false;
}

bool explain(fits_Heap *heap, const fits_Problem *problem, fits_Text *message) {
  return CALL(heap, *message = fits_Problem_message(problem));
}

bool report(fits_Heap *heap, const fits_Problem *problem) {
  fits_Text message;
  if (!explain(heap, problem, &message)) return false;
  fprintf(stderr, "recorder: %.*s\n", PRINTED(message));
  return false;
}

bool report_errno(const char *path) {
  perror(path);
  return false;
}
