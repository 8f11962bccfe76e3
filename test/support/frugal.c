// Linked into a program under test with -Wl,--wrap=malloc,--wrap=calloc,--wrap=realloc, this kills
// it once all that it and the library have ever asked for comes to 20 MB.

#include <signal.h>
#include <stdio.h>
#include <stdlib.h>

void *__real_malloc(size_t size);
void *__real_calloc(size_t count, size_t size);
void *__real_realloc(void *block, size_t size);

static void count_bytes(size_t size) {
  static size_t total;
  total += size;
  if (total < 20000000) return;
  fprintf(stderr, "frugal: killed for asking for %zu bytes\n", total);
  raise(SIGKILL);
}

void *__wrap_malloc(size_t size) {
  count_bytes(size);
  return __real_malloc(size);
}

void *__wrap_calloc(size_t count, size_t size) {
  count_bytes(count * size);
  return __real_calloc(count, size);
}

void *__wrap_realloc(void *block, size_t size) {
  count_bytes(size);
  return __real_realloc(block, size);
}
