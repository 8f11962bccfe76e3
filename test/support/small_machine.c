// Linked into a program under test with -Wl,--wrap=sysconf, this stands in for a machine of 512 MB,
// half of which is in use. Like Linux, it grants every request, and kills a program that takes more
// than there is. So a program that has no limit of its own fails without taking gigabytes.

#include "fits.h"

#include <malloc.h>
#include <signal.h>
#include <stdio.h>
#include <stdlib.h>
#include <unistd.h>

static const size_t machine_size = 512 << 20;
static size_t held;

long __real_sysconf(int name);

long __wrap_sysconf(int name) {
  if (name != _SC_PHYS_PAGES) return __real_sysconf(name);
  return (long)machine_size / __real_sysconf(_SC_PAGESIZE);
}

static void *hold(void *block) {
  held += malloc_usable_size(block);
  if (held > machine_size / 2) {
    fprintf(stderr, "small machine: killed for holding %zu bytes\n", held);
    raise(SIGKILL);
  }
  return block;
}

static void *let_go(void *block) {
  held -= malloc_usable_size(block);
  return block;
}

static void *allocate(size_t size) { return hold(malloc(size)); }
static void *allocate_zeros(size_t size) { return hold(calloc(size, 1)); }
static void *resize(void *block, size_t size) { return hold(realloc(let_go(block), size)); }
static void release(void *block) { free(let_go(block)); }

__attribute__((constructor)) static void watch_memory(void) {
  static const fits_Allocator allocator = {allocate, allocate_zeros, resize, release};
  fits_use_allocator(&allocator);
}
