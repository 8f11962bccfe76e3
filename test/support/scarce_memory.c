// Linked into a program under test, this stands in for a machine with little memory. It refuses any
// block of the library's that's larger than $LARGEST_BLOCK, and all but the first $BLOCKS of them.

#include "fits.h"

#include <stdlib.h>

static size_t largest_block, blocks_left;

static bool grant(size_t size) {
  if (size > largest_block || blocks_left == 0) return false;
  blocks_left--;
  return true;
}

static void *allocate(size_t size) { return grant(size) ? malloc(size) : NULL; }
static void *allocate_zeros(size_t size) { return grant(size) ? calloc(size, 1) : NULL; }
static void *resize(void *block, size_t size) { return grant(size) ? realloc(block, size) : NULL; }

static size_t limit(const char *name) {
  const char *setting = getenv(name);
  return setting ? strtoull(setting, NULL, 10) : SIZE_MAX;
}

__attribute__((constructor)) static void ration_memory(void) {
  static const fits_Allocator allocator = {allocate, allocate_zeros, resize, free};
  largest_block = limit("LARGEST_BLOCK");
  blocks_left = limit("BLOCKS");
  fits_use_allocator(&allocator);
}
