// Linked into a program under test with -Wl,--wrap=lseek, this stands in for another recorder. Once
// the program has asked for a file's size $CUT_AFTER times, it cuts $CUT_FILE to $CUT_TO bytes.

#include <stdlib.h>
#include <unistd.h>

off_t __real_lseek(int descriptor, off_t offset, int whence);

off_t __wrap_lseek(int descriptor, off_t offset, int whence) {
  static int calls;
  off_t found = __real_lseek(descriptor, offset, whence);
  if (++calls == atoi(getenv("CUT_AFTER")) && truncate(getenv("CUT_FILE"), atol(getenv("CUT_TO")))) {
    abort();
  }
  return found;
}
