// Writes a table to a file, and reads it back.

#include "fits.h"

#include <inttypes.h>
#include <stdio.h>
#include <stdlib.h>

static const char path[] = "out/power.fits";

static void refused(const fits_Problem *problem) {
  fits_Text message = fits_Problem_message(problem);
  fprintf(stderr, "%.*s\n", (int)message.size, message.data);
  exit(1);
}

static void file_failed(void) {
  perror(path);
  exit(1);
}

static void save(FILE *file, fits_U8ListOrProblem bytes) {
  if (bytes.kind == fits_U8ListOrProblem_failed) refused(&bytes.failed);
  if (fwrite(bytes.ok.data, 1, bytes.ok.size, file) < bytes.ok.size) file_failed();
  fits_drop_U8List(&bytes.ok);
}

int main(void) {
  // There are three rows, and the second reading was lost.
  int64_t readings[] = {40000, 0, 44500};
  bool lost[] = {false, true, false};
  fits_Column power = {.name = {.data = "POWER", .size = 5},
                       .shape = {.kind = fits_Shape_fixed, .fixed = 1},
                       .values = {.kind = fits_Values_integers, .integers = {readings, 3, 0}},
                       .missing = {lost, 3, 0}};
  fits_Table table = {.rows = 3, .columns = {&power, 1, 0}};

  // A file is a primary header, and then any number of tables.
  FILE *file = fopen(path, "w+b");
  if (!file) file_failed();
  save(file, fits_write_primary((fits_CardSlice){NULL, 0}));
  save(file, fits_write_table(&table));

  // This one has three blocks, and its table starts at the second.
  uint8_t bytes[3 * fits_block_size];
  if (fseek(file, 0, SEEK_SET) != 0 || fread(bytes, sizeof bytes, 1, file) != 1) file_failed();
  fclose(file);
  int64_t start = fits_block_size, max_values = 1000;
  fits_TableOrProblem back = fits_read_table((fits_Bytes){bytes, sizeof bytes}, start, max_values);
  if (back.kind == fits_TableOrProblem_failed) refused(&back.failed);

  const fits_Column *column = &back.ok.columns.data[0];
  for (int64_t row = 0; row < back.ok.rows; row++) {
    if (column->missing.data[row]) puts("missing");
    else printf("%" PRId64 "\n", column->values.integers.data[row]);
  }
  fits_drop_Table(&back.ok);
}
