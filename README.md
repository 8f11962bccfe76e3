# Radio Observation Tables
This is a library for C programs that reads and writes the header cards and binary tables of FITS
files, so that a radio astronomy club can exchange measurements with observatories. It stores each
column in the narrowest type that changes no value, and it handles continued strings, unsigned
offsets, missing values and variable-length lists. It only turns bytes into values and back, so your
program keeps the receiver and the files.

## Write a table and read it back
Start your own program from this one, which is hosts/c/example.c.

```c
// Writes a table to a file, and reads it back.

#include "fits.h"

#include <inttypes.h>
#include <stdio.h>
#include <stdlib.h>

static const char path[] = "out/power.fits";

static void refused(const fits_Problem *problem) {
  fits_Text message = fits_Problem_message(problem);
  fprintf(stderr, "%.*s\n", (int)message.size, message.data);
  exit(1);
}

static void file_failed(void) {
  perror(path);
  exit(1);
}

static void save(FILE *file, fits_U8ListOrProblem bytes) {
  if (bytes.kind == fits_U8ListOrProblem_failed) refused(&bytes.failed);
  if (fwrite(bytes.ok.data, 1, bytes.ok.size, file) < bytes.ok.size) file_failed();
  fits_drop_U8List(&bytes.ok);
}

int main(void) {
  // There are three rows, and the second reading was lost.
  int64_t readings[] = {40000, 0, 44500};
  bool lost[] = {false, true, false};
  fits_Column power = {.name = {.data = "POWER", .size = 5},
                       .shape = {.kind = fits_Shape_fixed, .fixed = 1},
                       .values = {.kind = fits_Values_integers, .integers = {readings, 3, 0}},
                       .missing = {lost, 3, 0}};
  fits_Table table = {.rows = 3, .columns = {&power, 1, 0}};

  // A file is a primary header, and then any number of tables.
  FILE *file = fopen(path, "w+b");
  if (!file) file_failed();
  save(file, fits_write_primary((fits_CardSlice){NULL, 0}));
  save(file, fits_write_table(&table));

  // This one has three blocks, and its table starts at the second.
  uint8_t bytes[3 * fits_block_size];
  if (fseek(file, 0, SEEK_SET) != 0 || fread(bytes, sizeof bytes, 1, file) != 1) file_failed();
  fclose(file);
  int64_t start = fits_block_size, max_values = 1000;
  fits_TableOrProblem back = fits_read_table((fits_Bytes){bytes, sizeof bytes}, start, max_values);
  if (back.kind == fits_TableOrProblem_failed) refused(&back.failed);

  const fits_Column *column = &back.ok.columns.data[0];
  for (int64_t row = 0; row < back.ok.rows; row++) {
    if (column->missing.data[row]) puts("missing");
    else printf("%" PRId64 "\n", column->values.integers.data[row]);
  }
  fits_drop_Table(&back.ok);
}
```

These commands build the library into out/, and then build and run the example. Run them from the
project's top folder.

```sh
stet release fits.stet --lib c -o out
cc -O2 -iquote out hosts/c/example.c out/fits_rt.c out/libfits.a -pthread -lm -o out/example
out/example
```

It prints the readings that came back:

```text
40000
missing
44500
```

## Use the recorder
The recorder in hosts/c/recorder/ is a whole program that's built on the library. It adds scans from
a pretend receiver to a log, and shows or extracts tables from any file. Borrow from it when your
own files are large, shared or damaged. It uses POSIX calls.

```sh
cc -O2 -iquote out hosts/c/recorder/*.c out/fits_rt.c out/libfits.a -pthread -lm -o out/recorder
out/recorder record out/log.fits "Cas A"
out/recorder show out/log.fits
```

That prints the scan:

```text
A table of 4 rows, at byte 2880
OBJECT: Cas A
RESTFRQ: 1420405751.768
TIME (ns): 1799366400000000001 1799366400250000001 1799366400500000001 1799366400750000001
POWER (adu): 40000 41500 - 44500
PEAKS (chan): [120] [127 128] [] [141]
```

To read only some of a table, list its columns, and then choose columns and rows:

```sh
out/recorder columns out/log.fits
out/recorder show out/log.fits 1 POWER,TIME 2-3
out/recorder extract out/log.fits 1 POWER,TIME 2-3 out/cut.fits
out/recorder extract out/log.fits 1 all all out/sent.fits -999
```

The first two commands print this, and the others print nothing:

```text
Table 1: 4 rows, at byte 2880
1 TIME (ns): integers, 1 a row
2 POWER (adu): integers, 1 a row
3 PEAKS (chan): integers, lists
A table of 2 rows, at byte 2880
OBJECT: Cas A
RESTFRQ: 1420405751.768
POWER (adu): 41500 -
TIME (ns): 1799366400250000001 1799366400500000001
```

After the file comes the table, counting binary tables from 1. Columns are like `TIME,3`, where
digits alone are a number, and rows are like `7,10-12`. Either may be `all`. `extract` adds the
selection to its last file as a new table, and that may be the file that it came from. A number
after that file marks the gaps in each column of plain integers. `extract` leaves out any malformed
card, and names it on standard error once the selection is saved. The recorder exits with 1 for a
problem, and with 2 for arguments of the wrong form.

## What's proved
The compiler proves these rules for every table and every file, as long as its bytes don't change
during the call. They share three gaps:
- They say what a call returns when it succeeds. That a good table or file isn't refused is only
  tested.
- They go by a header's cards as the library reads them. How it reads another program's header is
  only tested, apart from the rule below that no card is dropped. So is which type a TFORM names.
- In a `scaled` column, they cover the stored integers. That it's read as `scaled`, with the right
  scale and zero, is only tested.

### Writing and reading back
- If you write a table and read it back, from any place in a file, each column of integers has the
  same values and the same gaps in the same rows. That includes lists.
- `fits_to_unsigned` changes no reading. It accepts any column of plain integers that has no
  negative reading and the right number of flags, and never returns a value of another kind.

### Writing
- The marker for a missing integer never equals a reading in its column.
- If you choose a marker, the column's TNULL stands for it, and every gap is stored as it. A column
  that isn't integers is never written with one.
- Each column of integers takes the narrowest standard type that holds its readings and any marker
  that it needs or that you chose. A `scaled` column only takes types that need no TZERO.
- Each list lies inside the storage area that PCOUNT declares, and no two overlap.
- Each header fills whole blocks, and a table's data is padded with zeros to the end of a block.
- Turning a column of reals into bytes and back changes no number, and a NaN or a gap comes back as
  NaN. The rest of their way through a file is only tested.

### Reading
- A table or a selection is only returned if each of its lists is empty or lies inside the storage
  area that PCOUNT and THEAP declare.
- No table is returned, described or selected from if it has `ZTABLE = T` or a malformed ZTABLE, and
  none is written from such cards.
- No column of integers is returned if a malformed card counts as its TZERO, TSCAL or TNULL.
- In a column of integers, the gaps are those that TNULL marks.
- Its values are the stored ones plus TZERO. That's proved where TZERO is absent or written as an
  integer within 64 bits, and TSCAL is absent or written as `1`. It's only tested where either is
  written as a real, such as `32768.0` or `1.0`.
- No keyword is dropped from a header whose lines all have a well-formed keyword, other than END, in
  their first eight characters. Each line's keyword has a card, or else there's a malformed card
  under the keyword that the line counts as. That leaves out COMMENT, HISTORY, CONTINUE and the blank
  keyword. What a card with a mistyped keyword counts as is only tested.
- Each part that's read lies inside the file, on whole blocks. Its header ends with the block that
  has its first END followed by 77 spaces, and never runs on into a block that starts another part.
- A table or a selection has no more values than `max_values`. Each column has just the values
  that its shape and the rows call for, and a flag for each, so a C program can index them.

### Selecting
- A selection is only returned if its ranges run forwards inside the table. It has as many rows as
  they give, and a column for each choice.
- If you choose a column of integers by number, each chosen row has the same length and gaps as it
  has when the whole table is read. It has the same values too, unless the column is `scaled` or its
  TZERO or TSCAL is written as a real. Those values, and choosing by name, are only tested.

### Crashes
- No call panics, and each one that reads a file always finishes, whatever is in it. That leaves out
  a lack of memory, and text that isn't UTF-8 or a negative size. Arguments from C are checked for
  those two on every call.

## What's only tested
Tests alone cover the gaps that are named above, and these things too:
- A refusal gives the right reason and the right row, and the right one of several problems.
- Reals, complex numbers, logicals, bits and texts come back from a file as they were written, and
  `fits_to_reals` gives the right numbers.
- Your own cards come back, as do a column's name and unit, continued strings and comments.
- A header's padding is spaces, and a column of reals is as narrow as it can be.
- A column that's read has no chosen marker, and a sample scan has the bytes that it's always had.
- Each TSCAL or TZERO that the rules under Reading leave out is applied.
- A table is refused for a keyword such as TZERO01, or for a real TZERO or TSCAL that doesn't agree
  with the whole number that it's taken for.
- A sender's well-formed card can be written with the same value and comment. A string that breaks
  off is malformed, and so is a card named END that doesn't end its header.
- A selection has the whole table's values in every other kind of column, and choosing everything
  gives that same table. A cell that isn't chosen changes nothing.
- A description is right, and the right cards follow a column into a selection.
- Images and other parts are passed over by their true sizes.
- Reading a little of a large table takes little memory.
- The recorder copes with a broken log, a full disk, a limit on file size, signals, a lack of
  memory, other recorders and a file that's cut back. Nothing is proved of its C code, including
  which columns `extract` gives its marker to and which cards it leaves out.

## Limits
These are the known gaps, and most of them give no warning.
- **No other FITS program has read this one's output,** and no test file came from an observatory.
  The files and the claims' idea of the format were made by hand from the standard.
- **A gap can pass for a reading** if its TNULL breaks the standard, as on a column of floats, or as
  `TNULL1 = 65535` does beside `TZERO1 = 32768` on an `I` column. `extract` then drops that TNULL.
- **Some mistyped cards count as absent,** such as `TZER01 = 32768` or a blank `TZERO1  =`, so the
  values come back without them. `extract` drops the blank one. The section on mistyped cards lists
  them all.
- **A card's real is rounded to a double,** so `extract` saves `51544.000742870370370370` as
  `51544.00074287037`. A TZERO such as `1799366400000000001.0` then moves a scaled column's values.
- **Text can be lost.** A list of characters, or a cell such as `8A:SSTR4/032`, is one text that ends
  at its first zero byte. `extract` also flattens a text column's TDIM from `(2,2,2)` to `(2,4)`.
- **A strict reader may get another string.** A long string goes on in CONTINUE cards, even for
  OBJECT or EXTNAME. And a comment's word of 68 or 69 characters takes the two spaces after
  CONTINUE, which the standard doesn't allow, so such a reader takes the string to end in `&`.
- **A selection can leave a card on the wrong column,** such as TCTY3A or TRPOS1, or leave one out
  of date, such as DATE-END.
- **A name can choose the wrong column.** Case is ignored, so of `t` and `T`, both choose the first.
- **A compressed image is read as a table of its packed bytes.** That's one with `ZIMAGE = T`, and
  `extract` with a marker widens those bytes, which spoils it.
- **A wrapped file hides every later table,** and the recorder won't add to its file. That's a part
  with `XTENSION= 'FOREIGN'` and `NAXIS = 0`, whose size is in PCOUNT.
- **Checksums aren't written or verified,** and `extract` drops them, so a wrong DATASUM is lost.
- **A `fits_Column` that isn't zeroed can get a marker by accident.** Check any older program that
  allocates one and sets its fields one by one.
- **`max_values` doesn't limit the memory for a column of lists** in `fits_read_table`, which can
  take about 50 bytes for each row before it refuses the table. A heap's `limit` does cap it.
- **`fits_find_column` checks the whole table on each call,** so don't call it for every row.
- **`extract` leaves the primary header's cards behind,** such as OBJECT and TIMESYS. It keeps
  `INHERIT = T`, which then refers to the new file's primary header.
- **`extract` refuses a column whose name and comment don't fit in one card,** as when the sender
  continued that comment.
- **`extract` doesn't notice a forgotten OUT.** With a marker of -999, it makes a file of that name.
- **`show` rounds reals to 15 digits,** though the file and `extract` keep them exactly.
- **The recorder refuses a table or a selection of over 100 million values,** and counts each byte
  of a text column as one, even padding.
- **A scan can go to a file that's been replaced,** if `mv` replaces the log while a recorder waits
  for its turn. That recorder still exits with 0.
- **A crash, SIGKILL or a power cut can leave part of a table.** The recorder then refuses to add to
  that file, and has no command to repair it.

## Calling the library
out/fits.h has each type and function, with its comments.

| Function | What it returns |
|-|-|
| `fits_write_primary(cards)` | The bytes that start a file |
| `fits_write_table(&table)` | The bytes of a table, to add to the end of a file |
| `fits_read_part(file, start)` | The cards of the header at that byte, and where the next one starts. The first is at 0 |
| `fits_read_table(file, start, max_values)` | The table at that byte, unless it has more values than you allow |
| `fits_describe_table(file, start)` | That table's rows and cards, and what each column holds or why it would be refused, from its header alone |
| `fits_read_selection(file, start, columns, rows, max_values)` | A table of just those columns and ranges of rows, in that order |
| `fits_find_card`, `fits_find_column` | A position, by name |
| `fits_to_reals`, `fits_to_unsigned` | A column's numbers in that type, whichever way they were stored |
| `fits_Problem_message(&problem)` | What went wrong, and where |

- Start each `fits_Column` from an initializer or from zeros.
- Leave `capacity` at 0 in an array or a text of your own, and the library reads it in place.
- Free each result's `ok` or `failed` with its `fits_drop_…` function. If you make your calls with a
  `fits_Heap`, as the recorder does, use `fits_free_heap` instead.
- The library's texts have no zero byte after them.
- Text that isn't UTF-8, a negative size or a lack of memory aborts the program, unless you make the
  call inside `fits_TRY`, as the recorder does.
- A whole table is held in memory, at 9 bytes for each integer. One with 17 million takes under a
  second each way. For a long observation, add a table for each scan.
- While it's read, a table can take about 50 bytes for each value that `max_values` allows, however
  small its file is.

Images and ASCII tables are passed over, and only their headers are read. A table with `ZTABLE = T`
is refused as `compressed`, and so are its description and every selection. Its header can still be
read, and it still counts as a binary table. A table can't be written with that card.

### Columns
A column has all of its values in one array, row after row. Its shape says how many each row has,
which is a fixed number or a length for each row. A second array can flag the missing ones.

| Values | How they're stored |
|-|-|
| integers, unsigned | B, I, J or K, with the standard TZERO if that saves room, and a TNULL if any is missing or you chose a marker |
| scaled | B, I, J or K, with your TSCAL and TZERO |
| reals, complex | E or C if that loses no bit, and otherwise D or M. A missing one is NaN |
| logicals, bits | L, X |
| texts | A, as wide as the longest |

A cell is read as several texts if it has a TDIM, or else a TFORM such as `8A4` or `8A:SSTR4`.

A header's real is read as the nearest double. Where that makes a column plain integers, because
TZERO is taken for a whole number and TSCAL for 1, each written number has to agree with what it's
taken for. It agrees if it equals that number, or is that number rounded at the last written digit
that isn't 0. So `9.223372036854776E18` counts as 2^63, the standard's offset, but a table with
`9223372036854775807.0` is refused as `out_of_range`. The rule leaves out `scaled` columns and
columns of floats.

### Markers
The library picks the number that marks a missing integer, unless you choose one for the column, as
in `.marker = {.is_some = true, .value = -999}`. That's in the same terms as the values that you
give, so it's TNULL plus TZERO, or TNULL alone in a `scaled` column. TNULL is then written even if
there are no gaps, and the column takes the narrowest type that holds its readings and the marker. A
column that's read has no chosen marker.

A table is refused as `marker_in_use` if a reading equals its column's marker, since it would turn
into a gap. It's refused as `out_of_range` if no type holds both, as with -999 and an unsigned
reading of 2^63 or more, and as `wrong_kind` if the column isn't `integers`, `unsigned` or `scaled`.

### Selections
Columns are chosen by name or number, and rows by ranges. Both count from 1, rows may repeat, and
either choice may be empty. A fault in a cell, or in a column's own cards, only refuses a selection
that chooses it. The chosen values alone count towards `max_values`, and decide between `integers`
and `unsigned`.

These cards take their column's new number, or go if it isn't chosen:
- TDIM, TDISP, TCOMM, TUCD, TLMIN and TLMAX
- TDMIN and TDMAX, which also go if any row is left out
- TCTYP, TCUNI, TCRVL, TCDLT, TCRPX and TCROT, and those six with an axis from 1 to 9 in place of
  the first T, as in 1CRVL3

Every other card stays as it is, even one that has a column's number, such as 11PC3.

Only the header and the chosen cells are looked at. So map a large file with `mmap`, as the recorder
does, and it can be larger than the machine's memory. If a mapped file is cut back, the system sends
SIGBUS or gives zeros, and hosts/c/recorder/reading.c shows how to notice both.

### Mistyped cards
A card that breaks the format's rules is `malformed`. If it starts with one of these, after any
spaces and in either case, it still counts as that keyword.

| If a malformed card starts with | It counts as | And refuses |
|-|-|-|
| TZERO, TSCAL or TNULL, any spaces, and a number | that column's card, by all of the number's digits | that column, if its values go by that card |
| THEAP or ZTABLE | that keyword | the table, its description and every selection |
| CONTINUE | that keyword | only what depends on the string that it cuts |

These mistyped cards count as absent, so **the values are returned without them:**
- Well-formed commentary under another keyword. That's a card after eight spaces or more, or after
  COMMENT, HISTORY or HIERARCH, or one like `TZERO   1 = 32768`, whose number starts past the eighth
  character.
- A card whose keyword is misspelled or has something in front, such as `TZER01`, `T ZERO1`,
  `TZERO_1` or `#TZERO1`.
- A well-formed card for another keyword, such as `TZERO1A = 32768` or `THEAP1  = 12`.
- A card with no number or the number of no column, or a well-formed one that has nothing after its
  equals sign.
- A well-formed ZTABLE that isn't the logical T, such as `ZTABLE  = 'T'`, or `ZTABLE  =T`, which is
  commentary.
- A TTYPE, TUNIT or TDIM whose first eight characters have more or less than that keyword before any
  equals sign, such as `TUNIT1 Jy`. If they spell another column's, it counts as that one's.

If a string goes on in a malformed CONTINUE card, its first card and the whole unbroken run of
CONTINUE cards after that are each returned as `malformed`. So `extract` leaves out and names them
all.

## Changing the library
- NOTES.md has the rules that must always hold, and the finer ones that this page leaves out.
- The library is fits.stet and src/, and each module's tests are in a .tests file beside it.
- proved.stet has the claims about two calls, and src/standard.stet says what the claims take a
  table's header and bytes to mean.
- The scripts in test/ build and test the C programs. test/support/checks.sh says how to run one
  check by itself.
- A change has to pass `stet prove --thorough`, and then `stet test --thorough --scripts`.
