# Radio Observation Tables
A library for C programs that reads and writes the header cards and binary tables of FITS files. It
chooses the narrowest type for each column that changes no value, and handles continued strings,
unsigned offsets, missing values and variable-length lists. It only turns bytes into values and
back, so your program keeps the receiver and the files.

## Try it
    stet release fits.stet --lib c -o out
    cc -O2 -iquote out hosts/c/recorder.c out/fits_rt.c out/libfits.a -pthread -lm -o out/recorder
    out/recorder record out/log.fits "Cas A"
    out/recorder show out/log.fits

That prints:

    A table of 4 rows, at byte 2880
    OBJECT: Cas A
    RESTFRQ: 1420405751.768
    TIME (ns): 1799366400000000001 1799366400250000001 1799366400500000001 1799366400750000001
    POWER (adu): 40000 41500 - 44500
    PEAKS (chan): [120] [127 128] [] [141]

Start your own program from hosts/c/recorder.c. test/hosts.sh builds and runs it, along with the
tests in hosts/c/tests.c.

## Calling it
out/fits.h has each type and function, with its comments.

| Function | What it returns |
|-|-|
| `fits_write_primary(cards)` | The bytes that start a file |
| `fits_write_table(&table)` | The bytes of a table, to add to the end of a file |
| `fits_read_part(file, start)` | The cards of the header at that byte, and where the next one starts. The first is at 0 |
| `fits_read_table(file, start, max_values)` | The table at that byte, unless it has more values than you allow |
| `fits_find_card`, `fits_find_column` | A position, by name |
| `fits_to_reals`, `fits_to_unsigned` | A column's numbers in that type, whichever way they were stored |
| `fits_Problem_message(&problem)` | What went wrong, and where |

A column has all of its values in one array, row after row. Its shape says how many each row has,
which is a fixed number or a length for each row. A second array can flag the missing ones.

| Values | How they're stored |
|-|-|
| integers, unsigned | B, I, J or K, with the standard TZERO if that saves room, and a TNULL if any is missing |
| scaled | B, I, J or K, with your TSCAL and TZERO |
| reals, complex | E or C if that loses no bit, and otherwise D or M. A missing one is NaN |
| logicals, bits | L, X |
| texts | A, as wide as the longest |

- Leave `capacity` at 0 in an array or a text of your own, and the library reads it in place.
- Free each result's `ok` or `failed` with its `fits_drop_…` function.
- The library's texts have no zero byte after them.
- Text that isn't UTF-8, a negative size or a lack of memory aborts the program, unless you make the
  call inside `fits_TRY`, as the recorder does when it writes.
- A whole table is held in memory, at 9 bytes or more for each value. One with 17 million integers
  takes under a second each way. For a long observation, add a table for each scan.

Images and ASCII tables are passed over, and only their headers are read. NOTES.md has the finer
rules.

## What's proved
- A column of integers that's packed into bytes is unpacked with the same values, and the same ones
  missing.
- The marker for a missing integer never equals a real value in its column.
- No narrower standard integer type could hold that column and its marker. That goes by the
  library's own table of ranges, whose edges are tested.
- A list's count and offset are accepted exactly when the list is empty or lies inside the heap.
- Each header and each table that's written fills whole blocks, and each part that's read lies
  inside the file.
- In the library's own code, no index is out of range and no sum overflows, apart from two row
  counters that are checked as they run.

## What's only tested, or checked as it runs
- Tests cover everything around those proofs: putting a column's bytes in the rows and taking them
  out, carrying its type, offset and marker through the header, and finding the heap and each list's
  count and offset. So the round trip of a whole file is tested, and not proved, as is the fact
  that a good file or table isn't refused.
- Cards, continued strings, reals, logicals, bits and texts are only tested.
- That the lists being written fill just their share of the heap is checked on every call.
- Ten other checks of the library's own bookkeeping would abort if they failed. That no damaged file
  makes one fail is only tested.
- The tests' files were made by hand from the standard. None came from an observatory, and no other
  FITS program has read this one's output.
