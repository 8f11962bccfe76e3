# Reviews

## 2027-01-09, at 6ec2e52
I built the library and the recorder as README.md says, and tried these.
- 6,000 random tables of every type, with lists, gaps, selections and markers at each type's edges.
  A separate decoder checked what `extract` wrote: its values, widths, TNULL and TDISP.
- 400,000 tables with random cards, continued strings, texts and scalings, written and read from C.
- 5,000 damaged files, and about 45 hand-made headers with odd or malformed cards.
- 60 writers at once through links, extracting a file into itself, pipes, a full device, and a file
  that's cut short or replaced.
- 100 million values, 999 columns, 300,000 cards and 50,000 tables. Each took under 10 seconds.

No table with a well-formed header gave a wrong integer or gap, and no damaged file caused a crash.

### Bugs, worst first
1. **An indented TZERO or TNULL refuses the wrong column, and its own column is read without it.**
   - Input: a table of twelve `I` columns and one row, with 7232 stored in each. It has the card
     `  TZERO12 = 32768`, which starts with two spaces, as it might after an edit by hand. Run
     `recorder show FILE 1 12 all`, and `recorder extract FILE 1 12 all out.fits`.
   - Right answer: column 12 is refused, as it is with one space in front. The sender recorded
     40000, and rule 8 in NOTES.md refuses a column that the header leaves in doubt.
   - What it did: `show` printed 7232 and `extract` saved 7232. Both exited with 0, and neither
     mentioned the card, though `extract` has to name each malformed card that it leaves out.
     Choosing column 1 was refused for "TZERO1", which the header doesn't have. With
     `  TNULL12 = 7232`, the gap came back as a reading. The whole table is rightly refused.
2. **`extract` refuses a valid table if a card has a real with an exponent and a long comment.**
   - Input: any table with either of these cards, which have 79 and 80 characters. Run
     `recorder extract FILE 1 1 1 out.fits`.

         RESTFRQ = 1.42E9 / [Hz] rest frequency of the hydrogen line, as set at the dish
         NH      =              1.0E+20 / [cm-2] column density of hydrogen on this line.

   - Right answer: the selection is saved with that card. It's well formed, `show` reads it, and it
     plainly fits in a card. README.md says "Every other card stays as it is".
   - What it did: it exited with 1 and "RESTFRQ: it doesn't fit in a card", or the same for NH.
     Choosing no columns and no rows is refused too, so nothing can be extracted from that table.
3. **A limit on file size leaves part of a scan, and the log then takes no more.**
   - Input: in bash, `recorder record log.fits A`, and then
     `(ulimit -f 10; recorder record log.fits B)`.
   - Right answer: exit 1, with log.fits back at 8,640 bytes. NOTES.md says "If a write fails, the
     file is put back as it was". test/hosts.sh expects that too, but ignores SIGXFSZ first, which a
     user's shell doesn't.
   - What it did: SIGXFSZ ended it, and left 10,240 bytes. The next `record`, with no limit, was
     refused with "the file ends before this part's last block does". Scan A can still be read.
4. **With standard error closed, a refusal is written into the file that was refused.**
   - Input: `echo 'my notes' > n.txt; recorder record n.txt A 2>&-`.
   - Right answer: exit 1, with the file unchanged. NOTES.md says that the recorder only adds to a
     file that's empty or whole FITS.
   - What it did: it exited with 1, and added the line "recorder: byte 0: no FITS header starts
     here" to n.txt. `extract` to a log that was cut short likewise added 70 bytes to it.

### For the owner to decide
Most of these are known gaps, but each could hurt a user.
- **A card with no equals sign can change the readings** (open question 2 in NOTES.md). With
  `TZERO1 32768`, a reading of 40000 comes back as 7232. With `TNULL1 -999`, a gap comes back as the
  reading -999. With `THEAP 12`, the list [7 8] came back as [0 0]. `TZERO 1 = 32768` is ignored
  too. `extract` names the card and exits with 0, and the new file has no sign of the fault. Rule 8
  argues for refusing these, as `TZERO1  32768` with two spaces already is.
- **A gap can pass for a reading, with no warning.** That happens with `TNULL1 = -999` on a column
  of floats, and with `TNULL1 = 65535` beside `TZERO1 = 32768` on an `I` column. Both headers break
  the standard. `extract` drops that TNULL, so the next reader can't tell.
- **`extract` can move a scaled column's values.** `TZERO1 = 1799366400000000001.0`, a time in
  nanoseconds, is saved as `1799366400000000000.0`. Without the `.0`, it's exact.
- **`extract` can lose text, with no warning.** A `1PA(8):SSTR4` list holding "ab" and "cd", each
  padded with zeros, is saved as "ab". A text column's TDIM of `(2,2,2)` is saved as `(2,4)`.
- **A card can end up on the wrong column.** After choosing columns `2,1`, TCTY1A and TRPOS1 keep
  their numbers, with no warning.
- **Ctrl-C during a large `extract` leaves part of a table.** The recorder then refuses to add to
  that file, and has no command to repair it.
- **A scan can go to a file that's been replaced.** If log.fits is replaced by `mv` while a recorder
  waits for its turn, that recorder exits with 0, and the scan isn't in the new log.fits.
- **`show` rounds reals to 15 digits.** The times 1799366400.000001 and 1799366400.000002 both print
  as 1799366400. The file and `extract` keep them exactly.
- **The recorder's limit of 100 million values counts each byte of a text column, even padding.** So
  a million rows of `128A`, each holding "a", are refused. Only fits.h says that characters count.
