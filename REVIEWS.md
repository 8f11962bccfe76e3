# Reviews

## 2027-01-09, at 6ec2e52
I built the library and the recorder as README.md says, and tried these.
- 6,000 random tables of every type, with lists, gaps, selections and markers at each type's edges.
  A separate decoder checked what `extract` wrote: its values, widths, TNULL and TDISP.
- 400,000 tables with random cards, continued strings, texts and scalings, written and read from C.
- 5,000 damaged files, and about 45 hand-made headers with odd or malformed cards.
- 60 writers at once through links, extracting a file into itself, pipes, a full device, and a file
  that's cut short or replaced.
- 100 million values, 999 columns, 300,000 cards and 50,000 tables. Each took under 10 seconds.

No table with a well-formed header gave a wrong integer or gap, and no damaged file caused a crash.

### Bugs, worst first
1. **An indented TZERO or TNULL refuses the wrong column, and its own column is read without it.**
   - Input: a table of twelve `I` columns and one row, with 7232 stored in each. It has the card
     `  TZERO12 = 32768`, which starts with two spaces, as it might after an edit by hand. Run
     `recorder show FILE 1 12 all`, and `recorder extract FILE 1 12 all out.fits`.
   - Right answer: column 12 is refused, as it is with one space in front. The sender recorded
     40000, and rule 8 in NOTES.md refuses a column that the header leaves in doubt.
   - What it did: `show` printed 7232 and `extract` saved 7232. Both exited with 0, and neither
     mentioned the card, though `extract` has to name each malformed card that it leaves out.
     Choosing column 1 was refused for "TZERO1", which the header doesn't have. With
     `  TNULL12 = 7232`, the gap came back as a reading. The whole table is rightly refused.
2. **`extract` refuses a valid table if a card has a real with an exponent and a long comment.**
   - Input: any table with either of these cards, which have 79 and 80 characters. Run
     `recorder extract FILE 1 1 1 out.fits`.

         RESTFRQ = 1.42E9 / [Hz] rest frequency of the hydrogen line, as set at the dish
         NH      =              1.0E+20 / [cm-2] column density of hydrogen on this line.

   - Right answer: the selection is saved with that card. It's well formed, `show` reads it, and it
     plainly fits in a card. README.md says "Every other card stays as it is".
   - What it did: it exited with 1 and "RESTFRQ: it doesn't fit in a card", or the same for NH.
     Choosing no columns and no rows is refused too, so nothing can be extracted from that table.
3. **A limit on file size leaves part of a scan, and the log then takes no more.**
   - Input: in bash, `recorder record log.fits A`, and then
     `(ulimit -f 10; recorder record log.fits B)`.
   - Right answer: exit 1, with log.fits back at 8,640 bytes. NOTES.md says "If a write fails, the
     file is put back as it was". test/hosts.sh expects that too, but ignores SIGXFSZ first, which a
     user's shell doesn't.
   - What it did: SIGXFSZ ended it, and left 10,240 bytes. The next `record`, with no limit, was
     refused with "the file ends before this part's last block does". Scan A can still be read.
4. **With standard error closed, a refusal is written into the file that was refused.**
   - Input: `echo 'my notes' > n.txt; recorder record n.txt A 2>&-`.
   - Right answer: exit 1, with the file unchanged. NOTES.md says that the recorder only adds to a
     file that's empty or whole FITS.
   - What it did: it exited with 1, and added the line "recorder: byte 0: no FITS header starts
     here" to n.txt. `extract` to a log that was cut short likewise added 70 bytes to it.

### For the owner to decide
Most of these are known gaps, but each could hurt a user.
- **A card with no equals sign can change the readings** (open question 2 in NOTES.md). With
  `TZERO1 32768`, a reading of 40000 comes back as 7232. With `TNULL1 -999`, a gap comes back as the
  reading -999. With `THEAP 12`, the list [7 8] came back as [0 0]. `TZERO 1 = 32768` is ignored
  too. `extract` names the card and exits with 0, and the new file has no sign of the fault. Rule 8
  argues for refusing these, as `TZERO1  32768` with two spaces already is.
- **A gap can pass for a reading, with no warning.** That happens with `TNULL1 = -999` on a column
  of floats, and with `TNULL1 = 65535` beside `TZERO1 = 32768` on an `I` column. Both headers break
  the standard. `extract` drops that TNULL, so the next reader can't tell.
- **`extract` can move a scaled column's values.** `TZERO1 = 1799366400000000001.0`, a time in
  nanoseconds, is saved as `1799366400000000000.0`. Without the `.0`, it's exact.
- **`extract` can lose text, with no warning.** A `1PA(8):SSTR4` list holding "ab" and "cd", each
  padded with zeros, is saved as "ab". A text column's TDIM of `(2,2,2)` is saved as `(2,4)`.
- **A card can end up on the wrong column.** After choosing columns `2,1`, TCTY1A and TRPOS1 keep
  their numbers, with no warning.
- **Ctrl-C during a large `extract` leaves part of a table.** The recorder then refuses to add to
  that file, and has no command to repair it.
- **A scan can go to a file that's been replaced.** If log.fits is replaced by `mv` while a recorder
  waits for its turn, that recorder exits with 0, and the scan isn't in the new log.fits.
- **`show` rounds reals to 15 digits.** The times 1799366400.000001 and 1799366400.000002 both print
  as 1799366400. The file and `extract` keep them exactly.
- **The recorder's limit of 100 million values counts each byte of a text column, even padding.** So
  a million rows of `128A`, each holding "a", are refused. Only fits.h says that characters count.

## 2027-01-09, at b6cfebb
The code is the same as in the review above, so its bugs and gaps stand. I looked where it didn't.
- About 30 more hand-made files: compressed tables and images, wrapped files, a FITS file inside a
  list, continued comments, and keywords and numbers that resemble the library's own.
- About 27,000 random tables without a marker. They have the same bytes as at 8952728 and 61b110d.
  Tables that those versions and 5c40fc0 wrote still read back the same.
- The C interface: eight threads at once, results used after their arguments were freed, and 1,500
  damaged files under valgrind with no heap. There was no leak or bad access.
- A heap of 2.2 GB, which needs Q descriptors, 999 columns with 250,000 cards, 160,000 CONTINUE
  cards, 10,000 ranges, and a scan added to a log of 50,000. Each write took under 5 seconds.
- Time and memory, as the rows and `max_values` change.

No other FITS program was at hand, so I made every foreign file by hand, from memory of the standard.

### Bugs, worst first
1. **A card such as `END     = '12:30'` ends the header, and wrong readings come back.**
   - Input: a table of one `1I` column and one row, with 7232 stored. After TFORM1 come these cards,
     and then the real END. Run `recorder show FILE`, and `recorder extract FILE 1 all all out.fits`.

         START   = '12:00   '
         END     = '12:30   '
         TZERO1  =                32768

   - Right answer: 40000, or a refusal. The standard's END card is blank after its keyword, so this
     one breaks the rules. NOTES.md says that such a card is `malformed`, and rule 8 refuses integers
     that the header leaves in doubt. It needs a sender that names a card END.
   - What it did: `show` printed 7232, and `extract` saved the table with no TZERO. Both exited with
     0, and neither mentioned the card. With 30 COMMENT cards in place of TZERO1, the header's second
     block was taken for data. `show FILE 1 1 1` then printed 17231, which is the letters "CO", and
     `extract` saved that, again with 0 and no warning.
2. **A compressed table's bytes are returned as its readings.**
   - Input: a table that's compressed as in section 10.3 of FITS 4.0. Its column POWER had 40000,
     41500 and 44500, as `1I` with `TZERO1 = 32768`. So it keeps TTYPE1 and TZERO1, and has one row of
     `1QB(26)` that holds the gzip of the six stored bytes. Its other cards are `ZTABLE = T`,
     `ZTILELEN = 3`, `ZNAXIS1 = 2`, `ZNAXIS2 = 3`, `ZPCOUNT = 0`, `ZFORM1 = '1I'` and
     `ZCTYP1 = 'GZIP_1'`. Run `show` and `extract` as above.
   - Right answer: those three readings, or a refusal. By rule 8, a plain integer is the one that the
     sender recorded. Neither README.md nor NOTES.md mentions compression.
   - What it did: `show` printed the cards, and then `POWER (): [32799 32907 32776 32768 …]`, which
     is each gzip byte plus 32768. `extract` saved those 26 numbers as `1PI(26)`, still under
     `ZTABLE = T`, so the cell no longer holds the gzip stream. Both exited with 0.
3. **`max_values` doesn't limit the memory that `fits_read_table` takes for a column of lists.**
   - Input: a table of one `1PI` column, with 50 million empty lists, which is 400 MB of zeros. Map
     it, and call `fits_read_table(file, 2880, 1000)`.
   - Right answer: `over_limit`, in little memory. README.md says "about 50 bytes for each value that
     `max_values` allows", which is 50 KB. The same rows as `1K` are refused at once, in 1 MB.
   - What it did: it reached 2.3 GB before it said `over_limit`. In a heap with a `limit` of 10 MB,
     it stopped for lack of memory instead. With 150 million rows, `recorder show FILE` reached
     6.9 GB before it refused, though `show FILE 1 all all` refuses at once.
4. **`extract` refuses a valid table if a continued string's comment is one word of 65 characters.**
   - Input: any table with `ORIGIN  = 'abc&'`, and then `CONTINUE  '' / ` followed by 65 characters
     with no space, as a web address would be. Run `recorder extract FILE 1 all all out.fits`.
   - Right answer: the selection is saved with that card. It's well formed, and `show` reads it.
   - What it did: it exited with 1 and "ORIGIN: it doesn't fit in a card". That's the same message as
     for bug 2 in the review above, but no real is involved.

### For the owner to decide
- **A name can choose the wrong column, with no warning.** With the columns `t` and `T`, as for time
  and temperature, asking for `T` shows or extracts `t`. NOTES.md says that the first match wins.
- **An old C program can get a marker by accident.** One that mallocs a `fits_Column` and sets each
  of the old fields used to write 10, a gap and 200 as B. With 1s left in that memory, it now writes K
  with `TNULL1 = 72340172838076673`. README.md says to start from zeros, but the ticket says that the
  club's programs need no change, so check them for this.
- **`extract` with a MARKER rewrites a compressed image.** One with `ZIMAGE = T` counts as a binary
  table, and -999 widens its compressed bytes from `1PB` to `1PI`. It exits with 0.
- **A wrapped file hides every later table.** That's an `XTENSION= 'FOREIGN'` part with `NAXIS = 0`
  and its size in PCOUNT. The walk stops with "no FITS header starts here", and `record` refuses the
  file. With the size in NAXIS1, it's passed over.
- **`fits_find_column` takes longer as the table grows,** since the whole table is checked on every
  call. It took 2.5 ms for a million rows with a text column, so a call for each row would take about
  40 minutes.
- **`extract` leaves the primary header's cards behind,** such as OBJECT and TIMESYS, and doesn't say
  so. It keeps `INHERIT = T`, which then refers to the new file's primary header.
- **A blank `TZERO1  =` counts as absent,** and `extract` drops it with no warning.
- **`extract` rounds a card's real to a double.** `MJDREF = 51544.000742870370370370` is saved as
  `51544.00074287037`.
- **A column's comment can stop `extract`.** If TTYPE1's comment goes on in a CONTINUE card, and
  won't fit in one card with the name, the column is refused.
- **A wrong DATASUM goes unnoticed,** as NOTES.md says. `extract` drops it, so the next reader can't
  tell that the data was damaged.
- **Forgetting OUT isn't noticed.** `extract log.fits 1 all all -999` makes a file named `-999`.
