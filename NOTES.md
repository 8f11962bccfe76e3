# Notes

## Rules that must always hold
1. Every integer that's written comes back exactly.
2. A column's marker, whether the caller or the library chose it, is stored in every gap and equals
   no reading. So no reading turns into a gap, and no gap turns into a reading.
3. A column is as narrow as it can be without changing a value or its chosen marker. What FITS can't
   hold unchanged is refused, and never rounded or cut short.
4. Each variable-length list lies inside its table's declared storage area, which is the heap. A
   whole table that has one outside is refused, and so is any selection that chooses that list.
5. Headers and data are padded to whole blocks of 2,880 bytes.
6. An integer that's returned as plain is the one that the file's sender recorded. If the header
   leaves that in doubt, the whole table is refused, and so is any selection of that column.
7. Every table that the library writes, or has ever written, goes on reading back the same. The one
   exception is a table with `ZTABLE = T`.
8. Whenever the whole table can be read, a selection has exactly its values and gaps for those
   columns and rows, and choosing everything in order gives that same table. A cell that isn't
   chosen never changes a selection's answer, or adds to the memory that it needs.
9. A card that's read as well formed is whole. If it's one of a table's own, `extract` can save it,
   and it reads back with the same value and comment.
10. A damaged file, or one that another recorder cuts back meanwhile, never crashes the recorder.
11. A table that the recorder reports as saved can be found in its file. A save that's stopped by a
    failed write, a limit on file size or a signal such as Ctrl-C's leaves the file as it was, and a
    new file empty. Only a crash, SIGKILL or a power cut can leave part of a table.

## Other rules
Cards
- Text is printable ASCII. Spaces at the end of a string are padding: they're dropped when it's
  read, and a string that ends in one can't be written. Comments are trimmed both ways, and a byte
  that FITS doesn't allow is read as `?` there.
- A card's integer beyond 64 signed bits, complex number or real beyond a double's range is kept as
  it's written, as a `numeral`.
- A malformed card keeps its bytes, and can't be written. It only stops a table from being read if
  the table depends on it.
- A mistyped TTYPE, TUNIT, TDIM or TFORM goes by its first eight characters, as far as an equals
  sign, trimmed and in capitals, as does any other malformed card that README.md's table doesn't
  list. So `  TUNIT12 = 'Jy'`, with two spaces, refuses column 1 and leaves column 12 with no unit.
- A CONTINUE card that opens a quote but gives no string, such as `CONTINUE  'def` or
  `CONTINUE= 'def'`, is malformed where it would cut a string, and is commentary by itself. One
  that opens no quote, such as `CONTINUE  5`, is commentary, and the string before it keeps its `&`.
- A HIERARCH card is commentary, so it's copied but not interpreted.
- A keyword that a table depends on can't appear twice with different values.
- The keywords that say how a part is stored, including CHECKSUM and DATASUM, are left out of a
  table's cards, and a caller can't give them. That goes for a number with leading zeros too, as in
  TUNIT01, and for a malformed card that counts as one, so `extract` doesn't name it.
- A string that ends in `&` only gets a CONTINUE card for that if the caller's next card is one.
- A real whose comment leaves no room for its usual spelling takes its shortest, as in `142E7`.
- Only a string's comment can go on to another card. A column's name and its unit never do, so each
  has to fit in one.

Parts
- A part whose last padding is cut off is refused.
- Only END and 77 spaces ends a header, and any other card with that keyword is malformed. A header
  with no such END is refused: as `missing_keyword` if it would run on through a block that starts
  with XTENSION to a later END, and otherwise as `truncated`.
- An `A3DTABLE` is read as a binary table, and `extract` saves it as a `BINTABLE`.
- A malformed ZTABLE refuses its table as `bad_value`. In a primary header, ZTABLE is an ordinary
  card.

Columns
- When a whole table is read, one bad column, name or unit refuses it. Nothing in those is replaced
  by `?`.
- Integers are read as `integers` whenever they all fit, even if they were written as `unsigned`. A
  column that fits neither type is refused. A missing integer reads as 0.
- A NaN is always a missing value. TNULL only counts in a column of integers. Texts and bits can't
  be missing.
- What's in a missing value's place may equal the chosen marker, but a reading may not, even in a
  column that has no gaps. A column with no rows still declares its chosen marker.
- TZERO, TSCAL or TNULL followed by a column's number with leading zeros, as in TZERO01, refuses
  that column as `bad_keyword`. That goes for any kind of column, and even if the keyword is in
  small letters or runs past eight characters. The problem names it as it's written, without spaces.
  The header can still be read by itself, and later tables can be reached. Any other keyword with a
  leading zero, such as TUNIT01, says nothing about a column.
- Another program's whole-number TZERO is added exactly. One that's written as a real only counts as
  whole if its nearest double is 2^63, or under 2^53 in size. If TZERO or TSCAL is repeated, each
  card has to agree with the number that it's taken for. The problem names the keyword that doesn't,
  or TZERO if neither does.
- With any other scaling, integers are returned as they're stored, as `scaled`, and floats are
  returned with the scaling applied. A `scaled` column is refused if its TSCAL or TZERO is an
  integer that no double holds, or a real beyond a double's range.
- A `scaled` column can't be written if its scaling only adds a whole number. Give it as integers.
- TDIM on a column of numbers is an ordinary card, which isn't checked. On a column of texts, its
  first axis is each text's width. Where TFORM gives that instead, a cell's last text may be
  shorter.
- Lists that are read may overlap or be longer than their TFORM says, as in `1PJ(5)`, and an empty
  one may have any offset. Lists that are written use 64-bit descriptors only where 32 bits won't
  do.

Problems
- A problem counts columns and rows from 1, as FITS does, and gives the file's own numbers. A bad
  text, a bad logical or a list outside the heap names its row.
- A fault in the layout refuses the table, its description and every selection. That's one in
  BITPIX, NAXIS, NAXIS1, NAXIS2, PCOUNT, GCOUNT, TFIELDS, THEAP or any TFORM, or a table that's cut
  short.
- The cards that only refuse their own column are TTYPE, TUNIT, TZERO, TSCAL, TNULL, a text column's
  TDIM, and any such as TZERO01.
- A whole table names its first keyword such as TZERO01 before a fault in THEAP, in the size of a
  row or in any column. A selection only names one when it comes to that column.
- A selection with more lists than `max_values` has room for is refused as `over_limit` before that
  column's cards or lists are looked at. A whole table first names a list that's outside the heap.
- `bad_selection` names the column or the range as the caller gave it. For a column that's chosen
  twice, that's the second mention.

Descriptions and selections
- A description gives a name or a unit that can't be read as empty.
- A column whose name can't be read can't be chosen by any name.
- A chosen value counts towards `max_values` each time that it's returned. A selection of more than
  2^56 rows is refused as `too_large`.
- A card doesn't follow a column if its number has a leading zero, or isn't one of the table's
  columns. A malformed one that does follow is renumbered, and keeps its bytes.

The recorder
- It only adds a scan or a selection to a file that's empty, or that's whole FITS parts to its end.
- Recorders that share a file take turns to write. Reading doesn't wait for them, so it may find the
  last scan cut short. If what it's reading is cut back meanwhile, it says so and exits with 1.
- It refuses a table or a selection that needs over half of the machine's memory.
- `columns` prints a column's problem on that column's line. A table that can't be described still
  has its number, and doesn't hide the later ones.
- A table, column or row number that's 0 or too large has the right form, so it exits with 1, and so
  does a MARKER beyond 64 signed bits, even if no column would get it. Of several that don't fit in
  64 bits, it names the last one before MARKER.
- An empty item, as in `TIME,`, exits with 2, but an empty COLUMNS or ROWS chooses nothing. Only
  `all` by itself, in small letters, means everything.
- If a selection can't be written, the problem gives the column's number in the selection.
- `extract` prints each card that it left out as the file has it, with `?` for a byte that can't be
  printed. A well-formed CONTINUE card after a string's malformed first card stays, and is never
  joined to another string.
