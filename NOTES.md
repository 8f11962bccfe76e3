# Notes

## Open questions
1. Should a mistyped TTYPE, TUNIT, TDIM or TFORM go by all of its digits, as TZERO does? It still
   goes by its first eight characters. So `  TUNIT12 = 'Jy'`, with two spaces, refuses column 1 and
   leaves column 12 with no unit. It changes no integer.
2. Is `CONTINUE  'def`, with no closing quote, a malformed CONTINUE card? By itself it's commentary,
   and so is `CONTINUE= 'def'`. But a string that goes on in one would be cut short (rule 14), so
   there it counts as malformed. One that opens no quote, such as `CONTINUE  5`, is still commentary,
   and the string before it keeps its `&`.

## Rules that must always hold
1. Every integer that I write comes back exactly.
2. The marker for missing values never equals a real value in its column, so no reading turns into
   a gap, and no gap turns into a reading.
3. A column is as narrow as it can be without changing a value or its chosen marker. What FITS can't
   hold unchanged is refused, and never rounded or cut short.
4. Each variable-length list lies inside its table's declared storage area, which is the heap. A
   whole table that has one outside is refused, and so is any selection that chooses that list.
5. Headers and data are padded to whole blocks of 2,880 bytes.
6. A damaged file, or one that another recorder cuts back meanwhile, never crashes the recorder.
7. A scan that the recorder reports as saved can be found in its file.
8. An integer that's returned as plain is the one that the file's sender recorded. If the header
   leaves that in doubt, the whole table is refused, and so is any selection of that column.
9. Every table that the library writes, or has ever written, goes on reading back the same. The one
   exception is a table with `ZTABLE = T`.
10. Whenever the whole table can be read, a selection has exactly its values and gaps for those
    columns and rows. Choosing everything, in order, gives that same table.
11. A cell that isn't chosen never changes a selection's answer, or adds to the memory that it
    needs.
12. In a table that's written, every gap in a column with a chosen marker is stored as that marker.
13. Without a chosen marker, a table is written byte for byte as it was before markers could be
    chosen, and the club's C programs need no change.
14. A card that's read as well formed is whole. If it's one of a table's own, `extract` can save it,
    and it reads back with the same value and comment.
15. Short of a crash or a power cut, an unfinished save leaves its file as it was.

## Other rules
Cards
- Text is printable ASCII. Spaces at the end of a string are padding: they're dropped when it's
  read, and a string that ends in one can't be written. Comments are trimmed both ways.
- A header's real is read as the nearest double. An integer beyond 64 signed bits, a complex number
  or a real beyond a double's range is kept as it's written, as a `numeral`.
- A card that breaks the rules is returned as `malformed`, with its bytes, and can't be written. It
  only stops a table from being read if the table depends on it. In a comment, a byte that FITS
  doesn't allow is read as `?`.
- A malformed card has the keyword that it counts as. README.md says which that is for TZERO, TSCAL,
  TNULL, THEAP, ZTABLE and CONTINUE. For any other, it's the first eight characters as far as an
  equals sign, trimmed and in capitals. One that counts as a keyword that says how the table is
  stored isn't among its own cards, so `extract` doesn't name it.
- A part whose last padding is cut off is refused.
- Only END and 77 spaces ends a header, and any other card with that keyword is malformed. A header
  with no such END is refused: as `missing_keyword` if it would run on through a block that starts
  with XTENSION to a later END, and otherwise as `truncated`.
- A HIERARCH card is commentary, so it's copied but not interpreted.
- A keyword that a table depends on can't appear twice with different values.
- The keywords that say how a part is stored, including CHECKSUM and DATASUM, are left out of a
  table's cards, and a caller can't give them. Checksums are neither written nor verified.
- A caller's long string is continued, even for OBJECT or EXTNAME.
- A string that ends in `&` only gets a CONTINUE card for that if the caller's next card is one.
- A real whose comment leaves no room for its usual spelling takes its shortest, as in `142E7`.
- A word in a string's comment may take the two spaces after CONTINUE, if it fits no other way. The
  standard doesn't allow that, so a strict reader may take that string to end in `&`.
- Only a string's comment can go on to another card. A column's name with its comment, and its unit,
  have to fit in one card each.

Columns
- When a whole table is read, one bad column, name or unit refuses it. Nothing in those is replaced
  by `?`.
- Integers are read as `integers` whenever they all fit, even if they were written as `unsigned`. A
  column that fits neither type is refused. A missing integer reads as 0.
- A NaN is always a missing value. TNULL only counts in a column of integers.
- A whole table is refused as `bad_keyword` if it has TZERO, TSCAL or TNULL followed by one of its
  columns' numbers with leading zeros, as in TZERO01. That goes for any kind of column, and even if
  the keyword is in small letters or runs past eight characters. The problem names it as it's
  written, without spaces. The header can still be read by itself, and later tables can be reached.
- Any other keyword with a leading zero, such as TUNIT01, says nothing about a column.
- Texts and bits can't be missing.
- A chosen marker is TNULL plus TZERO, or TNULL alone in a `scaled` column. TNULL is then written
  even if there are no gaps, or no rows. A column that's read has no chosen marker.
- A chosen marker is refused as `out_of_range` if no type holds both it and the readings, and as
  `wrong_kind` on a column that isn't integers. A reading that equals it refuses the table, gaps or
  not, but what's in a missing value's place may equal it.
- Another program's whole-number TZERO is added exactly. One that's written as a real goes by the
  nearest double, and only counts as whole if that's 2^63, or under 2^53 in size.
- Where a column is plain integers because TZERO is taken for a whole number and TSCAL for 1, each
  card that gives either has to agree with that. It agrees if it equals that number, or is that
  number rounded at the last written digit that isn't 0. Otherwise the table is refused as
  `out_of_range`, naming the keyword, or TZERO if neither agrees.
- With any other scaling, integers are returned as they're stored, as `scaled`, and floats are
  returned with the scaling applied. A `scaled` column is refused if its TSCAL or TZERO is an
  integer that no double holds, or a real beyond a double's range.
- A `scaled` column can't be written if its scaling only adds a whole number. Give it as integers.
- TDIM on a column of numbers is an ordinary card, which isn't checked. On a column of texts it
  divides each cell into texts, and any axes after the width are flattened into one.
- Without a TDIM, a TFORM of `rAw` or `rA:SSTRw` divides each cell into texts of width w, and the
  last may be shorter. The form with a separator, as in `8A:SSTR4/032`, is one text, and so is each
  list of characters.
- A list that's longer than its TFORM says, as in `1PJ(5)`, is read.
- Lists that are read may overlap, and an empty one may have any offset. Lists that are written
  never overlap, and use 64-bit descriptors only where 32 bits won't do.
- A problem counts columns and rows from 1, as FITS does, and gives the file's own numbers. A bad
  text, a bad logical or a list outside the heap names its row.

Descriptions and selections
- A fault in the layout refuses the description and every selection. That's one in BITPIX, NAXIS,
  NAXIS1, NAXIS2, PCOUNT, GCOUNT, TFIELDS, THEAP or any TFORM, or a table that's cut short.
- Any `ZTABLE = T` does the same, as `compressed`, and a malformed ZTABLE as `bad_value`. With any
  other value it's an ordinary card, and so it is in a primary header.
- A fault in a cell, or in a column's own cards, only refuses a selection that chooses it. Those
  cards are TTYPE, TUNIT, TZERO, TSCAL, TNULL and a text column's TDIM, and any such as TZERO01.
- A column whose own cards would refuse it is described by that problem, in place of its kind and
  count. A name or a unit that can't be read is given as empty.
- A name chooses the first column that has it, ignoring case. A name that can't be read matches
  nothing.
- `bad_selection` names the column or the range as the caller gave it. For a column that's chosen
  twice, that's the second mention.
- The chosen values alone decide between `integers` and `unsigned`, and count towards the limit each
  time that they're returned.
- A selection of more than 2^56 rows is refused as `too_large`.
- The cards that README.md lists follow their column. One whose number has a leading zero, or isn't
  one of the table's columns, stays as it is. A malformed one is renumbered, and keeps its bytes.

The recorder
- It only adds a scan or a selection to a file that's empty, or that's whole FITS parts to its end.
- If a write fails, as on a full disk or past a limit on file size, it says so and exits with 1. The
  file is put back as it was, and a new one is left empty, since another recorder may have it open.
- A signal that ends it during a save, such as Ctrl-C's, puts the file back first.
- A crash, SIGKILL or a power cut can still leave part of a scan. The recorder then refuses that
  file, and doesn't repair it.
- Recorders that share a file take turns to write. Reading doesn't wait for them, so it may find the
  last scan cut short. If what it's reading is cut back meanwhile, it says so and exits with 1.
- It refuses a table or a selection that has over 100 million values, or needs over half of the
  machine's memory. The file itself may be any size.
- `columns` prints a column's problem on that column's line. A table that can't be described still
  has its number, and doesn't hide the later ones.
- A table, column or row number that's 0 or too large has the right form, so it exits with 1. An
  empty item, as in `TIME,`, exits with 2, but an empty COLUMNS or ROWS chooses nothing. Only `all`
  by itself, in small letters, means everything.
- `extract` gives MARKER to signed and unsigned columns, and not to `scaled` ones. A MARKER beyond
  64 signed bits exits with 1, even if the selection has no such column.
- If a selection can't be written, the problem gives the column's number in the selection.
- `extract` leaves out each malformed card that the selection has. Only once that's saved does it
  print them on standard error, as the file has them, with `?` for a byte that can't be printed. A
  well-formed CONTINUE card after a string's malformed first card stays, and is never joined to
  another string.
