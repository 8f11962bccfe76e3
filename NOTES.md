# Notes

## Open questions
None.

## Rules that must always hold
1. Every integer that I write comes back exactly.
2. The marker for missing values never equals a real value in its column, so no reading turns into
   a gap, and no gap turns into a reading.
3. A column is as narrow as it can be without changing a value. What FITS can't hold unchanged is
   refused, and never rounded or cut short.
4. Each variable-length list lies inside its table's declared storage area, which is the heap. A
   file that says otherwise is refused.
5. Headers and data are padded to whole blocks of 2,880 bytes.
6. A damaged file never crashes the recorder.
7. A scan that the recorder reports as saved can be found in its file.
8. An integer that's returned as plain is the one that the file's sender recorded. If the header
   leaves that in doubt, the table is refused.
9. Every table that the library writes, or has ever written, goes on reading back the same.

## Other rules
Cards
- Text is printable ASCII. Spaces at the end of a string are padding: they're dropped when it's
  read, and a string that ends in one can't be written. Comments are trimmed both ways.
- A header's real is read as the nearest double. An integer beyond 64 signed bits, a complex number
  or a real beyond a double's range is kept as it's written, as a `numeral`.
- A card that breaks the rules is returned as `malformed`, with its bytes, and can't be written. It
  only stops a table from being read if the table depends on it. In a comment, a byte that FITS
  doesn't allow is read as `?`.
- A part whose last padding is cut off is refused.
- A header is refused for lack of an END if one of its later blocks starts with XTENSION.
- A HIERARCH card is commentary, so it's copied but not interpreted.
- A keyword that a table depends on can't appear twice with different values.
- The keywords that say how a part is stored, including CHECKSUM and DATASUM, are left out of a
  table's cards, and a caller can't give them. Checksums are neither written nor verified.
- A caller's long string is continued, even for OBJECT or EXTNAME.
- A string that ends in `&` only gets a CONTINUE card for that if the caller's next card is one.
- Only a string's comment can go on to another card. A column's name with its comment, and its unit,
  have to fit in one card each.

Columns
- When a whole table is read, one bad column, name or unit refuses it. Nothing in those is replaced
  by `?`.
- Integers are read as `integers` whenever they all fit, even if they were written as `unsigned`. A
  column that fits neither type is refused. A missing integer reads as 0.
- A NaN is always a missing value. TNULL only counts in a column of integers.
- A table is refused as `bad_keyword` if it has TZERO, TSCAL or TNULL followed by one of its
  columns' numbers with leading zeros, as in TZERO01. That goes for any kind of column, and even if
  the keyword is in small letters or runs past eight characters. The problem names it as it's
  written. The header can still be read by itself, and later tables can be reached.
- Any other keyword with a leading zero, such as TUNIT01, says nothing about a column.
- Texts and bits can't be missing.
- Another program's whole-number TZERO is added exactly. One that's written as a real goes by the
  nearest double, and only counts as whole if that's 2^63, or under 2^53 in size.
- Where a column is plain integers because TZERO is taken for a whole number and TSCAL for 1, each
  card that gives either has to agree with that. It agrees if it equals that number, or is that
  number rounded at the last written digit that isn't 0. Otherwise the table is refused as
  `out_of_range`, naming the keyword, or TZERO if neither agrees.
- With any other scaling, integers are returned as they're stored, as `scaled`, and floats are
  returned with the scaling applied. A `scaled` column is refused if its TSCAL or TZERO is an
  integer that no double holds, or a real beyond a double's range.
- A `scaled` column can't be written if its scaling only adds a whole number. Give it as integers.
- TDIM on a column of numbers is an ordinary card, which isn't checked. On a column of texts it
  divides each cell into texts, and any axes after the width are flattened into one.
- Without a TDIM, a TFORM of `rAw` or `rA:SSTRw` divides each cell into texts of width w, and the
  last may be shorter. The form with a separator, as in `8A:SSTR4/032`, is one text, and so is each
  list of characters.
- A list that's longer than its TFORM says, as in `1PJ(5)`, is read.
- Lists that are read may overlap, and an empty one may have any offset. Lists that are written
  never overlap, and use 64-bit descriptors only where 32 bits won't do.
- A problem counts columns and rows from 1, as FITS does.

The recorder
- It only adds a scan to a file that's empty, or that's whole FITS parts to its end.
- If a write fails, the file is put back as it was. A crash or a power cut can still leave part of a
  scan. The recorder then refuses that file, and doesn't repair it.
- Recorders that share a file take turns. `show` doesn't wait for them, so it may find the last scan
  cut short.
- It refuses a table that has over 100 million values, or needs over half of the machine's memory.
