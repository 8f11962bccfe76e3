# Notes

## Open questions
- Does a list's "declared storage area" mean only the heap, or also the greatest length that a
  column's TFORM gives, as in `1PJ(5)`? We take it to be the heap. A list that's longer than its
  TFORM says has only one meaning, so it's read.
- Should a file be read if only its last padding is cut off? We refuse that part, since the spec
  asks for whole blocks, and a table that was added after it couldn't be found.

## Rules that must always hold
1. Every integer that I write comes back exactly.
2. The marker for missing values never equals a real value in its column, so no reading turns into
   a gap, and no gap turns into a reading.
3. A column is as narrow as it can be without changing a value. What FITS can't hold unchanged is
   refused, and never rounded or cut short.
4. Each variable-length list lies inside its table's declared storage area. A file that says
   otherwise is refused.
5. Headers and data are padded to whole blocks of 2,880 bytes.
6. A damaged file never crashes the recorder.
