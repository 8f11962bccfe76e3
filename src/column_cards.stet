// Some of a table's own cards are about one column, and end in its number. In a selection, that
// number may belong to another column, so they have to follow their own.

import ./card { Card }

// These bound the values of all the rows, so they'd be wrong for only some.
const extreme_stems = ["TDMIN", "TDMAX"]

const other_stems = ["TDIM", "TDISP", "TCOMM", "TUCD", "TLMIN", "TLMAX"]

// These come after a T, or after the number of an axis.
const coordinate_stems = ["CTYP", "CUNI", "CRVL", "CDLT", "CRPX", "CROT"]

// Returns the cards of a selection from a table that has this many columns. `indexes` has the
// chosen columns' positions there, from 0.
pub fn follow(cards: [Card], columns: Size, indexes: [Size], has_every_row: Bool) -> List<Card> {
  cards.filter_map(entry => {
    (stem, number) = split_keyword(entry.keyword, columns) else return entry
    if not has_every_row and extreme_stems.has(stem) { return none }
    position = try indexes.find(number - 1)
    Card { ..entry, keyword: "{stem}{position + 1}" }
  })
}

// Returns a keyword's stem and its column's number, if it's one that follows a column.
fn split_keyword(keyword: Str, columns: Size) -> (Str, Size)? {
  for size in [4, 5] {
    stem = keyword.first_bytes(size)
    if not is_stem(stem) { continue }
    digits = try keyword.strip_prefix(stem)
    number = try digits.to_u64()
    if digits.starts_with("0") or not (1 <= number <= columns) { return none }
    return (stem, Int(number))
  }

  none
}

fn is_stem(stem: Str) -> Bool {
  extreme_stems.has(stem)
    or other_stems.has(stem)
    or (stem.get(0) is some('T' | '1'..='9')
      and coordinate_stems.has(stem.last_bytes(stem.size - 1)))
}
