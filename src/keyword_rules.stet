// Which column a card is about. Its keyword is a stem and then the column's number, as in TZERO12.
//
// `split` takes every such keyword apart. The rules only differ over a number that the standard
// doesn't allow, and each of these differences is meant:
//
//   Rule               With a leading zero         With the number of no column
//   is_structural      still reserved              still reserved
//   find_misnumbered   refuses the column          says nothing
//   is_text_axes       an ordinary card            an ordinary card
//   follow             stays as it is              stays as it is

import ./card { Card, digits, keyword_size, readable }
import ./spelling
import ./standard

// These say what a column's stored numbers stand for, so its readings depend on them.
const coding_stems = ["TZERO", "TSCAL", "TNULL"]

// The library writes these itself too. NAXIS takes the number of an axis.
const other_structural_stems = ["NAXIS", "TFORM", "TTYPE", "TUNIT"]

// These bound the values of all the rows, so they'd be wrong for only some.
const extreme_stems = ["TDMIN", "TDMAX"]

const other_following_stems = ["TDIM", "TDISP", "TCOMM", "TUCD", "TLMIN", "TLMAX"]

// These come after a T, or after the number of an axis.
const coordinate_stems = ["CTYP", "CUNI", "CRVL", "CDLT", "CRPX", "CROT"]

// ## A stem and a number

data Numbered { stem: Str, number: u64, has_leading_zero: Bool }

// Returns none unless the keyword ends in a number that 64 bits hold.
fn split(keyword: Str) -> Numbered? {
  stem = keyword.trim_end_chars(digits)
  figures = keyword.bytes[stem.size..]
  Numbered { stem, number: try figures.to_u64(), has_leading_zero: figures.starts_with("0") }
}

// Returns the column that the number stands for among this many, however it's written.
fn Numbered.meant_column(self, columns: Size) -> Size? {
  if 1 <= @number <= columns { Int(@number) } else { none }
}

// The same, but only if it's written as the standard asks.
fn Numbered.column(self, columns: Size) -> Size? {
  if @has_leading_zero { none } else { @meant_column(columns) }
}

// ## Keywords that the library writes itself

// Whether the keyword says how a part is stored. One that a caller gave could contradict the
// library's own, and a checksum would be stale.
pub fn is_structural(keyword: Str) -> Bool {
  claim if standard.is_table_keyword(keyword) { result }

  keyword is "SIMPLE" | "XTENSION" | "BITPIX" | "NAXIS" | "PCOUNT" | "GCOUNT" | "GROUPS" | "EXTEND"
    or keyword is "TFIELDS" | "THEAP" | "CHECKSUM" | "DATASUM"
    or (split(keyword) is some(Numbered { stem, .. })
      and (coding_stems.has(stem) or other_structural_stems.has(stem)))
}

// Whether it's the TDIM of a column that holds texts. That includes their width, so it says how
// they're stored too. There's a flag for each of the table's columns.
pub fn is_text_axes(keyword: Str, holds_texts: [Bool]) -> Bool {
  keyword.starts_with("TDIM")
    and split(keyword) is some(numbered)
    and numbered.stem == "TDIM"
    and numbered.column(holds_texts.size) is some(number)
    and holds_texts[number - 1]
}

// ## Mistyped cards

// Returns the keyword that a malformed line counts as. A table's readings would change if a lookup
// of TZERO12 missed `  tzero 12=5`, so those that they depend on are looked for in the whole line.
// Any other, even a TUNIT12, goes by the first eight characters.
pub fn meant_keyword(line: [u8]) -> Text {
  claim if spelling.is_valued(spelling.keyword_of(line)) {
    result.bytes == spelling.counted_keyword(line)
  }

  if coding_keyword(line) is some(keyword) { return keyword.upper_ascii() }
  for keyword in ["THEAP", "ZTABLE", "CONTINUE"] {
    if line.trim_start().starts_with_no_case_ascii(keyword) { return keyword }
  }

  readable(line.first_items(keyword_size).cut('=').0).upper_ascii()
}

// If a line starts with one of the coding stems and a number, returns those without their spaces.
fn coding_keyword(line: [u8]) -> Text? {
  start = line.trim_start()
  stem = try coding_stems.first_where(each => start.starts_with_no_case_ascii(each))
  number = start[stem.size..].trim_start().span(digits)
  if number.is_empty() { none } else { readable(start[..stem.size]) + readable(number) }
}

// Returns, by a column's number, the first coding keyword that gives that number with leading
// zeros. The standard doesn't allow one such as TZERO01, so applying it would be a guess. Ignoring
// it would change the column's values without a word.
pub fn find_misnumbered(cards: [Card], columns: Size) -> Map<Size, Text> {
  var misnumbered = Map<Size, Text>()
  for entry in cards {
    stem = coding_stems.first_where(each => entry.keyword.starts_with(each)) else continue
    written = written_keyword(entry)
    numbered = split(written) else continue
    if not numbered.stem.equals_no_case_ascii(stem) { continue }
    if numbered.has_leading_zero and numbered.meant_column(columns) is some(number) {
      _ = misnumbered.get_or_insert(number, written)
    }
  }

  misnumbered
}

// Returns a coding keyword as it's written, which may be in small letters. Its zeros may also push
// its number past eight characters, and the rest of that is then read as commentary.
fn written_keyword(entry: Card) -> Text {
  match entry.value {
    :malformed(line) => coding_keyword(line) else entry.keyword
    :commentary(rest) if entry.keyword.size == keyword_size =>
      entry.keyword + readable(rest.bytes.span(digits))
    else => entry.keyword
  }
}

// ## Cards that follow their column

// Returns the cards of a selection from a table that has this many columns. A column's number there
// may belong to another, so a card that's about one takes its new number. `indexes` has the chosen
// columns' positions in the table, from 0.
pub fn follow(cards: [Card], columns: Size, indexes: [Size], has_every_row: Bool) -> List<Card> {
  cards.filter_map(entry => {
    numbered = split(entry.keyword) else return entry
    if not is_following_stem(numbered.stem) { return entry }
    number = numbered.column(columns) else return entry

    if not has_every_row and extreme_stems.has(numbered.stem) { return none }
    position = try indexes.find(number - 1)
    Card { ..entry, keyword: "{numbered.stem}{position + 1}" }
  })
}

fn is_following_stem(stem: Str) -> Bool {
  extreme_stems.has(stem)
    or other_following_stems.has(stem)
    or (stem.get(0) is some('T' | '1'..='9')
      and coordinate_stems.has(stem.last_bytes(stem.size - 1)))
}
