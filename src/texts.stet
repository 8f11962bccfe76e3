// Turns a column's texts into characters, and back. A text ends at a zero byte or at the end of its
// field, and any spaces before that are padding.

import ./card

// Gives each text a field as wide as the longest. Returns that width, and the fields.
pub fn pack(texts: [Text]) -> (Size, List<u8>) {
  claim result.1.size == result.0 * texts.size

  // A field of no characters wouldn't be there at all.
  var width: Size = 1
  for text in texts { width = max(width, text.size) }
  prove every text in texts { text.size <= width }

  var bytes = List<u8>()
  for index, text in texts {
    invariant bytes.size == width * index

    bytes.extend(text)
    bytes.grow_by(width - text.size, 0)
  }

  (width, bytes)
}

// Returns none if the text has a byte that FITS doesn't allow.
fn read_field(field: [u8]) -> Text? {
  text = field[..field.find_or_end(0)]
  if not card.is_printable(text) { return none }
  try text.trim_end().utf8()
}

// How a row's characters are divided: into `count` fields of `width`. The last may be cut short by
// the end of the cell, and anything after it is fill.
pub data Division { width: Size, count: Size }

pub fn unpack(bytes: [u8], cell_size: Size, division: Division) -> List<Text>? {
  var texts = List<Text>()
  if cell_size == 0 or division.width == 0 { return texts }
  for cell in bytes.chunks(cell_size) {
    for index, field in cell.chunks(division.width) {
      if index < division.count { texts.push(try read_field(field)) }
    }
  }

  texts
}

// Reads fields of these sizes, which lie end to end.
pub fn unpack_lists(bytes: [u8], sizes: [Size]) -> List<Text>? {
  var texts = List<Text>(), rest = bytes
  for size in sizes {
    texts.push(try read_field(rest.slice(0, size) else panic("the sizes add up to the bytes")))
    rest = rest[size..]
  }

  texts
}

// Reads a TDIM such as `(8,4,2)`, whose first axis is the width. Returns none if it isn't one, or
// if it needs more than the cell has.
pub fn division_by_axes(axes: Str, cell_size: Size) -> Division? {
  inside = try axes.trim().strip_prefix("(")?.strip_suffix(")")
  (first, others) = inside.cut(',')
  width = try Size.of(try first.trim().to_int())
  var count: Size = 1
  if others is some(list) {
    for axis in list.split(',') {
      count = try Size.of(i128(count) * try Size.of(try axis.trim().to_int()))
    }
  }

  if cell_size == 0 { return Division { width, count: 0 } }
  if width == 0 or i128(width) * count > cell_size { return none }
  Division { width, count }
}

// A cell is one text, unless its TFORM gives a width after the letter, as `80A8` does.
pub fn division_by_form(code: Str, cell_size: Size) -> Division {
  (_, suffix) = code.cut('A')
  width = if suffix?.to_int() is some(given) and 0 < given < cell_size { given } else { cell_size }
  Division { width, count: if width == 0 { 0 } else { cell_size.ceil_div(width) } }
}
