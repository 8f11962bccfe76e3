// Turns a column's texts into characters, and back. A text ends at a zero byte or at the end of its
// field, and any spaces before that are padding.

import ./card

// Gives each text a field as wide as the longest. Returns that width, and the fields.
pub fn pack(texts: [Text]) -> (Size, List<u8>) {
  claim result.1.size == result.0 * texts.size

  // A field of no characters wouldn't be there at all.
  var width: Size = 1
  for text in texts { width = max(width, text.size) }
  prove every text in texts { text.size <= width }

  var bytes = List<u8>()
  for text in texts {
    bytes.extend(text)
    bytes.grow_by(width - text.size, 0)
  }

  (width, bytes)
}

// Returns none if the text has a byte that FITS doesn't allow.
fn read_field(field: [u8]) -> Text? {
  text = field[..field.find_or_end(0)]
  if not card.is_printable(text) { return none }
  try text.trim_end().utf8()
}

// How a row's characters are divided: into `count` fields of `width`. The last may be cut short by
// the end of the cell, and anything after it is fill.
pub data Division { width: Size, count: Size }

// Whether a cell of this size has some of every field.
pub spec fn Division.fits(self, cell_size: Int) -> Bool {
  @count == 0 or (@width > 0 and (@count - 1) * @width < cell_size)
}

pub type Unprintable { pub row: Size }

pub fn unpack(bytes: [u8], rows: Size, cell_size: Size, division: Division) -> List<Text>
    fails Unprintable {
  proved require bytes.size == cell_size * rows and division.fits(cell_size)
  claim if succeeds { result.size == division.count * rows }
  claim if fails Unprintable { row } { row < rows }

  var texts = List<Text>()
  if division.count == 0 { return texts }
  for row in 0..rows {
    cell = bytes[row * cell_size..(row + 1) * cell_size]
    for index in 0..division.count {
      field = cell[index * division.width..].first_items(division.width)
      texts.push(read_field(field) else fail Unprintable { row })
    }
  }

  texts
}

// Reads fields of these sizes, which lie end to end.
pub fn unpack_lists(bytes: [u8], sizes: [Size]) -> List<Text> fails Unprintable {
  proved require bytes.size == sizes.sum()
  claim if succeeds { result.size == sizes.size }
  claim if fails Unprintable { row } { row < sizes.size }

  var texts = List<Text>(), rest = bytes
  for row, size in sizes {
    invariant rest.size == sizes[row..].sum()

    texts.push(read_field(rest[..size]) else fail Unprintable { row })
    rest = rest[size..]
  }

  texts
}

// Reads a TDIM such as `(8,4,2)`, whose first axis is the width. Returns none if it isn't one, or
// if it needs more than the cell has.
pub fn division_by_axes(axes: Str, cell_size: Size) -> Division? {
  claim if result is some(division) { division.fits(cell_size) }

  inside = try axes.trim().strip_prefix("(")?.strip_suffix(")")
  (first, others) = inside.cut(',')
  width = try Size.of(try first.trim().to_int())
  var count: Size = 1
  if others is some(list) {
    for axis in list.split(',') {
      count = try Size.of(i128(count) * try Size.of(try axis.trim().to_int()))
    }
  }

  if cell_size == 0 { return Division { width, count: 0 } }
  if width == 0 or i128(width) * count > cell_size { return none }
  Division { width, count }
}

// A cell is one text, unless its TFORM gives a width after the letter, as `80A8` and
// `80A:SSTR8` do. With a separator, as in `80A:SSTR8/032`, the texts have no fixed width.
pub fn division_by_form(code: Str, cell_size: Size) -> Division {
  claim result.fits(cell_size)

  (_, suffix) = code.cut('A')
  declared = suffix?.trim_prefix(":SSTR").to_int()
  width = if declared is some(given) and 0 < given < cell_size { given } else { cell_size }
  Division { width, count: if width == 0 { 0 } else { cell_size.ceil_div(width) } }
}
