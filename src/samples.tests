// Builds files by hand, with none of the library's code, for the tests of reading.

// Returns these lines as cards, just as they're typed. A question mark stands for the byte 0xB0,
// which FITS doesn't allow.
pub fn typed(lines: [Str]) -> List<u8> {
  lines.map(line => line.pad_end(80)).join("").bytes.replace("?", [0xb0])
}

// Takes cards as "KEY=value", and returns them as a padded header. The lines go after them.
pub fn header_of(cards: [Str], lines: [Str] = []) -> List<u8> {
  var text = ""
  for entry in cards {
    (keyword, value) = entry.cut('=')
    text.add("{keyword.pad_end(8)}= {value else ""}".pad_end(80))
  }

  padded(concat([text, typed(lines), "END"]), ' ')
}

pub fn padded(bytes: [u8], fill: u8 = 0) -> List<u8> {
  var blocks = copy bytes
  while blocks.size % 2880 != 0 { blocks.push(fill) }
  blocks
}

pub fn empty_primary() -> List<u8> { header_of(["SIMPLE=T", "BITPIX=8", "NAXIS=0"]) }

// Returns a file whose table starts at byte 2880. The cards go after NAXIS2, and then the lines.
pub fn table_file(
  row_size: Int,
  rows: Int,
  cards: [Str],
  area: [u8],
  lines: [Str] = [],
) -> List<u8> {
  sizes: List<Text> = ["NAXIS1={row_size}", "NAXIS2={rows}", "PCOUNT={area.size - row_size * rows}"]
  start: List<Str> = [
    "XTENSION='BINTABLE'",
    "BITPIX=8",
    "NAXIS=2",
    sizes[0],
    sizes[1],
    sizes[2],
    "GCOUNT=1",
  ]
  empty_primary() + header_of(start + cards, lines) + padded(area)
}

// Returns a file with this many columns of one form, all of whose cells store these bytes.
pub fn like_columns(
  count: Size,
  code: Str,
  cell: [u8],
  cards: [Str] = [],
  lines: [Str] = [],
  rows: Size = 1,
) -> List<u8> {
  start = ["TFIELDS={count}"] + List.filled_by(count, i => "TFORM{i + 1}='{code}'")
  area = List.filled_by(rows * count * cell.size, i => cell[i % cell.size])
  table_file(count * cell.size, rows, start.map(entry => entry[..]) + cards, area, lines)
}

// With the standard's offset, these columns would read as 40000.
pub fn stored_7232(count: Size, lines: [Str]) -> List<u8> {
  like_columns(count, "1I", [0x1c, 0x40], lines: lines)
}

// Returns a file with a column of lists. Each row is a count and an offset.
pub fn lists_file(code: Str, rows: [(Int, Int)], after_rows: [u8], cards: [Str] = []) -> List<u8> {
  is_wide = code.contains("Q")
  var area = List<u8>()
  for (count, offset) in rows {
    for number in [count, offset] {
      if is_wide { area.put_be64(u64.wrap(number)) } else { area.put_be32(u32.wrap(number)) }
    }
  }

  form_card = "TFORM1='{code}'"
  start: List<Str> = ["TFIELDS=1", form_card]
  table_file(if is_wide { 16 } else { 8 }, rows.size, start + cards, area + after_rows)
}

// Returns an odd number of just this many bits. A double holds it only if that's 53 or fewer.
pub fn odd_number(width: Int, noise: u64) -> i128 { i128((noise | 1 << 63) >> (64 - width) | 1) }

// A table whose second OBJECT has a degree sign, and whose last list of PEAKS ends past the heap.
pub fn survey() -> List<u8> {
  objects: List<List<u8>> = [
    copy "Sun ".bytes,
    ['4', '5', 0xb0, ' '],
    copy "Moon".bytes,
    copy "Sun ".bytes,
  ]
  lists: List<(u32, u32)> = [(1, 0), (2, 4), (0, 0), (2, 8)]
  var area = List<u8>()
  for row, (count, offset) in lists {
    area.put_be64(u64(10 * (row + 1)))
    area.extend(objects[row])
    for reading in 40001 + 4 * row..40005 + 4 * row {
      area.put_be16(u16(if reading == 40010 { 0x8000 } else { reading - 32768 }))
    }

    area.put_be32(count)
    area.put_be32(offset)
  }

  for peak in 1..=3 { area.put_be32(u32(peak)) }
  cards = [
    "TFIELDS=4",
    "TTYPE1='TIME'",
    "TFORM1='1K'",
    "TTYPE2='OBJECT'",
    "TFORM2='4A'",
    "TTYPE3='DATA'",
    "TFORM3='4I'",
    "TZERO3=32768",
    "TNULL3=-32768",
    "TTYPE4='PEAKS'",
    "TFORM4='1PJ'",
    "TELESCOP='Dish'",
    "TDISP1='I6'",
    "TDIM3='(2,2)'",
    "1CRVL3=1.42E9",
    "TDMAX3=40016",
  ]
  table_file(28, 4, cards, area)
}

// A table whose column A holds 5 and the largest unsigned integer, and whose B has a TZERO02.
pub fn misnumbered_pair(second_form: Str = "1I") -> List<u8> {
  form_card = "TFORM2='{second_form}'"
  cards: List<Str> = [
    "TFIELDS=2",
    "TTYPE1='A'",
    "TFORM1='1K'",
    "TZERO1=9223372036854775808",
    "TTYPE2='B'",
    form_card,
    "TZERO02=32768",
  ]
  var area = List<u8>()
  for stored in [u64(0x8000_0000_0000_0005), 0x7fff_ffff_ffff_ffff] {
    area.put_be64(stored)
    area.put_be16(7)
  }

  table_file(10, 2, cards, area)
}
