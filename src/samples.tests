// Builds files by hand, with none of the library's code, for the tests of reading.

// Takes cards as "KEY=value", and returns them as a padded header.
pub fn header_of(cards: [Str]) -> List<u8> {
  var text = ""
  for entry in cards {
    (keyword, value) = entry.cut('=')
    text.add("{keyword.pad_end(8)}= {value else ""}".pad_end(80))
  }

  text.add("END")
  padded(text, ' ')
}

pub fn padded(bytes: [u8], fill: u8 = 0) -> List<u8> {
  var blocks = copy bytes
  while blocks.size % 2880 != 0 { blocks.push(fill) }
  blocks
}

pub fn empty_primary() -> List<u8> { header_of(["SIMPLE=T", "BITPIX=8", "NAXIS=0"]) }

// Returns a file whose table starts at byte 2880. The cards go after NAXIS2.
pub fn table_file(row_size: Int, rows: Int, cards: [Str], area: [u8]) -> List<u8> {
  sizes: List<Text> = ["NAXIS1={row_size}", "NAXIS2={rows}", "PCOUNT={area.size - row_size * rows}"]
  start: List<Str> = [
    "XTENSION='BINTABLE'",
    "BITPIX=8",
    "NAXIS=2",
    sizes[0],
    sizes[1],
    sizes[2],
    "GCOUNT=1",
  ]
  empty_primary() + header_of(start + cards) + padded(area)
}

// Returns an odd number of just this many bits. A double holds it only if that's 53 or fewer.
pub fn odd_number(width: Int, noise: u64) -> i128 { i128((noise | 1 << 63) >> (64 - width) | 1) }
