// Builds files by hand, with none of the library's code, for the tests of reading.

// Takes cards as "KEY=value", and returns them as a padded header.
pub fn header_of(cards: [Str]) -> List<u8> {
  var text = ""
  for entry in cards {
    (keyword, value) = entry.cut('=')
    text.add("{keyword.pad_end(8)}= {value else ""}".pad_end(80))
  }

  text.add("END")
  padded(text, ' ')
}

pub fn padded(bytes: [u8], fill: u8 = 0) -> List<u8> {
  var blocks = copy bytes
  while blocks.size % 2880 != 0 { blocks.push(fill) }
  blocks
}

pub fn empty_primary() -> List<u8> { header_of(["SIMPLE=T", "BITPIX=8", "NAXIS=0"]) }
