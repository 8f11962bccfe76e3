// A FITS file is made of blocks, and each header and each data area fills a whole number of them.

export const block_size = 2880

// Returns how much room that many bytes take once they're padded.
pub fn padded_size(size: Size) -> Int {
  claim result % 2880 == 0 and size <= result < size + 2880

  size.round_up(block_size)
}

// Whether the bytes after the first `size` are all this one, and just fill that block.
pub spec fn is_padded(bytes: [u8], size: Int, fill: u8) -> Bool {
  bytes.size % 2880 == 0
    and 0 <= size <= bytes.size < size + 2880
    and every at in size..bytes.size { bytes[at] == fill }
}

// Fills the rest of the last block.
pub fn pad(edit bytes: List<u8>, fill: u8) {
  claim bytes.size % 2880 == 0 and old bytes.size <= bytes.size < old bytes.size + 2880
  claim bytes[..old bytes.size] == old bytes
  claim every at in old bytes.size..bytes.size { bytes[at] == fill }

  bytes.grow_to(padded_size(bytes.size), fill)
}
