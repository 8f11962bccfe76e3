// Turns a column's bits into bytes, and back. Each row starts a new byte, with its highest bit.

import ./column { Shape }

pub fn pack(bits: [Bool], shape: Shape) -> List<u8> {
  var bytes = List<u8>(), rest = bits, row: Size = 0
  while not rest.is_empty() {
    count = shape.count_in(row)
    if count > rest.size { panic("the shape adds up to the bits") }
    for eight in rest[..count].chunks(8) {
      var byte = u8(0)
      for at in 0..8 {
        if eight.get(at) == some(true) { byte |= u8(0x80) >> at }
      }

      bytes.push(byte)
    }

    rest = rest[count..]
    row += 1
  }

  bytes
}

pub fn unpack(bytes: [u8], shape: Shape) -> List<Bool> {
  var bits = List<Bool>(), rest = bytes, row: Size = 0
  while not rest.is_empty() {
    count = shape.count_in(row)
    size = (count + 7) / 8
    if size > rest.size { panic("the shape adds up to the bytes") }
    for at in 0..count { bits.push((rest[at / 8] & (u8(0x80) >> (at % 8))) != 0) }
    rest = rest[size..]
    row += 1
  }

  bits
}
