// Turns a column's bits into bytes, and back. Each row starts a new byte, with its highest bit.

import ./column { Shape }

pub fn pack(bits: [Bool], shape: Shape, rows: Size) -> List<u8> {
  proved require shape.holds(rows, bits.size)
  claim shape.takes(rows, :bit, result.size)

  // Rows that take no bytes can be too many to count through.
  if shape == :fixed(0) { return [] }

  var bytes = List<u8>(), rest = bits
  for row in 0..rows {
    invariant rest.size == bits.size - shape.values_in(row)
    invariant bytes.size == shape.bytes_in(row, :bit)

    count = shape.count_in(row)
    for eight in rest[..count].chunks(8) {
      var byte = u8(0)
      for at in 0..8 {
        if eight.get(at) == some(true) { byte |= u8(0x80) >> at }
      }

      bytes.push(byte)
    }

    rest = rest[count..]
  }

  bytes
}

pub fn unpack(bytes: [u8], shape: Shape, rows: Size) -> List<Bool> {
  proved require shape.takes(rows, :bit, bytes.size)
  claim shape.holds(rows, result.size)

  if shape == :fixed(0) { return [] }

  var bits = List<Bool>(), rest = bytes
  for row in 0..rows {
    invariant rest.size == bytes.size - shape.bytes_in(row, :bit)
    invariant bits.size == shape.values_in(row)

    count = shape.count_in(row)
    for at in 0..count { bits.push((rest[at / 8] & (u8(0x80) >> (at % 8))) != 0) }
    rest = rest[(count + 7) / 8..]
  }

  bits
}
