fn pack_all(numbers: [F64]) -> (Precision, List<u8>) {
  pack(numbers, List.filled(numbers.size, false))
}

test "the bytes, worked by hand" {
  expect pack_all([1.0, -0.0]) == (:single, [0x3f, 0x80, 0, 0, 0x80, 0, 0, 0])
  expect pack_all([0.1]) == (:double, [0x3f, 0xb9, 0x99, 0x99, 0x99, 0x99, 0x99, 0x9a])
}

test "one number that would be rounded makes the column double" {
  expect pack_all([1.0, each(16777217.0, 1e39, 1e-46, 0.1)]).0 == :double
}

test "what was a float stays single" (bits: List<u32>) {
  numbers = bits.map(each => F64(F32.from_bits(each))) + [F64.infinity(), F64.nan()]
  expect pack_all(numbers).0 == :single
}

test "a missing number is NaN, and doesn't widen the column" {
  (precision, bytes) = pack([0.1, 2.0], [true, false])
  expect precision == :single
    and unpack(bytes, precision) is [gap, two]
    and gap.is_nan()
    and two == 2.0
}

test "every bit of a number comes back" (numbers: List<F64>) {
  (precision, bytes) = pack_all(numbers)
  back = unpack(bytes, precision)
  expect back.size == numbers.size
  for i, number in numbers {
    expect back[i].bits() == number.bits() or (back[i].is_nan() and number.is_nan())
  }
}
