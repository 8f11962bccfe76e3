// Turns a column's reals into IEEE 754 floats, and back. NaN is the marker for a missing value.

pub type Precision = single | double

// Uses single precision if that changes no bit of any number that's there.
pub fn pack(numbers: [F64], missing: [Bool]) -> (Precision, List<u8>) {
  require missing.size == numbers.size
  claim result.1.size == numbers.size * if result.0 == :single { 4 } else { 8 }
  claim every i, number in numbers {
    back = stored_at(result.1, result.0, i)
    if missing[i] or number.is_nan() { back.is_nan() } else { identical(back, number) }
  }

  stored = List.filled_by(numbers.size, i => if missing[i] { F64.nan() } else { numbers[i] })
  var bytes = List<u8>()
  if stored.all(number => number.is_nan() or F64(F32(number)).bits() == number.bits()) {
    bytes.reserve(4 * stored.size)
    for number in stored { bytes.put_be32(F32(number).bits()) }
    return (:single, bytes)
  }

  bytes.reserve(8 * stored.size)
  for number in stored { bytes.put_be64(number.bits()) }
  (:double, bytes)
}

pub fn unpack(bytes: [u8], precision: Precision) -> List<F64> {
  claim result.size == bytes.size / if precision == :single { 4 } else { 8 }
  claim every i, number in result { identical(number, stored_at(bytes, precision, i)) }

  match precision {
    :single => List.filled_by(bytes.size / 4, i => F64(F32.from_bits(bytes.load_be32(4 * i))))
    :double => List.filled_by(bytes.size / 8, i => F64.from_bits(bytes.load_be64(8 * i)))
  }
}

// The number at an index, as the standard defines it.
spec fn stored_at(bytes: [u8], precision: Precision, index: Int) -> F64 {
  match precision {
    :single => F64(F32.from_bits(bytes.be32(4 * index) else 0))
    :double => F64.from_bits(bytes.be64(8 * index) else 0)
  }
}
