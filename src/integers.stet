// Turns a column's integers into big-endian bytes, and back.

import ./integer_format { Readings, Width }

// The zero and the null are the header's TZERO and TNULL.
pub data Packed { width: Width, zero: Zero, null: Int?, bytes: List<u8> }

// A zero that's further out than this would leave no value that 64 bits can hold.
pub type Zero = i128 where -0x2_0000_0000_0000_0000 <= it <= 0x2_0000_0000_0000_0000

pub type Integers = signed(List<Int>) | unsigned(List<u64>)

// A number that's missing is 0.
pub data Unpacked { numbers: Integers, missing: List<Bool> }

// Returns none if the readings need an offset that they may not have, or can't have their chosen
// marker.
pub fn pack(readings: Readings, may_offset: Bool) -> Packed? {
  claim if readings.marker is none and (may_offset or readings.numbers is :signed(_)) {
    result is not none
  }

  claim if result is some(packed) and readings.marker is some(chosen) {
    packed.null is some(null) and null + packed.zero == chosen
  }

  claim if result is some(packed) { packed.holds(readings) }
  claim if result is some(packed) { readings.need(packed.width, may_offset) }
  claim if result is some(packed) {
    -128 <= packed.zero <= 1 << 63 and (may_offset or packed.zero == 0)
  }

  choice = try integer_format.choose(readings, may_offset)
  width = choice.format.width
  zero = choice.format.zero
  var stored = List<Int>()
  stored.reserve(readings.missing.size)
  for i, is_missing in readings.missing {
    if is_missing {
      stored.push(choice.null else never)
    } else {
      stored.push(Int(readings.numbers.at(i) - zero))
    }
  }

  Packed { width, zero, null: choice.null, bytes: to_bytes(stored, width) }
}

// The numbers are unsigned only if one is too large for an Int. Returns none if they fit neither
// type.
pub fn unpack(packed: Packed) -> Unpacked? {
  claim if result is some(unpacked) { packed.gives(unpacked) }

  stored = from_bytes(packed.bytes, packed.width)
  missing = stored.map(number => some(number) == packed.null)

  if stored.all(number => Int.of(packed.value_of(number)) is not none) {
    return Unpacked {
      numbers: :signed(stored.map(number => Int(packed.value_of(number)))),
      missing,
    }
  }

  if stored.all(number => u64.of(packed.value_of(number)) is not none) {
    return Unpacked {
      numbers: :unsigned(stored.map(number => u64(packed.value_of(number)))),
      missing,
    }
  }

  none
}

fn Packed.value_of(self, stored: Int) -> i128 {
  if some(stored) == @null { 0 } else { @zero + stored }
}

fn to_bytes(stored: [Int], width: Width) -> List<u8> {
  proved require every number in stored { width.least <= number <= width.greatest }
  claim result.size == stored.size * width.size
  claim every i in 0..stored.size { stored_at(result, width, i) == stored[i] }

  var bytes = List.filled(stored.size * width.size, u8(0))
  for i, number in stored {
    invariant bytes.size == stored.size * width.size
    invariant every j in 0..i { stored_at(bytes, width, j) == stored[j] }

    match width {
      :bits_8 => bytes[i] = u8.wrap(number)
      :bits_16 => bytes.store_be16(2 * i, u16.wrap(number))
      :bits_32 => bytes.store_be32(4 * i, u32.wrap(number))
      :bits_64 => bytes.store_be64(8 * i, u64.wrap(number))
    }
  }

  bytes
}

fn from_bytes(bytes: [u8], width: Width) -> List<Int> {
  claim result.size == bytes.size / width.size
  claim every i in 0..result.size { result[i] == stored_at(bytes, width, i) }

  match width {
    :bits_8 => bytes.map(byte => Int(byte))
    :bits_16 => List.filled_by(bytes.size / 2, i => Int(i16.wrap(bytes.load_be16(2 * i))))
    :bits_32 => List.filled_by(bytes.size / 4, i => Int(i32.wrap(bytes.load_be32(4 * i))))
    :bits_64 => List.filled_by(bytes.size / 8, i => Int.wrap(bytes.load_be64(8 * i)))
  }
}

// The number at an index, as the standard defines it: big-endian, and in two's complement.
pub spec fn stored_at(bytes: [u8], width: Width, index: Int) -> Int {
  if index < 0 or (index + 1) * width.size > bytes.size { return 0 }
  match width {
    :bits_8 => bytes[index]
    :bits_16 => i16.wrap(bytes.load_be16(2 * index))
    :bits_32 => i32.wrap(bytes.load_be32(4 * index))
    :bits_64 => Int.wrap(bytes.load_be64(8 * index))
  }
}

// Whether a reader that follows the standard would find just these readings.
pub spec fn Packed.holds(self, readings: Readings) -> Bool {
  @bytes.size == readings.missing.size * @width.size and every i in 0..readings.missing.size {
    stored = stored_at(@bytes, @width, i)
    readings.missing[i] == (@null is some(null) and null == stored)
      and (readings.missing[i] or stored + @zero == readings.numbers.at(i))
  }
}

// Whether a reader that follows the standard would find just these numbers.
pub spec fn Packed.gives(self, unpacked: Unpacked) -> Bool {
  unpacked.missing.size == @bytes.size / @width.size and every i, is_missing in unpacked.missing {
    stored = stored_at(@bytes, @width, i)
    is_missing == (@null is some(null) and null == stored)
      and unpacked.numbers.at(i) == if is_missing { 0 } else { stored + @zero }
  }
}

pub spec fn Integers.at(self, index: Int) -> Int? {
  match self {
    :signed(numbers) => numbers.get(index)
    :unsigned(numbers) => if 0 <= index < numbers.size { Int(numbers[index]) } else { none }
  }
}

// Every integer returns exactly, and just the missing ones return as missing.
pub proof fn integers_come_back(readings: Readings, may_offset: Bool) {
  claim if pack(readings, may_offset) is some(packed) {
    unpack(packed) is some(back)
      and back.missing == readings.missing
      and every i in 0..readings.missing.size {
        readings.missing[i]
          or (back.numbers.at(i) is some(number) and number == readings.numbers.at(i))
      }
  }
}
