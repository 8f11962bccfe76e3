fn packed_signed(numbers: [Int], missing: [Bool]) -> Packed {
  pack(Readings { numbers: :signed(numbers), missing }, true) else panic("offsets are allowed")
}

test "the bytes, worked by hand" {
  expect packed_signed([-128, 127], [false, false]).bytes == [0, 255]
  expect packed_signed([-2, 258], [false, false]).bytes == [0xff, 0xfe, 1, 2]
  expect packed_signed([0, 65534, 7], [false, false, true]) == Packed {
    width: :bits_16,
    zero: 32768,
    null: 32767,
    bytes: [0x80, 0, 0x7f, 0xfe, 0x7f, 0xff],
  }

  expect packed_signed([4294967295], [false]).bytes == [0x7f, 0xff, 0xff, 0xff]
  expect packed_signed([Int.min_value()], [false]).bytes == [0x80, 0, 0, 0, 0, 0, 0, 0]
}

test "signed readings come back" (readings: List<Int?>) {
  numbers = readings.map(reading => reading else 0)
  missing = readings.map(reading => reading is none)
  expect unpack(packed_signed(numbers, missing)) == Unpacked { numbers: :signed(numbers), missing }
}

test "the largest unsigned readings come back" {
  numbers: List<u64> = [u64.max_value(), 0, 0, 1 << 63]
  missing: List<Bool> = [false, true, false, false]
  packed = pack(Readings { numbers: :unsigned(numbers), missing }, true) else panic("it fits")
  expect unpack(packed) == Unpacked { numbers: :unsigned(numbers), missing }
}

test "another program's offset is added exactly, or refused" {
  packed = Packed { width: :bits_8, zero: 1_800_000_000_000_000_001, null: none, bytes: [2] }
  expect unpack(packed)?.numbers == :signed([1_800_000_000_000_000_003])
  expect unpack(Packed { ..packed, zero: i128(u64.max_value()) }) is none
}
