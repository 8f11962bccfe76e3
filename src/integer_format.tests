// Chooses for these numbers, and one missing reading after them if there's a gap.
fn choice_for(numbers: [Int], has_gap: Bool = false, may_offset: Bool = true) -> Choice? {
  var all = copy numbers, missing = List.filled(numbers.size, false)
  if has_gap {
    all.push(Int.max_value())  // What's in a missing reading's place doesn't count.
    missing.push(true)
  }

  choose(Readings { numbers: :signed(all), missing }, may_offset)
}

test "the width changes just at each type's edges" {
  for (low, high, format) in [
    (0, 255, Format.unsigned_8),
    (-128, 127, Format.signed_8),
    (-1, 128, Format.signed_16),
    (0, 256, Format.signed_16),
    (-32768, 32767, Format.signed_16),
    (0, 32768, Format.unsigned_16),
    (0, 65535, Format.unsigned_16),
    (-1, 32768, Format.signed_32),
    (0, 65536, Format.signed_32),
    (0, 4294967295, Format.unsigned_32),
    (0, 4294967296, Format.signed_64),
    (-2147483649, 0, Format.signed_64),
    (Int.min_value(), Int.max_value(), Format.signed_64),
  ] {
    expect choice_for([high, low]) == Choice { format, null: none }
  }
}

test "the largest unsigned numbers need the offset" {
  numbers = [u64(0), u64.max_value()]
  missing = [false, false]
  readings = Readings { numbers: :unsigned(numbers), missing }
  expect choose(readings, true) == Choice { format: :unsigned_64, null: none }
  expect choose(readings, false) is none
  expect choice_for([65535], may_offset: false)?.format == :signed_32
}

test "the marker is at the far end of the range, if that's free" {
  expect choice_for([], true) == Choice { format: :unsigned_8, null: 255 }
  expect choice_for([-5], true) == Choice { format: :signed_8, null: 0 }
  expect choice_for([300], true) == Choice { format: :signed_16, null: -32768 }
  expect choice_for([40000], true) == Choice { format: :unsigned_16, null: 32767 }
}

test "the marker finds the only spare byte" (spare: u8) {
  numbers = List.filled_by(256, i => 255 - i).filter(number => number != spare)
  expect choice_for(numbers, true) == Choice { format: :unsigned_8, null: Int(spare) }
}

test "a full range is widened only if it needs a marker" {
  bytes = List.filled_by(256, i => i)
  expect choice_for(bytes)?.format == :unsigned_8
  expect choice_for(bytes, true)?.format == :signed_16
  expect choice_for(List.filled_by(65536, i => i), true)?.format == :signed_32
}

test "the widest type still has a marker when both of its ends are taken" {
  low = Int.min_value()
  expect choice_for([low + 1, Int.max_value(), low], true)?.null == low + 2
}
