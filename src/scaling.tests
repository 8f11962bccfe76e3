import ./column { Scaled }
import ./helpers { read_cell, read_whole }
import ./samples { like_columns, odd_number, table_file }

// ## A whole offset, which leaves the integers plain

test "an offset is exact however it's written" {
  expect read_cell(
    "I",
    [each("TZERO1=32768", "TZERO1=32768.", "TZERO1=3.2768D4")],
    [0x7f, 0xff],
  ).values == :integers([65535])

  zero = each("TZERO1=9223372036854775808", "TZERO1=9.223372036854775808E18")
  expect read_cell("K", [zero], [0x7f, 255, 255, 255, 255, 255, 255, 254]).values
    == :unsigned([u64.max_value() - 1])
}

test "the marker is compared before the offset is added" {
  expect read_cell("2B", ["TZERO1=-128", "TNULL1=0"], [0, 128]).missing == [true, false]
}

test "a value that no integer type holds is refused" {
  expect read_cell("B", ["TZERO1=18446744073709551615"], [1]) fails Problem {
    reason: :out_of_range,
    ..,
  }
}

test "a marker or an offset that can't be read isn't ignored" {
  expect read_cell(
    "B",
    [each("TNULL1='x'", "tnull1=5", "TZERO1=1 2", "TZERO1=T")],
    [1],
  ) fails Problem { reason: :bad_value, .. }
}

// ## Any other scaling

test "scaled integers are returned as they're stored" {
  expect read_cell("B", ["TSCAL1=0.1", "TZERO1=-3"], [7]).values
    == :scaled(Scaled { stored: [7], scale: 0.1, zero: -3.0 })
  expect read_cell("B", ["TZERO1=0.5"], [7]).values
    == :scaled(Scaled { stored: [7], scale: 1.0, zero: 0.5 })
  expect read_cell("B", ["TZERO1=9007199254740993.0"], [7]).values is :scaled(_)
  expect read_cell("B", ["TSCAL1=1.0", "TZERO1=9007199254740993"], [7]).values
    == :integers([9007199254741000])
  expect read_cell("B", ["TSCAL1='x'"], [7]) fails Problem { reason: :bad_value, place: "TSCAL1" }
}

test "a whole offset doesn't hide a scale" {
  zero = each("TZERO1=5", "TZERO1=5.0")
  expect read_cell("B", ["TSCAL1=2", zero], [7]).values
    == :scaled(Scaled { stored: [7], scale: 2.0, zero: 5.0 })
}

test "scaled floats are returned as what they stand for" {
  cards: List<Str> = ["TSCAL1=2", "TZERO1=10"]
  ones: List<u8> = [0x3f, 0x80, 0, 0, 0x3f, 0x80, 0, 0]
  expect read_cell("2E", cards, ones).values == :reals([12.0, 12.0])
  expect read_cell("C", cards, ones).values is :complex([number])
    and number.real == 12.0
    and number.imaginary == 2.0
}

test "a scaled column's offset isn't rounded" {
  // These are ticks of a microsecond, from a start that's given in nanoseconds.
  expect read_cell("B", ["TSCAL1=1000", "TZERO1=1799366400000000001"], [7]) fails Problem {
    reason: :out_of_range,
    place: "TZERO1",
  }
}

test "a large offset is kept if a double holds it, however it's spelled" {
  zero = each("TZERO1=18446744073709551616", "TZERO1=+0018446744073709551616")
  expect read_cell("B", ["TSCAL1=2", zero], [7]).values
    == :scaled(Scaled { stored: [7], scale: 2.0, zero: 18446744073709551616.0 })
}

test "a scale that's too small for a double isn't read as 0" {
  expect read_cell("B", ["TSCAL1=1E-999"], [7]) fails Problem {
    reason: :out_of_range,
    place: "TSCAL1",
  }
}

test "any integer in a scaling comes back exactly, or is refused if no double holds it" (
  noise: u64,
  is_negative: Bool,
) {
  (width, shift) = (each(2, 52, 53, 54, 63, 64), each(0, 10, 11, 40))
  number = (odd_number(width, noise) << shift) * if is_negative { -1 } else { 1 }
  (keyword, other) = each(("TZERO1", "TSCAL1=0.5"), ("TSCAL1", "TZERO1=0.5"))
  given = "{keyword}={number}"
  if width > 53 {
    expect read_cell("B", [given, other], [7]) fails Problem { reason: :out_of_range, place }
      and place == keyword
  } else {
    expect read_cell("B", [given, other], [7]).values is :scaled(Scaled { scale, zero, .. })
      and (if keyword == "TZERO1" { zero } else { scale }).to_fixed(0) == "{number}"
  }
}

// ## Reals that are taken for whole numbers

test "the standard's widest offset counts only if that's what its digits say" {
  stored: List<u8> = [0x80, 0, 0, 0, 0, 0, 0, 5]
  zero = each(
    "9223372036854775808.0",
    "9.223372036854776E18",
    "9.2233720368547758E18",
    "9223372036854776000.0",
  )
  expect read_cell("1K", ["TZERO1={zero}"], stored).values == :integers([5])
  expect read_cell("1K", ["TZERO1=9223372036854775807"], stored).values == :integers([4])

  other = each("9223372036854775807.0", "9.223372036854775807E18")
  expect read_cell("1K", ["TZERO1={other}"], stored) fails Problem {
    reason: :out_of_range,
    place: "TZERO1",
  }
}

test "of all the integers that are taken for 2^63, only its roundings count" {
  zero = (i128(1) << 63) + each(-513..=1025)
  given = "TZERO1={zero}.0"
  if "{zero}".strip_prefix("922337203685477") is some("5808" | "5810" | "5800" | "6000") {
    expect read_cell("B", [given], [7]).values == :unsigned([(1 << 63) + 7])
  } else if -512 <= zero - (i128(1) << 63) <= 1024 {
    expect read_cell("B", [given], [7]) fails Problem { reason: :out_of_range, place: "TZERO1" }
  } else {
    expect read_cell("B", [given], [7]).values is :scaled(_)
  }
}

test "integers aren't passed off as plain by rounding their scaling" {
  one: List<u8> = [0, 0, 0, 1]
  expect read_cell("1J", ["TZERO1=3.2768D+04", "TSCAL1=1.000E0"], one).values == :integers([32769])
  expect read_cell("1J", ["TZERO1=0.1"], one).values
    == :scaled(Scaled { stored: [1], scale: 1.0, zero: 0.1 })

  (keyword, real) = each(("TZERO1", "4503599627370496.5"), ("TSCAL1", "1.0000000000000001"))
  expect read_cell("1J", ["{keyword}={real}"], one) fails Problem { reason: :out_of_range, place }
    and place == keyword
}

// Spells `digits` / 10^`places` as a real, in each way that a sender might.
fn any_spelling(sign: Str, digits: Str, places: Int) -> Text {
  (whole, fraction) = (digits[..digits.size - places], digits[digits.size - places..])
  sign + each(
    "{whole}.{fraction}",
    "00{whole}.{fraction}00",
    "{digits[..1]}.{digits[1..]}E{whole.size - 1}",
    ".00{digits}d+0{whole.size + 2}",
    "{digits}0D-{places + 1}",
  )
}

test "a real only makes a column plain if it's the whole number that it's taken for" (noise: u64) {
  whole = each(0, odd_number(each(1, 16, 52, 53), noise))
  fraction = each("", "5", "0000000000000001", "99999999999999999")
  sign = each("", "-")
  given = "TZERO1={any_spelling(sign, "{whole}{fraction}", fraction.size)} / 1.0"
  nearest = "{sign}{whole}.{fraction}".to_float() else never
  if fraction.is_empty() {
    expect read_cell("B", [given], [7]).values
      == :integers([Int(if sign == "-" { 7 - whole } else { 7 + whole })])
  } else if nearest == nearest.floor() and nearest.abs() < 2.0.powi(53) {
    expect read_cell("B", [given], [7]) fails Problem { reason: :out_of_range, place: "TZERO1" }
  } else {
    expect read_cell("B", [given], [7]).values
      == :scaled(Scaled { stored: [7], scale: 1.0, zero: nearest })
  }
}

test "a scale that's taken for 1 has to be 1, however it and the offset are written" {
  (digits, places) = each(("1", 0), ("10000000000000001", 16), ("099999999999999999", 17))
  scale = "TSCAL1={any_spelling(each("", "+"), digits, places)}"
  zero = each("TZERO1=", "TZERO1=5", "TZERO1=5.0", "TZERO1=9223372036854775808")
  if digits == "1" {
    expect read_cell("B", [scale, zero], [7]) == read_cell("B", [zero], [7])
  } else {
    expect read_cell("B", [scale, zero], [7]) fails Problem {
      reason: :out_of_range,
      place: "TSCAL1",
    }
  }
}

test "each card of a repeated offset has to agree, in any column" {
  (exact, other) = ("TZERO2=32768.0", "TZERO2=32768.0000000000000001")
  expect read_whole(like_columns(2, "B", [7], [exact, "TZERO2=3.2768E4"])).columns[1].values
    == :integers([32775])
  expect read_whole(like_columns(2, "B", [7], each([exact, other], [other, exact]))) fails Problem {
    reason: :out_of_range,
    place: "TZERO2",
  }
}

test "digits don't matter for a scaled column, for floats, or for no column" {
  (scale, zero) = ("TSCAL1=1.0000000000000001", "TZERO1=4503599627370496.5")
  expect read_cell("B", [scale, "TZERO1=0.5"], [7]).values
    == :scaled(Scaled { stored: [7], scale: 1.0, zero: 0.5 })
  expect read_cell("B", ["TSCAL1=2", zero], [7]).values
    == :scaled(Scaled { stored: [7], scale: 2.0, zero: 4503599627370496.0 })
  expect read_cell("E", [scale, zero], [0x3f, 0x80, 0, 0]).values == :reals([4503599627370497.0])
  expect read_cell("B", ["TZERO10=4503599627370496.5"], [7]).values == :integers([7])
}

test "a card that's left after END has no say" {
  cards = ["TFIELDS=1", "TFORM1='B'", "TZERO1=5.0"]
  file = table_file(1, 1, cards, [7], ["END", "TZERO1  = 5.0000000000000001"])
  expect read_whole(file).columns[0].values == :integers([12])
}
