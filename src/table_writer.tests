import ./column { Complex, Scaled, Values }
import ./samples { padded }

fn table_of(values: Values, missing: List<Bool> = []) -> Table {
  Table { rows: 2, columns: [Column { name: "A", values, missing }] }
}

// ## The bytes that are written

test "a table, byte for byte" {
  columns: List<Column> = [
    Column { name: "POWER", unit: "count", values: :integers([40000, 9]), missing: [false, true] },
    Column {
      name: "AIM",
      comment: "az, el",
      shape: :fixed(2),
      values: :reals([1.0, 2.0, 0.5, 0.0]),
    },
    Column { name: "", values: :logicals([true, true]), missing: [false, true] },
  ]
  lines = [
    "XTENSION= 'BINTABLE'",
    "BITPIX  =                    8",
    "NAXIS   =                    2",
    "NAXIS1  =                   11",
    "NAXIS2  =                    2",
    "PCOUNT  =                    0",
    "GCOUNT  =                    1",
    "TFIELDS =                    3",
    "TTYPE1  = 'POWER   '",
    "TFORM1  = '1I      '",
    "TUNIT1  = 'count   '",
    "TZERO1  =                32768",
    "TNULL1  =                32767",
    "TTYPE2  = 'AIM     '           / az, el",
    "TFORM2  = '2E      '",
    "TFORM3  = '1L      '",
    "EXTNAME = 'SCAN    '",
    "END",
  ]
  first: List<u8> = [0x1c, 0x40, 0x3f, 0x80, 0, 0, 0x40, 0, 0, 0, 'T']
  second: List<u8> = [0x7f, 0xff, 0x3f, 0, 0, 0, 0, 0, 0, 0, 0]
  expect write_table(Table { cards: [text_card("EXTNAME", "SCAN")], rows: 2, columns })
    == padded(lines.map(line => line.pad_end(80)).join(""), ' ') + padded(first + second)
}

test "data that fills its blocks gets no more padding" {
  (rows, size) = each((0, 2880), (1, 5760), (2880, 5760), (2881, 8640))
  columns: List<Column> = [Column { name: "A", values: :integers(List.filled(rows, 1)) }]
  expect write_table(Table { rows, columns }).size == size
}

test "the offset of the widest unsigned type is written in full" {
  expect write_table(table_of(:unsigned([0, u64.max_value()])))
    .contains("TZERO1  =  9223372036854775808 ")
}

test "lists go in the heap, after the rows" {
  columns: List<Column> = [
    Column { name: "A", shape: :lists([2, 0]), values: :integers([258, 3]) },
    Column { name: "B", shape: :lists([1, 2]), values: :integers([7, 8, 9]) },
  ]
  bytes = write_table(Table { rows: 2, columns })
  expect bytes.contains("PCOUNT  =                    7")
  expect bytes.contains("TFORM1  = '1PI(2)  '") and bytes.contains("TFORM2  = '1PB(2)  '")

  first: List<u8> = [0, 0, 0, 2, 0, 0, 0, 0, 0, 0, 0, 1, 0, 0, 0, 4]
  second: List<u8> = [0, 0, 0, 0, 0, 0, 0, 4, 0, 0, 0, 2, 0, 0, 0, 5]
  expect bytes[2880..] == padded(first + second + [1, 2, 0, 3, 7, 8, 9])
}

test "a text column is as wide as its longest text" {
  bytes = write_table(table_of(:texts(["Sun", "Cas A"])))
  expect bytes.contains("TFORM1  = '5A      '") and not bytes.contains("TDIM1")
  expect bytes[2880..] == padded(concat(["Sun", [u8(0), 0], "Cas A"]))
}

test "each row of bits starts a new byte" {
  flags = "100000001 011111110".replace(" ", "").bytes.map(digit => digit == '1')
  columns: List<Column> = [Column { name: "A", shape: :fixed(9), values: :bits(flags) }]
  bytes = write_table(Table { rows: 2, columns })
  expect bytes.contains("TFORM1  = '9X      '") and bytes[2880..] == padded([0x80, 0x80, 0x7f, 0])
  expect write_table(table_of(:bits([true, true]), [true, false])) fails Problem {
    reason: :cant_be_missing,
    ..,
  }
}

test "a complex number is its real part and then its imaginary one" {
  (imaginary, code) = each((-2.0, "'1C "), (0.1, "'1M "))
  bytes = write_table(table_of(:complex(List.filled(2, Complex { real: 0.0, imaginary }))))
  expect bytes.contains(code) and bytes[2880..2884] == [0, 0, 0, 0]
}

// ## What's refused

test "the values and the flags have to match the rows" {
  expect write_table(table_of(:integers([1]))) fails Problem {
    reason: :wrong_count,
    place: "column 1",
  }

  expect write_table(table_of(:integers([1, 2]), [true])) fails Problem { reason: :wrong_count, .. }
}

test "there's a length for each row, and they add up to the values" {
  lengths: List<Size> = each([3], [1, 1], [2, 2], [1, 1, 1], [1 << 56, 1 << 56])
  columns: List<Column> = [
    Column { name: "A", shape: :lists(lengths), values: :integers([1, 2, 3]) },
  ]
  expect write_table(Table { rows: 2, columns }) fails Problem { reason: :wrong_count, .. }
}

test "a text that wouldn't come back is refused" {
  expect write_table(table_of(:texts(["Sun", each("end ", "é", "a\nb")]))) fails Problem {
    reason: :bad_text,
    place: "column 1",
  }

  expect write_table(table_of(:texts(["a", "b"]), [true, false])) fails Problem {
    reason: :cant_be_missing,
    ..,
  }

  columns: List<Column> = [Column { name: "A", shape: :lists([2]), values: :texts(["a", "b"]) }]
  expect write_table(Table { rows: 1, columns }) fails Problem { reason: :wrong_count, .. }
}

test "a scaling has to be finite, and do more than add a whole number" {
  (scale, zero) = each((1.0, 5.0), (F64.nan(), 0.0), (2.0, F64.infinity()))
  expect write_table(table_of(:scaled(Scaled { stored: [1, 2], scale, zero }))) fails Problem {
    reason: :bad_value,
    ..,
  }
}

test "a caller's card can't contradict the table" {
  source = Table { ..table_of(:integers([1, 2])), cards: [integer_card("TZERO1", 5)] }
  expect write_table(source) fails Problem { reason: :reserved_keyword, place: "TZERO1" }
}

test "a caller may give the axes of numbers, but not of texts" {
  cards: List<Card> = [text_card("TDIM1", "(1,1)")]
  expect write_table(Table { ..table_of(:integers([1, 2])), cards }).contains("TDIM1")
  expect write_table(Table { ..table_of(:texts(["a", "b"])), cards }) fails Problem {
    reason: :reserved_keyword,
    place: "TDIM1",
  }
}

test "a column's name has to fit in one card" {
  columns: List<Column> = [Column { name: "N".repeat(69), values: :integers([]) }]
  expect write_table(Table { rows: 0, columns }) fails Problem {
    reason: :too_long,
    place: "TTYPE1",
  }
}

test "the format's limits" {
  empty = Column { name: "A", shape: :fixed(0), values: :integers([]) }
  expect write_table(Table { rows: 1 << 56, columns: List.filled(999, empty) }).contains("TFORM999")
  expect write_table(Table { rows: 0, columns: List.filled(1000, empty) }) fails Problem {
    reason: :too_many_columns,
    ..,
  }

  expect write_table(Table {
    rows: 0,
    columns: List.filled(2, Column { ..empty, shape: :fixed(1 << 56) }),
  }) fails Problem { reason: :too_large, .. }
}
