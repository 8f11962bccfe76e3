// Writes whole files, and reads them back.

import ./src/card { Value }
import ./src/column { Complex, Shape, Values }
import ./src/helpers { integer_column }
import ./src/samples { odd_number }

fn round_trip(source: Table) -> Table {
  file = part.write_primary([]) + table_writer.write_table(source)
  expect file.size % 2880 == 0 and part.read_part(file, 2880).end == file.size
  table_reader.read_table(file, 2880, Int.max_value())
}

fn whole_column(shape: Shape, values: Values) -> Column {
  Column { name: "A", shape, values, missing: List.filled(values.size(), false) }
}

fn text_column(shape: Shape, texts: List<Text>) -> Column {
  Column { name: "TEXT", shape, values: :texts(texts), missing: List.filled(texts.size, false) }
}

// ## Whole tables

// A row with a value for each kind of column. The small types lead to the narrow formats.
data Row { tiny: i8?, short: u16?, long: i32?, wide: Int?, huge: u64, real: i32, flag: Bool? }

test "any table comes back" (first: Row, others: List<Row>) {
  // The first row makes sure that the unsigned column is read as that.
  rows = [Row { ..first, huge: u64.max_value() }] + others
  no_gaps = List.filled(rows.size, false)
  columns: List<Column> = [
    integer_column("TINY", rows.map(row => row.tiny.map(n => Int(n)))),
    integer_column("SHORT", rows.map(row => row.short.map(n => Int(n)))),
    integer_column("LONG", rows.map(row => row.long.map(n => Int(n)))),
    integer_column("WIDE", rows.map(row => row.wide)),
    Column { name: "HUGE", values: :unsigned(rows.map(row => row.huge)), missing: no_gaps },
    Column { name: "REAL", values: :reals(rows.map(row => F64(row.real) / 4.0)), missing: no_gaps },
    Column {
      name: "FLAG",
      values: :logicals(rows.map(row => row.flag else false)),
      missing: rows.map(row => row.flag is none),
    },
  ]
  source = Table { rows: rows.size, columns }
  expect round_trip(source) == source
}

test "a table with no rows, or no columns, comes back" {
  columns: List<Column> = [Column { name: "A", shape: :fixed(3), values: :integers([]) }]
  source = each(Table { rows: 0, columns }, Table { rows: 5, columns: [] })
  expect round_trip(source) == source
}

test "rows that take no bytes take no time, whatever their kind" {
  values: Values = each(:integers([]), :reals([]), :logicals([]), :bits([]), :texts([]))
  source = Table { rows: 1 << 56, columns: [Column { name: "A", shape: :fixed(0), values }] }
  expect round_trip(source) == source
}

// ## Integers

// Fills a type's range apart from one value, which then has to be the marker, and adds a gap.
fn expect_gap_comes_back(least: Int, count: Size, spare: Int) {
  readings: List<Int?> =
    List.filled_by(count, i => if least + i == spare { none } else { least + i })
  source = Table { rows: count, columns: [integer_column("A", readings)] }
  expect round_trip(source) == source
}

test "a gap comes back, whichever byte marks it" {
  least = each(0, -128)
  expect_gap_comes_back(least, 256, least + each(0..256))
}

test "a gap comes back when its marker is -1, 0 or 1" {
  zero = each(0, 32768)
  expect_gap_comes_back(zero - 32768, 65536, zero + each(-1, 0, 1))
}

fn list_column(name: Str, lists: [List<Int?>]) -> Column {
  Column { ..integer_column(name, lists.join([])), shape: :lists(lists.map(list => list.size)) }
}

test "any lists come back" (rows: List<(List<Int?>, List<u8?>)>) {
  columns: List<Column> = [
    list_column("WIDE", rows.map(row => row.0)),
    integer_column("SIZE", rows.map(row => some(row.0.size))),
    list_column("NARROW", rows.map(row => row.1.map(byte => byte.map(n => Int(n))))),
  ]
  source = Table { rows: rows.size, columns }
  expect round_trip(source) == source
}

test "any unsigned integers come back as unsigned" (numbers: List<u64>) {
  source = Table { rows: numbers.size, columns: [whole_column(:fixed(1), :unsigned(numbers))] }
  expect to_unsigned(round_trip(source).columns[0]) == numbers
}

test "any scaled integers come back" (wide: List<Int>, narrow: List<u16>) {
  stored = each(wide, narrow.map(number => Int(number)))
  (scale, zero) = each((0.1, -273.15), (2.0, 5.0), (2.0, 0.0), (1.0, 0.5), (1.0, 1e19))
  values: Values = :scaled(Scaled { stored, scale, zero })
  source = Table { rows: stored.size, columns: [whole_column(:fixed(1), values)] }
  expect round_trip(source) == source
}

test "a scaled column comes back with any scale and zero" (scale_bits: u64, zero_bits: u64) {
  scale = each(F64.from_bits(scale_bits), 1.0)
  zero = each(F64.from_bits(zero_bits), -0.0, 9007199254740992.0, -9223372036854775808.0)
  values: Values = :scaled(Scaled { stored: [-1], scale, zero })
  source = Table { rows: 1, columns: [whole_column(:fixed(1), values)] }
  is_offset = zero == 9223372036854775808.0 or (zero == zero.floor() and zero.abs() < 2.0.powi(53))
  if not scale.is_finite() or not zero.is_finite() or (scale == 1.0 and is_offset) {
    expect round_trip(source) fails Problem { reason: :bad_value, .. }
    return
  }

  expect round_trip(source).columns[0].values is :scaled(back)
    and back.stored == [-1]
    and back.scale.bits() == scale.bits()
    and back.zero.bits() == zero.bits()
}

// ## Reals, complex numbers and bits

fn expect_same_real(found: F64, written: F64) {
  expect found.bits() == written.bits()  // Every NaN has the same bits.
}

test "any reals come back with the same bits, and their gaps" (
  wide: List<F64?>,
  narrow: List<F32?>,
) {
  readings = each(wide, narrow.map(reading => reading.map(number => F64(number))))
  values: Values = :reals(readings.map(reading => reading else 0.1))
  missing = readings.map(reading => reading is none)
  source = Table { rows: readings.size, columns: [Column { name: "A", values, missing }] }
  back = round_trip(source).columns[0]
  numbers = to_reals(back)
  expect back.values is :reals(_) and numbers.size == readings.size
  for i, reading in readings {
    expect_same_real(numbers[i], reading else F64.nan())
    expect back.missing[i] == (reading else F64.nan()).is_nan()
  }
}

test "zero keeps its sign" {
  source = Table { rows: 1, columns: [whole_column(:fixed(1), :reals([-0.0]))] }
  expect round_trip(source).columns[0].values is :reals([zero]) and zero.bits() == 1 << 63
}

test "any bits and complex numbers come back" (rows: List<(List<Bool>, [Bool; 11], i32, i8)>) {
  columns: List<Column> = [
    whole_column(:lists(rows.map(row => row.0.size)), :bits(rows.flat_map(row => row.0))),
    whole_column(:fixed(11), :bits(rows.flat_map(row => row.1))),
    whole_column(
      :fixed(1),
      :complex(rows.map(row => Complex { real: F64(row.2), imaginary: F64(row.3) })),
    ),
  ]
  source = Table { rows: rows.size, columns }
  expect round_trip(source) == source
}

test "a complex number that's missing comes back as missing" {
  given = Complex { real: each(1.5, 0.1), imaginary: -2.0 }
  values: Values = :complex([given, given, given])
  source = Table { rows: 3, columns: [Column { name: "A", values, missing: [false, true, false] }] }
  back = round_trip(source).columns[0]
  expect back.missing == [false, true, false]
  expect back.values is :complex([first, _, last]) and first == given and last == given
}

// ## Texts, names and cards

fn storable(bytes: [u8]) -> Text { bytes.map(byte => ' ' + byte % 95).trim_end().utf8_lossy() }

test "any texts come back" (rows: List<(List<u8>, List<u8>)>) {
  firsts = rows.map(row => storable(row.0))
  columns: List<Column> = [
    text_column(:fixed(0), []),
    text_column(:fixed(1), firsts),
    text_column(:fixed(2), rows.flat_map(row => [storable(row.0), storable(row.1)])),
    text_column(:lists(List.filled(rows.size, 1)), firsts),
  ]
  source = Table { rows: rows.size, columns }
  expect round_trip(source) == source
}

test "a column's name or unit can end in an ampersand" {
  source = Table { rows: 1, columns: [Column { ..integer_column("L&", [1]), unit: "R&" }] }
  expect round_trip(source) == source
}

// Returns a text that takes just this many characters in a card, where a quote takes two.
fn text_taking(room: Size, start: Str, end: Str) -> Text {
  "{start}{"x".repeat(room - start.size - end.size - start.count("'") - end.count("'"))}{end}"
}

test "any name and unit come back if they fit in a card, and are refused if they don't" {
  room = each(4, 67, 68, 69)
  text = text_taking(room, each("", " ", "'"), storable([u8(each(1..95))]))
  named = Column { ..integer_column(text, [1]), unit: text }

  // Neither may be joined to a caller's card that follows it.
  orphan = Card { keyword: "CONTINUE", value: :commentary("  'not mine'") }
  source = Table { cards: each([], [orphan]), rows: 1, columns: [named] }
  if room <= 68 {
    expect round_trip(source) == source
  } else {
    expect round_trip(source) fails Problem { reason: :too_long, place: "TTYPE1" }
  }
}

test "a table can't be written as compressed" {
  value: Value = each(:logical(true), :logical(false), :undefined, :integer(1), :text("T"))
  cards: List<Card> = [Card { keyword: "ZTABLE", value }]
  source = Table { cards, rows: 1, columns: [integer_column("A", [40000])] }
  if value == :logical(true) {
    expect table_writer.write_table(source) fails Problem { reason: :compressed, place: "ZTABLE" }
  } else {
    expect round_trip(source) == source
  }
}

test "cards and columns are found by name" {
  cards: List<Card> = [Card { keyword: "OBJECT", value: :text("Sun") }]
  source = Table {
    cards,
    rows: 0,
    columns: [integer_column("TIME", []), integer_column("Power", [])],
  }

  expect find_card(cards, "OBJECT") == 0 and find_card(cards, "OBJ") is none
  expect find_column(source, "POWER") == 1 and find_column(source, "FLUX") is none
}

// ## A column's numbers in another type

test "integers become reals only if that's exact" {
  expect to_reals(integer_column("A", [0, -9007199254740991, Int.min_value(), none]))
      is [zero, odd, least, gap]
    and zero.bits() == 0
    and odd == -9007199254740991.0
    and least == -9223372036854775808.0
    and gap.is_nan()
  values: Values = each(:integers([9007199254740993]), :unsigned([u64.max_value()]))
  expect to_reals(whole_column(:fixed(1), values)) fails Problem { reason: :out_of_range, .. }
}

test "any integer becomes just that real, or is refused if no double holds it" (noise: u64) {
  width = each(1, 52, 53, 54, 63)
  size = Int(odd_number(width, noise) << each(0, 63 - width))
  (number, values): (Int, Values) = each(
    (size, :integers([size])),
    (-size, :integers([-size])),
    (size, :unsigned([u64(size)])),
    (-size, :scaled(Scaled { stored: [size], scale: -1.0, zero: 0.0 })),
    (size, :scaled(Scaled { stored: [-size], scale: -1.0, zero: 0.0 })),
  )
  source = whole_column(:fixed(1), values)
  if width > 53 {
    expect to_reals(source) fails Problem { reason: :out_of_range, .. }
  } else {
    expect to_reals(source)[0].to_int() == number
  }
}

test "scaled integers become the reals that they stand for" {
  values: Values = :scaled(Scaled { stored: [3], scale: 0.5, zero: 10.0 })
  expect to_reals(whole_column(:fixed(1), values)) == [11.5]
  expect to_reals(text_column(:fixed(1), ["1"])) fails Problem { reason: :wrong_kind, .. }
}

test "a scaled integer isn't rounded on its way to a real" {
  // This stands for 1.
  scaled = Scaled { stored: [9007199254740993], scale: 1.0, zero: -9007199254740992.0 }
  expect to_reals(whole_column(:fixed(1), :scaled(scaled))) fails Problem {
    reason: :out_of_range,
    ..,
  }
}

test "only integers from 0 up become unsigned" {
  expect to_unsigned(integer_column("A", [-1])) fails Problem { reason: :out_of_range, .. }
  values: Values = each(:reals([1.0]), :scaled(Scaled { stored: [3], scale: 0.5, zero: 10.0 }))
  expect to_unsigned(whole_column(:fixed(1), values)) fails Problem { reason: :wrong_kind, .. }
}

test "a column needs a flag for each value, or none at all" {
  source = Column { name: "A", values: :integers([1, 2]), missing: [false] }
  expect to_reals(source) fails Problem { reason: :wrong_count, place: "A" }
  expect to_unsigned(source) fails Problem { reason: :wrong_count, place: "A" }
}

test "what's in a missing value's place doesn't matter" {
  gap = Column { name: "A", values: :integers([-9007199254740993]), missing: [true] }
  expect to_reals(gap)[0].is_nan() and to_unsigned(gap) == [0]
}
