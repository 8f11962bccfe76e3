// Writes columns that have a chosen marker, and looks at the header and the data.

import ./card { Value }
import ./column { Complex, Table, Values }
import ./helpers { integer_column }
import ./part
import ./samples { empty_primary, padded }
import ./table_reader { read_table }
import ./table_writer { write_table }

fn table_of(source: Column) -> Table {
  rows = if source.shape is :lists(lengths) { lengths.size } else { source.values.size() }
  Table { rows, columns: [source] }
}

// What a file has for its only column. A card that it lacks is undefined.
data Written { form: Value, zero: Value, null: Value, area: List<u8> }

// Also checks that the column comes back, without its marker.
fn written(source: Column) -> Written {
  file = empty_primary() + write_table(table_of(source))
  expect read_table(file, 2880, Int.max_value()) == table_of(Column { ..source, marker: none })

  found = part.read_part(file, 2880)
  keywords = header.Keywords(found.cards)
  Written {
    form: keywords.value("TFORM1"),
    zero: keywords.value("TZERO1"),
    null: keywords.value("TNULL1"),
    area: copy file[found.data_start..found.data_start + found.data_size],
  }
}

fn stored(form: Str, zero: Value, null: Int, area: [u8]) -> Written {
  Written { form: :text(form), zero, null: :integer(null), area }
}

fn shorts(numbers: [Int]) -> List<u8> { numbers.flat_map(number => u16.wrap(number).be_bytes()) }
fn longs(numbers: [Int]) -> List<u8> { numbers.flat_map(number => u32.wrap(number).be_bytes()) }

test "a chosen marker widens a column that has no room for it" {
  readings: List<Int?> = [10, none, 200]
  expect written(integer_column("A", readings, -999))
    == stored("1I", :undefined, -999, shorts([10, -999, 200]))
  expect written(integer_column("A", readings, none))
    == stored("1B", :undefined, 255, [10, 255, 200])
}

test "a chosen marker is TNULL plus TZERO" {
  readings: List<Int?> = [40000, none, 44500]
  (marker, null) = each((65535, 32767), (0, -32768))
  expect written(integer_column("A", readings, marker))
    == stored("1I", :integer(32768), null, shorts([7232, null, 11732]))
  expect written(integer_column("A", readings, -999))
    == stored("1J", :undefined, -999, longs([40000, -999, 44500]))
}

test "a chosen marker is declared even if there are no gaps" {
  expect written(integer_column("A", [1, 2, 3], -1))
    == stored("1B", :integer(-128), 127, [129, 130, 131])
  expect written(integer_column("A", [], -999)) == stored("1I", :undefined, -999, [])
}

test "lists have their chosen marker in the heap" {
  source = Column { ..integer_column("A", [1, none, 3], -999), shape: :lists([2, 0, 1]) }
  expect written(source)
    == stored("1PI(2)", :undefined, -999, longs([2, 0, 0, 4, 1, 4]) + shorts([1, -999, 3]))
}

test "a scaled column's chosen marker is TNULL alone" {
  values: Values = :scaled(Scaled { stored: [4, 0, 6], scale: 0.5, zero: 100.0 })
  expect written(Column { ..integer_column("A", [4, none, 6], -1), values })
    == stored("1I", :real(100.0), -1, shorts([4, -1, 6]))
}

test "the largest unsigned readings can't have a negative marker" {
  source = Column { ..integer_column("A", [1, none], 0), values: :unsigned([u64.max_value(), 0]) }
  area = longs([0x7fff_ffff, -1, 0x8000_0000, 0])
  expect written(source) == stored("1K", :numeral("9223372036854775808"), Int.min_value(), area)
  expect write_table(table_of(Column { ..source, marker: -999 })) fails Problem {
    reason: :out_of_range,
    place: "column 1",
  }
}

test "smaller unsigned readings can have a negative marker" {
  source = Column {
    ..integer_column("A", [1, none], -999),
    values: :unsigned([u64(Int.max_value()), 0]),
  }

  expect write_table(table_of(source))[2880..] == padded(longs([0x7fff_ffff, -1, -1, -999]))
}

test "only integers can have a marker" {
  values: Values = each(
    :reals([1.0]),
    :logicals([true]),
    :complex([Complex { real: 1.0, imaginary: 0.0 }]),
    :bits([true]),
    :texts(["Sun"]),
  )
  expect write_table(table_of(Column { name: "A", values, marker: -999 })) fails Problem {
    reason: :wrong_kind,
    place: "column 1",
  }
}

test "a reading that equals the chosen marker is refused, with or without gaps" {
  values: Values = each(
    :integers([5, 999]),
    :unsigned([5, 999]),
    :scaled(Scaled { stored: [5, 999], scale: 0.5, zero: 100.0 }),
  )
  shape: Shape = each(:fixed(1), :lists([0, 2]))
  clashing = Column { name: "B", shape, values, missing: each([], [true, false]), marker: 999 }
  expect write_table(Table {
    rows: 2,
    columns: [integer_column("A", [1, none], 999), clashing],
  }) fails Problem { reason: :marker_in_use, place: "column 2" }
}

test "what's in a gap's place may equal the chosen marker" {
  expect written(integer_column("A", [7, none], 0)) == stored("1B", :undefined, 0, [7, 0])
}

// The letter of the narrowest type that has both numbers, by the standard's ranges.
fn letter_for(low: Int, high: Int) -> Str {
  if (low >= 0 and high <= 255) or (low >= -128 and high <= 127) { return "B" }
  if (low >= 0 and high <= 65535) or (low >= -32768 and high <= 32767) { return "I" }
  if (low >= 0 and high < 1 << 32) or (low >= -(1 << 31) and high < 1 << 31) { return "J" }
  "K"
}

// The numbers on both sides of each type's ends.
fn edges() -> List<Int> {
  ends: List<Int> = [0, -128, 128, 256, -32768, 32768, 65536, -(1 << 31), 1 << 31, 1 << 32]
  ends.flat_map(end => [end - 1, end]) + [Int.min_value(), Int.max_value()]
}

test "any reading and marker at a type's edges take the narrowest type for both" {
  for reading in edges() {
    for marker in edges() {
      source = integer_column("A", [reading, none], marker)
      if reading == marker {
        expect write_table(table_of(source)) fails Problem { reason: :marker_in_use, .. }
        continue
      }

      found = written(source)
      zero = if found.zero is :integer(number) { number } else { 0 }
      expect found.form == :text("1{letter_for(min(reading, marker), max(reading, marker))}")
      expect found.null == :integer(marker - zero)
    }
  }
}
