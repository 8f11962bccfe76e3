// Chooses how a column of integers is stored: its width, its offset and its marker for missing
// values.

// FITS has four types of integer. Only the byte is unsigned.
pub table Width | size: Size | least: Int           | greatest: Int {
  bits_8        | 1          | 0                    | 255
  bits_16       | 2          | -32768               | 32767
  bits_32       | 4          | -2147483648          | 2147483647
  bits_64       | 8          | -9223372036854775808 | 9223372036854775807
}

// A value is the stored number plus the column's zero. Only the standard's own offsets are used
// (FITS 4.0, table 19), since other programs turn a column with any other into floats.
pub table Format | width: Width | zero: i128 {
  unsigned_8     | :bits_8      | 0
  signed_8       | :bits_8      | -128
  signed_16      | :bits_16     | 0
  unsigned_16    | :bits_16     | 32768
  signed_32      | :bits_32     | 0
  unsigned_32    | :bits_32     | 2147483648
  signed_64      | :bits_64     | 0
  unsigned_64    | :bits_64     | 9223372036854775808
}

pub fn Format.least(self) -> i128 { @zero + @width.least }
pub fn Format.greatest(self) -> i128 { @zero + @width.greatest }

// Whether no format that would hold the readings is narrower than this.
pub spec fn Readings.need(self, width: Width, may_offset: Bool) -> Bool {
  every other: Format {
    if @fit(other) and (may_offset or other.zero == 0) { width.size <= other.width.size }
  }
}

// A column's integers, for each of them whether it's missing, and any value that the caller chose
// to mark those that are.
pub data Readings { numbers: Numbers, missing: [Bool], marker: Int? = none }
  where missing.size == numbers.size()

pub type Numbers = signed([Int]) | unsigned([u64])

pub fn Numbers.size(self) -> Size {
  match self {
    :signed(numbers) => numbers.size
    :unsigned(numbers) => numbers.size
  }
}

pub fn Numbers.at(self, index: Size) -> i128 {
  require index < @size()

  match self {
    :signed(numbers) => numbers[index]
    :unsigned(numbers) => numbers[index]
  }
}

// Whether a reading that isn't missing has this value.
pub spec fn Readings.has(self, value: Int) -> Bool {
  any i in 0..@missing.size { not @missing[i] and @numbers.at(i) == value }
}

pub spec fn Readings.lie_in(self, format: Format) -> Bool {
  every i in 0..@missing.size {
    @missing[i] or format.least() <= @numbers.at(i) <= format.greatest()
  }
}

// Whether the format has a place for every reading, and another for the chosen marker. Without one,
// any place to spare will do, and it's only needed if a reading is missing.
pub spec fn Readings.fit(self, format: Format) -> Bool {
  @lie_in(format) and match @marker {
    some(chosen) => format.least() <= chosen <= format.greatest() and not @has(chosen)
    none => not @missing.has(true) or not @fill(format)
  }
}

spec fn Readings.fill(self, format: Format) -> Bool {
  every value in format.least()..=format.greatest() { @has(value) }
}

// The null is the header's TNULL. It's a stored number, so the marker is `null + format.zero`.
pub data Choice { format: Format, null: Int? }

// Returns the narrowest format for the readings. It returns none if they need an offset that they
// may not have, or if no format has a place of its own for their chosen marker.
pub fn choose(readings: Readings, may_offset: Bool) -> Choice? {
  claim if result is some(choice) { readings.lie_in(choice.format) }
  claim if result is some(choice) { may_offset or choice.format.zero == 0 }
  claim if result is some(choice) {
    (choice.null is not none) == (readings.missing.has(true) or readings.marker is not none)
  }

  claim if result is some(choice) and readings.marker is some(chosen) {
    choice.null is some(null) and null + choice.format.zero == chosen
  }

  // The null can be stored, and its marker never equals a real value.
  claim if result is some(Choice { format, null: some(null) }) {
    format.width.least <= null <= format.width.greatest and not readings.has(null + format.zero)
  }

  // No format that would do is narrower.
  claim every other: Format {
    if readings.fit(other) and (may_offset or other.zero == 0) {
      result is some(choice) and choice.format.width.size <= other.width.size
    }
  }

  if readings.is_marker_in_use() { return none }

  extremes = extremes_of(readings)
  needs_marker = readings.missing.has(true)
  for format in Format.all {
    if format.zero != 0 and not may_offset { continue }
    if extremes is some((low, high)) and (low < format.least() or high > format.greatest()) {
      continue
    }

    if readings.marker is some(chosen) {
      if chosen < format.least() or chosen > format.greatest() { continue }
      return Choice { format, null: Int(chosen - format.zero) }
    }

    if not needs_marker { return Choice { format, null: none } }
    if spare_value(readings, format) is some(spare) {
      return Choice { format, null: Int(spare - format.zero) }
    }
  }

  none
}

// Whether a reading equals the chosen marker, and so would be read back as a gap.
pub fn Readings.is_marker_in_use(self) -> Bool { @marker is some(chosen) and is_used(self, chosen) }

// Returns the least and the greatest of the readings that aren't missing.
fn extremes_of(readings: Readings) -> (i128, i128)? {
  claim (result is none) == every i in 0..readings.missing.size { readings.missing[i] }
  claim if result is some((low, high)) {
    readings.has(low) and readings.has(high) and every i in 0..readings.missing.size {
      readings.missing[i] or low <= readings.numbers.at(i) <= high
    }
  }

  var extremes: (i128, i128)? = none
  for i, is_missing in readings.missing {
    if is_missing { continue }
    value = readings.numbers.at(i)
    (low, high) = extremes else (value, value)
    extremes = (min(low, value), max(high, value))
  }

  extremes
}

// Returns a value that the format can hold and that no reading has.
fn spare_value(readings: Readings, format: Format) -> i128? {
  claim if result is some(spare) {
    format.least() <= spare <= format.greatest() and not readings.has(spare)
  }

  claim if result is none { readings.fill(format) }

  // The value that's furthest from 0 is the least likely to be taken for a measurement.
  usual = if format.least() < 0 { format.least() } else { format.greatest() }
  if not is_used(readings, usual) { return usual }

  // Among any n + 1 values, n readings leave at least one spare.
  count = Int(min(format.greatest() - format.least(), i128(readings.missing.size))) + 1
  first_unused(readings, format.least(), count)
}

// Returns the least of `count` values from `start` on that no reading has.
fn first_unused(readings: Readings, start: i128, count: Size) -> i128? {
  require Int.min_value() <= start <= 0
  claim if result is some(spare) { start <= spare < start + count and not readings.has(spare) }
  claim if result is none { count <= readings.missing.size }
  claim if result is none {
    every value in start..start + count { readings.has(value) }
  }

  var used = List.filled(count, false)
  for i, is_missing in readings.missing {
    invariant used.size == count and used.count(is_taken => is_taken) <= i
    invariant every value in start..start + count {
      used[value - start]
        == any j in 0..i { not readings.missing[j] and readings.numbers.at(j) == value }
    }

    place = readings.numbers.at(i) - start
    if not is_missing and 0 <= place < count { used[Int(place)] = true }
  }

  start + try used.find(false)
}

fn is_used(readings: Readings, value: i128) -> Bool {
  claim result == readings.has(value)

  for i, is_missing in readings.missing {
    if not is_missing and readings.numbers.at(i) == value { return true }
  }

  false
}
