// A table, as a caller gives it to the library and gets it back.

import ./card { Card }
import ./form { Element, bytes_needed, room_for }

pub data Complex { real: F64, imaginary: F64 }

// Integers that stand for the reals `zero + scale * stored`. They're kept apart, so none is
// rounded.
pub data Scaled { stored: List<Int>, scale: F64, zero: F64 }

// All of a column's values, row after row. The library chooses how wide they are in the file.
pub type Values =
  | integers(List<Int>)
  // A column is only read as this if one of its values is too large for `integers`.
  | unsigned(List<u64>)
  | scaled(Scaled)
  // A NaN is a missing value, whatever its flag says.
  | reals(List<F64>)
  // A value is missing if either of its parts is NaN.
  | complex(List<Complex>)
  | logicals(List<Bool>)
  // These take an eighth of the room of logicals, but can't be missing.
  | bits(List<Bool>)
  // A text can't be missing, but it can be empty. In a column of lists, each list is one text.
  | texts(List<Text>)

// How a column's values are divided among the rows.
pub type Shape =
  // Each row has this many.
  | fixed(Size)
  // Each row has a list of its own length.
  | lists(List<Size>)

pub data Column {
  name: Text,
  unit: Text = "",
  // The comment on the card that names the column.
  comment: Text = "",
  shape: Shape = :fixed(1),
  values: Values,
  // A flag for each value. To write a column that has no gaps, it can be left empty.
  missing: List<Bool> = [],
  // The number that marks a gap in a column of integers, in the same terms as its values, or as a
  // scaled column's stored ones. No reading may equal it. Without one, the library picks its own. A
  // column that's read has none.
  marker: Int? = none,
}

pub data Table {
  // The header's cards, apart from those that say how the table is stored.
  cards: List<Card> = [],
  rows: Size,
  columns: List<Column>,
}

pub fn Values.size(self) -> Size {
  match self {
    :integers(values) => values.size
    :unsigned(values) => values.size
    :scaled(values) => values.stored.size
    :reals(values) => values.size
    :complex(values) => values.size
    :logicals(values) | :bits(values) => values.size
    :texts(values) => values.size
  }
}

// The integer at an index, or none if there isn't one. A scaled one is as it's stored.
pub spec fn Values.integer_at(self, index: Int) -> Int? {
  match self {
    :integers(numbers) | :scaled(Scaled { stored: numbers, .. }) => numbers.get(index)
    :unsigned(numbers) => if 0 <= index < numbers.size { Int(numbers[index]) } else { none }
    else => none
  }
}

pub spec fn Column.is_missing(self, index: Int) -> Bool { @missing.get(index) == true }

// Returns whether each value is missing, or none if the column has the wrong number of flags.
pub fn Column.flags(self) -> List<Bool>? {
  claim if result is some(flags) { flags.size == @values.size() }

  if @missing.is_empty() { return List.filled(@values.size(), false) }
  if @missing.size == @values.size() { @missing } else { none }
}

// Returns how many values that many rows hold, or none if the shape can't be theirs.
pub fn Shape.total(self, rows: Size) -> Size? {
  claim if result is some(total) { @holds(rows, total) }
  claim if result is none {
    every total: Size { not @holds(rows, total) }
  }

  match self {
    :fixed(count) => Size.of(try count.checked_mul(rows))
    :lists(lengths) => {
      if lengths.size != rows { return none }
      var total: Size = 0
      for length in lengths { total = try Size.of(total + length) }
      total
    }
  }
}

// How many values the first rows hold.
pub spec fn Shape.values_in(self, rows: Int) -> Int {
  match self {
    :fixed(count) => count * rows
    :lists(lengths) => if 0 <= rows <= lengths.size { lengths[..rows].sum() } else { 0 }
  }
}

// How many values a row holds.
pub spec fn Shape.length_of(self, row: Int) -> Int {
  match self {
    :fixed(count) => count
    :lists(lengths) => lengths.get(row) else 0
  }
}

// How many bytes the first rows take. Each row starts a new byte.
pub spec fn Shape.bytes_in(self, rows: Int, element: Element) -> Int {
  match self {
    :fixed(count) => bytes_needed(element, count) * rows
    :lists(lengths) => if 0 <= rows <= lengths.size {
      room_for(element, lengths[..rows])
    } else {
      0
    }
  }
}

// Whether a column of that many rows can have this shape.
pub spec fn Shape.suits(self, rows: Int) -> Bool {
  if self is :lists(lengths) { lengths.size == rows } else { true }
}

// Whether such a column has that many values in all.
pub spec fn Shape.holds(self, rows: Int, total: Int) -> Bool {
  @suits(rows) and total == @values_in(rows)
}

// Whether such a column takes that many bytes in all.
pub spec fn Shape.takes(self, rows: Int, element: Element, size: Int) -> Bool {
  @suits(rows) and size == @bytes_in(rows, element)
}

// Apart from bits, the size of a column's first rows goes by how many values they have, however
// those are divided.
pub proof fn size_goes_by_values(shape: Shape, rows: Int, element: Element) {
  require element != :bit and 0 <= rows
  claim shape.bytes_in(rows, element) == element.size * shape.values_in(rows)
}

// Whether the shape divides the values among that many rows, and each value has a flag. A caller in
// C relies on this when it indexes them.
pub spec fn Column.is_whole(self, rows: Int) -> Bool {
  @shape.holds(rows, @values.size()) and @missing.size == @values.size()
}

pub fn Shape.count_in(self, row: Size) -> Size {
  proved require if self is :lists(lengths) { row < lengths.size }

  match self {
    :fixed(count) => count
    :lists(lengths) => lengths[row]
  }
}

// Returns the row that has the value at this index.
pub fn Shape.row_of(self, index: Size, rows: Size) -> Size {
  proved require @suits(rows) and index < @values_in(rows)
  claim result < rows and @values_in(result) <= index < @values_in(result + 1)

  match self {
    :fixed(count) => index / count
    :lists(lengths) => {
      var left = index
      for row, length in lengths {
        if left < length { return row }
        left -= length
      }

      never
    }
  }
}
