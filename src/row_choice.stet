// Which of a table's rows are read, and in what order.

import ./problem { Problem }
import ./standard

// The rows from `first` to `last`, including both. They count from 1.
pub data RowRange { first: Int, last: Int }

// Ranges that lie inside a table of `among` rows. They may overlap.
pub type Rows {
  pub readonly ranges: List<RowRange>,
  pub readonly count: Size,
  pub readonly among: Size,
}
  claim are_inside(@ranges, @among) and @count == count_of(@ranges)

pub spec fn are_inside(ranges: [RowRange], among: Int) -> Bool {
  every range in ranges { 1 <= range.first <= range.last <= among }
}

// How many rows the ranges give, with any repeats.
pub spec fn count_of(ranges: [RowRange]) -> Int {
  ranges.sum(range => range.last - range.first + 1)
}

pub fn Rows.new(ranges: [RowRange], among: Size) -> Rows fails Problem {
  claim if succeeds { result.ranges == ranges and result.among == among }

  if ranges.first_where(range => not (1 <= range.first <= range.last <= among)) is some(range) {
    RowRange { first, last } = range
    fail Problem(:bad_selection, if first == last { "row {first}" } else { "rows {first}-{last}" })
  }

  var count: Size = 0
  for index, range in ranges {
    invariant count == count_of(ranges[..index])

    count = Size.of(count + (range.last - range.first + 1)) else fail Problem(:too_large, "NAXIS2")
  }

  Rows { ranges, count, among }
}

pub fn Rows.all(among: Size) -> Rows {
  ranges: List<RowRange> = if among == 0 { [] } else { [RowRange { first: 1, last: among }] }
  Rows { ranges, count: among, among }
}

pub fn Rows.empty(among: Size) -> Rows { Rows { ranges: [], count: 0, among } }

// Whether no row of the table is left out.
pub fn Rows.has_every_row(self) -> Bool {
  claim result == every row in 1..=@among {
    any range in @ranges { range.first <= row <= range.last }
  }

  var reached = 0
  for range in @ranges.sorted_by(range => range.first) {
    if range.first - 1 > reached { return false }
    reached = max(reached, range.last)
  }

  reached == @among
}

// Returns the table's own number for the row that's read at this position, which counts from 0.
pub fn Rows.number_at(self, position: Size) -> Int {
  proved require position < @count

  var left = position
  for index, range in @ranges {
    invariant left == position - count_of(@ranges[..index])

    if left <= range.last - range.first { return range.first + left }
    left -= range.last - range.first + 1
  }

  never
}

// Returns the bytes from `start` to `end` of each of these rows, and looks at no others.
pub fn Rows.gather(self, area: [u8], row_size: Size, start: Size, end: Size) -> List<u8> {
  proved require area.size == row_size * @among and start <= end <= row_size
  claim result.size == (end - start) * @count
  claim result == standard.chosen_cells(area, @ranges, row_size, start, end)

  var cells = List<u8>()
  if start == end { return cells }  // Rows that take no bytes can be too many to count through.

  for range in @ranges {
    for row in range.first - 1..range.last {
      cells.extend(area[row * row_size + start..row * row_size + end])
    }
  }

  cells
}
