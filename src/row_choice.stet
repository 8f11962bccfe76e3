// Which of a table's rows are read, and in what order.

import ./problem { Problem }
import ./standard

// The rows from `first` to `last`, including both. They count from 1.
pub data RowRange { first: Int, last: Int }

// Ranges that lie inside a table of `among` rows. They may overlap.
pub type Rows {
  pub readonly ranges: List<RowRange>,
  pub readonly count: Size,
  pub readonly among: Size,
}
  claim are_inside(@ranges, @among) and @count == count_of(@ranges)

pub spec fn are_inside(ranges: [RowRange], among: Int) -> Bool {
  every range in ranges { 1 <= range.first <= range.last <= among }
}

// How many rows the ranges give, with any repeats.
pub spec fn count_of(ranges: [RowRange]) -> Int {
  ranges.sum(range => range.last - range.first + 1)
}

pub spec fn is_all(ranges: [RowRange], among: Int) -> Bool {
  if among == 0 {
    ranges.size == 0
  } else {
    ranges is [range] and range.first == 1 and range.last == among
  }
}

pub spec fn has_row(ranges: [RowRange], row: Int) -> Bool {
  any range in ranges { range.first <= row <= range.last }
}

// The row that the ranges give at this position, which counts from 0.
pub spec fn row_at(ranges: [RowRange], position: Int) -> Int {
  range = ranges.last() else return 0
  earlier = ranges[..ranges.size - 1]
  if position < count_of(earlier) {
    row_at(earlier, position)
  } else {
    range.first + position - count_of(earlier)
  }
}

proof fn later_ranges_are_ignored(ranges: [RowRange], among: Int, kept: Int, position: Int) {
  require are_inside(ranges, among) and 0 <= kept <= ranges.size
  require position < count_of(ranges[..kept])
  claim row_at(ranges, position) == row_at(ranges[..kept], position)
  claim count_of(ranges[..kept]) <= count_of(ranges)

  if kept < ranges.size {
    later_ranges_are_ignored(ranges[..ranges.size - 1], among, kept, position)
  }
}

pub fn Rows.new(ranges: [RowRange], among: Size) -> Rows fails Problem {
  claim if succeeds { result.ranges == ranges and result.among == among }

  if ranges.first_where(range => not (1 <= range.first <= range.last <= among)) is some(range) {
    RowRange { first, last } = range
    fail Problem(:bad_selection, if first == last { "row {first}" } else { "rows {first}-{last}" })
  }

  var count: Size = 0
  for range in ranges {
    count = Size.of(count + (range.last - range.first + 1)) else fail Problem(:too_large, "NAXIS2")
  }

  Rows { ranges, count, among }
}

pub fn Rows.all(among: Size) -> Rows {
  claim is_all(result.ranges, among) and result.among == among and result.count == among

  ranges: List<RowRange> = if among == 0 { [] } else { [RowRange { first: 1, last: among }] }
  Rows { ranges, count: among, among }
}

pub fn Rows.empty(among: Size) -> Rows { Rows { ranges: [], count: 0, among } }

// Whether no row of the table is left out.
pub fn Rows.has_every_row(self) -> Bool {
  claim result == every row in 1..=@among { has_row(@ranges, row) }

  sorted = @ranges.sorted_by(range => range.first)
  var reached = 0
  for index, range in sorted {
    invariant 0 <= reached <= @among and every done in sorted[..index] { done.last <= reached }
    invariant every row in 1..=reached { has_row(@ranges, row) }

    if range.first - 1 > reached {
      prove not has_row(@ranges, reached + 1)
      return false
    }

    reached = max(reached, range.last)
  }

  reached == @among
}

// Returns the table's own number for the row that's read at this position, which counts from 0.
pub fn Rows.number_at(self, position: Size) -> Int {
  proved require position < @count
  claim result == row_at(@ranges, position)

  var left = position
  for index, range in @ranges {
    if left <= range.last - range.first {
      proof later_ranges_are_ignored(@ranges, @among, index + 1, position)
      return range.first + left
    }

    left -= range.last - range.first + 1
  }

  never
}

// Returns the bytes from `start` to `end` of each of these rows, and looks at no others.
pub fn Rows.gather(self, area: [u8], row_size: Size, start: Size, end: Size) -> List<u8> {
  proved require area.size == row_size * @among and start <= end <= row_size
  claim result.size == (end - start) * @count
  claim result == standard.chosen_cells(area, @ranges, row_size, start, end)

  var cells = List<u8>()

  // Rows that take no bytes can be too many to count through.
  if start == end {
    proof standard.chosen_cells_add_up(area, @ranges, @among, row_size, start, end)
    return cells
  }

  for index, range in @ranges {
    invariant cells.size == (end - start) * count_of(@ranges[..index])

    spec before = cells
    for row in range.first - 1..range.last {
      invariant cells.size == before.size + (end - start) * (row - range.first + 1)
      invariant cells
        == before + standard.cells_between(area, range.first - 1, row, row_size, start, end)

      cells.extend(area[row * row_size + start..row * row_size + end])
    }
  }

  cells
}
