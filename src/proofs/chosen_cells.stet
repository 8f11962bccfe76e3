// How the cells of some rows relate to those of all of them.

part of standard

proof fn cells_add_up(area: [u8], first: Int, after: Int, row_size: Int, start: Int, end: Int) {
  require 0 <= first <= after and row_size * after <= area.size and 0 <= start <= end <= row_size
  decreases after - first
  claim cells_between(area, first, after, row_size, start, end).size
    == (end - start) * (after - first)

  if first < after { cells_add_up(area, first, after - 1, row_size, start, end) }
}

pub proof fn chosen_cells_add_up(
  area: [u8],
  ranges: [RowRange],
  rows: Int,
  row_size: Int,
  start: Int,
  end: Int,
) {
  require are_inside(ranges, rows)
    and area.size == row_size * rows
    and 0 <= start <= end <= row_size
  claim chosen_cells(area, ranges, row_size, start, end).size == (end - start) * count_of(ranges)

  if ranges.last() is some(range) {
    chosen_cells_add_up(area, ranges[..ranges.size - 1], rows, row_size, start, end)
    cells_add_up(area, range.first - 1, range.last, row_size, start, end)
  }
}

proof fn first_cells_are_alike(area: [u8], rows: Int, row_size: Int, start: Int, end: Int) {
  claim cells_between(area, 0, rows, row_size, start, end)
    == cells_of(area, rows, row_size, start, end)

  if rows > 0 { first_cells_are_alike(area, rows - 1, row_size, start, end) }
}

pub proof fn every_row_is_the_field(
  declared: Declared,
  area: [u8],
  index: Int,
  ranges: [RowRange],
) {
  require 0 <= index < declared.forms.size and row_choice.is_all(ranges, declared.rows)
  claim declared.chosen_field(area, index, ranges) == declared.field(area, index)

  start = row_size_of(declared.forms[..index])
  first_cells_are_alike(
    between(area, 0, declared.row_size * declared.rows),
    declared.rows,
    declared.row_size,
    start,
    start + declared.forms[index].cell_size(),
  )
}
