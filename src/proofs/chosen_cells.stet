// How the cells of some rows relate to those of all of them.

part of standard

proof fn cells_add_up(area: [u8], first: Int, after: Int, row_size: Int, start: Int, end: Int) {
  require 0 <= first <= after and row_size * after <= area.size and 0 <= start <= end <= row_size
  decreases after - first
  claim cells_between(area, first, after, row_size, start, end).size
    == (end - start) * (after - first)

  if first < after { cells_add_up(area, first, after - 1, row_size, start, end) }
}

pub proof fn chosen_cells_add_up(
  area: [u8],
  ranges: [RowRange],
  rows: Int,
  row_size: Int,
  start: Int,
  end: Int,
) {
  require are_inside(ranges, rows)
    and area.size == row_size * rows
    and 0 <= start <= end <= row_size
  claim chosen_cells(area, ranges, row_size, start, end).size == (end - start) * count_of(ranges)

  if ranges.last() is some(range) {
    chosen_cells_add_up(area, ranges[..ranges.size - 1], rows, row_size, start, end)
    cells_add_up(area, range.first - 1, range.last, row_size, start, end)
  }
}

proof fn first_cells_are_alike(area: [u8], rows: Int, row_size: Int, start: Int, end: Int) {
  claim cells_between(area, 0, rows, row_size, start, end)
    == cells_of(area, rows, row_size, start, end)

  if rows > 0 { first_cells_are_alike(area, rows - 1, row_size, start, end) }
}

pub proof fn every_row_is_the_field(
  declared: Declared,
  area: [u8],
  index: Int,
  ranges: [RowRange],
) {
  require 0 <= index < declared.forms.size and row_choice.is_all(ranges, declared.rows)
  claim declared.chosen_field(area, index, ranges) == declared.field(area, index)

  start = row_size_of(declared.forms[..index])
  first_cells_are_alike(
    between(area, 0, declared.row_size * declared.rows),
    declared.rows,
    declared.row_size,
    start,
    start + declared.forms[index].cell_size(),
  )
}

// One of the cells that lie end to end.
pub spec fn cell_at(cells: [u8], size: Int, position: Int) -> [u8] {
  between(cells, size * position, size * position + size)
}

proof fn cell_is_its_rows(
  area: [u8],
  first: Int,
  after: Int,
  row_size: Int,
  start: Int,
  end: Int,
  row: Int,
) {
  require 0 <= first <= row < after
    and row_size * after <= area.size
    and 0 <= start <= end <= row_size
  decreases after - first
  claim cell_at(cells_between(area, first, after, row_size, start, end), end - start, row - first)
    == between(area, row * row_size + start, row * row_size + end)

  cells_add_up(area, first, after - 1, row_size, start, end)
  if row < after - 1 {
    cell_is_its_rows(area, first, after - 1, row_size, start, end, row)
  }
}

proof fn chosen_cell_is_its_rows(
  area: [u8],
  ranges: [RowRange],
  rows: Int,
  row_size: Int,
  start: Int,
  end: Int,
  position: Int,
) {
  require are_inside(ranges, rows)
    and area.size == row_size * rows
    and 0 <= start <= end <= row_size
  require 0 <= position < count_of(ranges)

  spec row = row_choice.row_at(ranges, position) - 1
  claim 0 <= row < rows
  claim cell_at(chosen_cells(area, ranges, row_size, start, end), end - start, position)
    == between(area, row * row_size + start, row * row_size + end)

  if ranges.last() is some(range) {
    earlier = ranges[..ranges.size - 1]
    chosen_cells_add_up(area, earlier, rows, row_size, start, end)
    if position < count_of(earlier) {
      chosen_cell_is_its_rows(area, earlier, rows, row_size, start, end, position)
    } else {
      cell_is_its_rows(area, range.first - 1, range.last, row_size, start, end, row)
    }
  }
}

// Whether these rows of two fields have the same cell.
pub spec fn Field.shares_cell(self, row: Int, other: Field, other_row: Int) -> Bool {
  size = @form.cell_size()
  @form == other.form
    and 0 <= row < @rows
    and 0 <= other_row < other.rows
    and @cells.size == size * @rows
    and other.cells.size == size * other.rows
    and cell_at(@cells, size, row) == cell_at(other.cells, size, other_row)
}

pub proof fn chosen_cell_is_shared(
  declared: Declared,
  area: [u8],
  index: Int,
  ranges: [RowRange],
  position: Int,
) {
  require declared.matches(area) and 0 <= index < declared.forms.size
  require are_inside(ranges, declared.rows) and 0 <= position < count_of(ranges)

  spec row = row_choice.row_at(ranges, position) - 1
  claim declared.chosen_field(area, index, ranges)
    .shares_cell(position, declared.field(area, index), row)

  Declared { rows, row_size, forms, .. } = declared
  row_bytes = between(area, 0, row_size * rows)
  start = row_size_of(forms[..index])
  end = start + forms[index].cell_size()
  chosen_cells_add_up(row_bytes, ranges, rows, row_size, start, end)
  chosen_cell_is_its_rows(row_bytes, ranges, rows, row_size, start, end, position)
  first_cells_are_alike(row_bytes, rows, row_size, start, end)
  cells_add_up(row_bytes, 0, rows, row_size, start, end)
  cell_is_its_rows(row_bytes, 0, rows, row_size, start, end, row)
}
