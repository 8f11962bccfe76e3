// Why a reader finds each column where the writer put it.

part of table_writer

spec fn forms_of(fields: [Field]) -> [Form] { fields.map(field => field.form) }

spec fn heap_of(fields: [Field]) -> [u8] { fields.flat_map(field => field.lists) }

// The first rows, one after another.
spec fn rows_of(fields: [Field], rows: Int) -> [u8] {
  if rows <= 0 { [] } else { rows_of(fields, rows - 1) + row_of(fields, rows - 1) }
}

spec fn row_of(fields: [Field], row: Int) -> [u8] {
  last = fields.last() else return []
  row_of(fields[..fields.size - 1], row) + cell_of(last, row)
}

spec fn cell_of(field: Field, row: Int) -> [u8] {
  size = field.form.cell_size()
  standard.between(field.cells, row * size, row * size + size)
}

spec fn are_whole(fields: [Field], rows: Int) -> Bool {
  every field in fields { field.cells.size == field.form.cell_size() * rows }
}

// What a header has to declare for these fields, apart from their codings.
spec fn layout_of(fields: [Field], rows: Int) -> standard.Declared {
  row_size = form.row_size_of(forms_of(fields))
  standard.Declared {
    rows,
    row_size,
    heap_start: row_size * rows,
    heap_end: row_size * rows + heap_of(fields).size,
    forms: forms_of(fields),
    codings: [],
  }
}

// Whether a reader would find just these fields in a table's data.
spec fn has_fields(area: [u8], fields: [Field], rows: Int) -> Bool {
  layout = layout_of(fields, rows)
  layout.matches(area)
    and layout.heap(area) == heap_of(fields)
    and every index, field in fields { layout.field(area, index) == field.stored(rows) }
}

proof fn fields_come_back(fields: [Field], rows: Int) {
  require are_whole(fields, rows) and 0 <= rows

  spec area = rows_of(fields, rows) + heap_of(fields)
  claim has_fields(area, fields, rows)

  rows_have_one_size(fields, rows, rows)
  layout = layout_of(fields, rows)
  prove standard.between(area, 0, layout.row_size * rows) == rows_of(fields, rows)
  prove every index, field in fields { layout.field(area, index) == field.stored(rows) } by {
    cells_come_back(fields, rows, index, rows_of(fields, rows), rows)
  }
}

proof fn row_has_every_cell(fields: [Field], rows: Int, row: Int) {
  require are_whole(fields, rows) and 0 <= row < rows
  claim row_of(fields, row).size == form.row_size_of(forms_of(fields))

  if fields.last() is some(last) {
    row_has_every_cell(fields[..fields.size - 1], rows, row)
    prove cell_of(last, row).size == last.form.cell_size()
  }
}

proof fn rows_have_one_size(fields: [Field], rows: Int, done: Int) {
  require are_whole(fields, rows) and 0 <= done <= rows
  claim rows_of(fields, done).size == form.row_size_of(forms_of(fields)) * done

  if done > 0 {
    rows_have_one_size(fields, rows, done - 1)
    row_has_every_cell(fields, rows, done - 1)
  }
}

proof fn cell_is_in_its_row(fields: [Field], rows: Int, row: Int, index: Int) {
  require are_whole(fields, rows) and 0 <= row < rows and 0 <= index < fields.size

  spec start = form.row_size_of(forms_of(fields)[..index])
  claim appears_at(row_of(fields, row), cell_of(fields[index], row), start)

  others = fields[..fields.size - 1]
  prove forms_of(others) == forms_of(fields)[..fields.size - 1]
  if index < others.size {
    cell_is_in_its_row(others, rows, row, index)
    prove forms_of(others)[..index] == forms_of(fields)[..index]
  } else {
    row_has_every_cell(others, rows, row)
  }
}

// Taking a column out of the rows gives the cells that were put in.
proof fn cells_come_back(fields: [Field], rows: Int, index: Int, area: [u8], done: Int) {
  require are_whole(fields, rows) and 0 <= done <= rows and 0 <= index < fields.size
  require rows_of(fields, done).is_prefix_of(area)

  spec row_size = form.row_size_of(forms_of(fields))
  spec start = form.row_size_of(forms_of(fields)[..index])
  spec size = fields[index].form.cell_size()
  claim standard.cells_of(area, done, row_size, start, start + size)
    == standard.between(fields[index].cells, 0, size * done)

  if done > 0 {
    row = done - 1
    cells_come_back(fields, rows, index, area, row)
    rows_have_one_size(fields, rows, row)
    cell_is_in_its_row(fields, rows, row, index)
    prove size * row + size <= fields[index].cells.size
    prove cell_of(fields[index], row).size == size
    prove appears_at(area, row_of(fields, row), row * row_size)
    prove standard.between(area, row * row_size + start, row * row_size + start + size)
      == cell_of(fields[index], row)
  }
}

// Lists that lie end to end make up one stretch of the heap.
proof fn lists_join_up(
  heap_bytes: [u8],
  cells: [u8],
  descriptor: form.Descriptor,
  element: form.Element,
  lengths: [Size],
  start: Int,
  rows: Int,
) {
  require 0 <= start and 0 <= rows <= lengths.size
  require start + form.room_for(element, lengths[..rows]) <= heap_bytes.size
  require every row, length in lengths {
    heap.count_at(cells, descriptor, row) == length
      and heap.offset_at(cells, descriptor, row) == start + form.room_for(element, lengths[..row])
  }

  claim standard.lists_of(heap_bytes, cells, descriptor, element, rows)
    == heap_bytes[start..start + form.room_for(element, lengths[..rows])]

  if rows > 0 {
    lists_join_up(heap_bytes, cells, descriptor, element, lengths, start, rows - 1)
  }
}
