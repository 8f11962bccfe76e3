// Why two rows that have the same cell store the same integers.

part of standard

// The bytes of one row's elements.
spec fn Field.bytes_at(self, heap_bytes: [u8], row: Int) -> [u8] {
  match @form.placement {
    :repeated(_) => cell_at(@cells, @form.cell_size(), row)
    :in_heap(descriptor) =>
      between(heap_bytes, offset_at(@cells, descriptor, row), @list_end(descriptor, row))
  }
}

proof fn list_is_in_its_place(
  field: Field,
  heap_bytes: [u8],
  descriptor: Descriptor,
  lengths: [Size],
  rows: Int,
  row: Int,
) {
  require field.form.placement == :in_heap(descriptor) and field.has_lists_inside(heap_bytes.size)
  require lengths.size == field.rows
    and every at, length in lengths { length == count_at(field.cells, descriptor, at) }
  require 0 <= rows <= field.rows and 0 <= row

  spec element = field.form.element
  spec lists = lists_of(heap_bytes, field.cells, descriptor, element, rows)
  claim lists.size == form.room_for(element, lengths[..rows])
  claim if row < rows {
    appears_at(lists, field.bytes_at(heap_bytes, row), form.room_for(element, lengths[..row]))
  }

  if rows > 0 {
    list_is_in_its_place(field, heap_bytes, descriptor, lengths, rows - 1, row)
  }
}

proof fn row_is_in_its_place(field: Field, heap_bytes: [u8], shape: Shape, row: Int) {
  require field.has_lists_inside(heap_bytes.size) and field.has_shape(shape)
  require field.cells.size == field.form.cell_size() * field.rows and 0 <= row < field.rows

  spec element = field.form.element
  claim field.bytes_at(heap_bytes, row).size == bytes_needed(element, shape.length_of(row))
  claim appears_at(
    field.bytes(heap_bytes),
    field.bytes_at(heap_bytes, row),
    shape.bytes_in(row, element),
  )

  if field.form.placement is :in_heap(descriptor) and shape is :lists(lengths) {
    list_is_in_its_place(field, heap_bytes, descriptor, lengths, field.rows, row)
  }
}

proof fn descriptors_are_alike(
  field: Field,
  row: Int,
  other: Field,
  other_row: Int,
  descriptor: Descriptor,
) {
  require field.shares_cell(row, other, other_row) and field.form.placement == :in_heap(descriptor)
  claim count_at(field.cells, descriptor, row) == count_at(other.cells, descriptor, other_row)
  claim offset_at(field.cells, descriptor, row) == offset_at(other.cells, descriptor, other_row)
}

proof fn integer_is_in_its_place(
  bytes: [u8],
  piece: [u8],
  width: integer_format.Width,
  before: Int,
  i: Int,
) {
  require appears_at(bytes, piece, width.size * before)
    and 0 <= i
    and width.size * (i + 1) <= piece.size
  claim integers.stored_at(bytes, width, before + i) == integers.stored_at(piece, width, i)
}

// Whether a row of this column has the integers that these bytes store.
spec fn Coding.gives_row(
  self,
  width: integer_format.Width,
  piece: [u8],
  found: Column,
  row: Int,
) -> Bool {
  every i in 0..found.shape.length_of(row) {
    at = found.shape.values_in(row) + i
    stored = integers.stored_at(piece, width, i)
    found.is_missing(at) == (@null == stored)
      and (found.is_missing(at) or @stands_for(stored, found.values, at))
  }
}

proof fn row_is_given(
  field: Field,
  heap_bytes: [u8],
  coding: Coding,
  width: integer_format.Width,
  found: Column,
  row: Int,
) {
  require field.means(heap_bytes, coding, found) and form.width_of(field.form.element) == width
  require field.cells.size == field.form.cell_size() * field.rows and 0 <= row < field.rows
  claim coding.gives_row(width, field.bytes_at(heap_bytes, row), found, row)

  row_is_in_its_place(field, heap_bytes, found.shape, row)
  column.size_goes_by_values(found.shape, row, field.form.element)
  bytes = field.bytes(heap_bytes)
  piece = field.bytes_at(heap_bytes, row)
  before = found.shape.values_in(row)
  prove piece.size == width.size * found.shape.length_of(row)
    and appears_at(bytes, piece, width.size * before)
  prove every i in 0..found.shape.length_of(row) {
    0 <= before + i < found.values.size()
      and integers.stored_at(bytes, width, before + i) == integers.stored_at(piece, width, i)
  } by {
    integer_is_in_its_place(bytes, piece, width, before, i)
  }
}

// Whether two rows of integers have the same gaps, and the same values if their zero is followed.
pub spec fn Coding.has_same_row(
  self,
  found: Column,
  row: Int,
  other: Column,
  other_row: Int,
) -> Bool {
  found.shape.length_of(row) == other.shape.length_of(other_row)
    and every i in 0..found.shape.length_of(row) {
      at = found.shape.values_in(row) + i
      other_at = other.shape.values_in(other_row) + i
      found.is_missing(at) == other.is_missing(other_at)
        and (found.is_missing(at)
          or @zero is none
          or found.values.integer_at(at) == other.values.integer_at(other_at))
    }
}

pub proof fn shared_cells_are_alike(
  heap_bytes: [u8],
  coding: Coding,
  field: Field,
  found: Column,
  row: Int,
  other_field: Field,
  other: Column,
  other_row: Int,
) {
  require field.shares_cell(row, other_field, other_row)
    and form.width_of(field.form.element) is not none
  require field.means(heap_bytes, coding, found) and coding.allows(found.values)
  require other_field.means(heap_bytes, coding, other) and coding.allows(other.values)
  claim coding.has_same_row(found, row, other, other_row)

  if field.form.placement is :in_heap(descriptor) {
    descriptors_are_alike(field, row, other_field, other_row, descriptor)
  }

  if form.width_of(field.form.element) is some(width) {
    row_is_given(field, heap_bytes, coding, width, found, row)
    row_is_given(other_field, heap_bytes, coding, width, other, other_row)
  }
}
