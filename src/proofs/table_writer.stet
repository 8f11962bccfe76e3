// Why a reader finds each column where the writer put it.

part of table_writer

spec fn forms_of(fields: [Field]) -> [Form] { fields.map(field => field.form) }

spec fn heap_of(fields: [Field]) -> [u8] { fields.flat_map(field => field.lists) }

// The first rows, one after another.
spec fn rows_of(fields: [Field], rows: Int) -> [u8] {
  if rows <= 0 { [] } else { rows_of(fields, rows - 1) + row_of(fields, rows - 1) }
}

spec fn row_of(fields: [Field], row: Int) -> [u8] {
  last = fields.last() else return []
  row_of(fields[..fields.size - 1], row) + cell_of(last, row)
}

spec fn cell_of(field: Field, row: Int) -> [u8] {
  size = field.form.cell_size()
  standard.between(field.cells, row * size, row * size + size)
}

spec fn are_whole(fields: [Field], rows: Int) -> Bool {
  every field in fields { field.cells.size == field.form.cell_size() * rows }
}

// What a header has to declare for these fields.
spec fn declared_for(fields: [Field], rows: Int) -> standard.Declared {
  row_size = form.row_size_of(forms_of(fields))
  standard.Declared {
    rows,
    row_size,
    heap_start: row_size * rows,
    heap_end: row_size * rows + heap_of(fields).size,
    forms: forms_of(fields),
    codings: range_list(0, fields.size).map(index => coding_at(fields, index)),
  }
}

spec fn coding_at(fields: [Field], index: Int) -> standard.Coding {
  standard.coding_of(if fields.get(index) is some(field) { field.cards[..] } else { [] }, index + 1)
}

// Whether a reader would find just these fields in a table's data.
spec fn has_fields(area: [u8], fields: [Field], rows: Int) -> Bool {
  declared = declared_for(fields, rows)
  declared.matches(area)
    and declared.heap(area) == heap_of(fields)
    and every index, field in fields { declared.field(area, index) == field.stored(rows) }
}

proof fn fields_come_back(fields: [Field], rows: Int) {
  require are_whole(fields, rows) and 0 <= rows

  spec area = rows_of(fields, rows) + heap_of(fields)
  claim has_fields(area, fields, rows)

  rows_have_one_size(fields, rows, rows)
  declared = declared_for(fields, rows)
  prove every index, field in fields { declared.field(area, index) == field.stored(rows) } by {
    cells_come_back(fields, rows, index, rows_of(fields, rows), rows)
  }
}

proof fn row_has_every_cell(fields: [Field], rows: Int, row: Int) {
  require are_whole(fields, rows) and 0 <= row < rows
  claim row_of(fields, row).size == form.row_size_of(forms_of(fields))

  if fields.last() is some(last) { row_has_every_cell(fields[..fields.size - 1], rows, row) }
}

proof fn rows_have_one_size(fields: [Field], rows: Int, done: Int) {
  require are_whole(fields, rows) and 0 <= done <= rows
  claim rows_of(fields, done).size == form.row_size_of(forms_of(fields)) * done

  if done > 0 {
    rows_have_one_size(fields, rows, done - 1)
    row_has_every_cell(fields, rows, done - 1)
  }
}

proof fn cell_is_in_its_row(fields: [Field], rows: Int, row: Int, index: Int) {
  require are_whole(fields, rows) and 0 <= row < rows and 0 <= index < fields.size

  spec start = form.row_size_of(forms_of(fields)[..index])
  claim appears_at(row_of(fields, row), cell_of(fields[index], row), start)

  others = fields[..fields.size - 1]
  if index < others.size {
    cell_is_in_its_row(others, rows, row, index)
  } else {
    row_has_every_cell(others, rows, row)
  }
}

// Taking a column out of the rows gives the cells that were put in.
proof fn cells_come_back(fields: [Field], rows: Int, index: Int, area: [u8], done: Int) {
  require are_whole(fields, rows) and 0 <= done <= rows and 0 <= index < fields.size
  require rows_of(fields, done).is_prefix_of(area)

  spec row_size = form.row_size_of(forms_of(fields))
  spec start = form.row_size_of(forms_of(fields)[..index])
  spec size = fields[index].form.cell_size()
  claim standard.cells_of(area, done, row_size, start, start + size)
    == standard.between(fields[index].cells, 0, size * done)

  if done > 0 {
    row = done - 1
    cells_come_back(fields, rows, index, area, row)
    rows_have_one_size(fields, rows, row)
    cell_is_in_its_row(fields, rows, row, index)
  }
}

// Lists that lie end to end make up one stretch of the heap.
proof fn lists_join_up(
  heap_bytes: [u8],
  cells: [u8],
  descriptor: form.Descriptor,
  element: form.Element,
  lengths: [Size],
  start: Int,
  rows: Int,
) {
  require 0 <= start and 0 <= rows <= lengths.size
  require start + form.room_for(element, lengths[..rows]) <= heap_bytes.size
  require every row, length in lengths {
    heap.count_at(cells, descriptor, row) == length
      and heap.offset_at(cells, descriptor, row) == start + form.room_for(element, lengths[..row])
  }

  claim standard.lists_of(heap_bytes, cells, descriptor, element, rows)
    == heap_bytes[start..start + form.room_for(element, lengths[..rows])]

  if rows > 0 {
    lists_join_up(heap_bytes, cells, descriptor, element, lengths, start, rows - 1)
  }
}

// ## A whole table

// Whether it stores the column, once its lists are at this place in a heap.
spec fn Field.stores(self, source: Column, number: Int, rows: Int, heap_start: Int) -> Bool {
  coding = standard.coding_of(@cards, number)
  @cells.size == @form.cell_size() * rows
    and @stored(rows).has_lists_in(heap_start, heap_start + @lists.size)
    and coding.is_plain_for(source.values)
    and coding.marks(source)
    and standard.is_narrowest(@form.element, source)
    and every heap_bytes: List<u8> {
      if appears_at(heap_bytes, @lists, heap_start) {
        @stored(rows).means(heap_bytes, coding, source)
      }
    }
}

// Whether its cards give its form, and leave the other columns alone.
spec fn Field.is_described(self, number: Int) -> Bool {
  standard.form_of(@cards, number) == @form and standard.are_for_column(@cards, number)
}

// Whether these are the fields of the table's first columns.
spec fn are_fields_of(fields: [Field], source: Table) -> Bool {
  fields.size <= source.columns.size and every index, field in fields {
    field.is_described(index + 1)
      and field.stores(source.columns[index], index + 1, source.rows, heap_of(fields[..index]).size)
  }
}

proof fn lists_are_in_the_heap(fields: [Field], index: Int) {
  require 0 <= index < fields.size
  claim appears_at(heap_of(fields), fields[index].lists, heap_of(fields[..index]).size)

  if index < fields.size - 1 { lists_are_in_the_heap(fields[..fields.size - 1], index) }
}

proof fn table_is_kept(source: Table, fields: [Field], area: [u8]) {
  require fields.size == source.columns.size and are_fields_of(fields, source)
  require has_fields(area, fields, source.rows) and area.size <= 1 << 48
  claim declared_for(fields, source.rows).keeps(area, source)

  rows = source.rows
  declared = declared_for(fields, rows)
  prove every index, field in fields {
    field.stored(rows).means(heap_of(fields), declared.codings[index], source.columns[index])
      and field.stored(rows).has_lists_in(0, heap_of(fields).size)
      and declared.codings[index].is_plain_for(source.columns[index].values)
      and declared.codings[index].marks(source.columns[index])
  } by {
    lists_are_in_the_heap(fields, index)
  }

  prove every index, field in fields {
    every earlier in 0..index {
      fields[earlier].stored(rows).comes_before(field.stored(rows))
    }
  } by {
    lists_are_in_the_heap(fields[..index], earlier)
  }
}

// ## Its header

spec fn cards_of(fields: [Field]) -> [Card] { fields.flat_map(field => field.cards) }

proof fn only_its_field_has(fields: [Field], index: Size, keyword: [u8]) {
  require every at, field in fields { field.is_described(at + 1) }
  require standard.is_column_keyword(keyword, index + 1) and index < 1 << 48
  claim if index >= fields.size { lacks(cards_of(fields), keyword) }
  claim if index < fields.size {
    identical(
      header.value_of(cards_of(fields), keyword),
      header.value_of(fields[index].cards, keyword),
    )
  }

  if fields.last() is some(last) {
    others = fields[..fields.size - 1]
    only_its_field_has(others, index, keyword)
    prove standard.is_table_keyword(keyword)
  }
}

proof fn own_card_decides(
  before: [Card],
  fields: [Field],
  after: [Card],
  index: Size,
  keyword: [u8],
) {
  require every at, field in fields { field.is_described(at + 1) }
  require standard.is_column_keyword(keyword, index + 1) and index < fields.size <= 1 << 48
  require lacks(before, keyword) and lacks(after, keyword)
  claim identical(
    header.value_of(before + cards_of(fields) + after, keyword),
    header.value_of(fields[index].cards, keyword),
  )

  only_its_field_has(fields, index, keyword)
}

// In the whole header, a column's form and coding are those that its own cards give.
proof fn own_cards_decide(before: [Card], fields: [Field], after: [Card], index: Size) {
  require every at, field in fields { field.is_described(at + 1) }
  require index < fields.size <= 1 << 48
  require every entry in before { not standard.is_column_keyword(entry.keyword, index + 1) }
  require every entry in after { not standard.is_table_keyword(entry.keyword) }

  spec cards = before + cards_of(fields) + after
  spec number = index + 1
  claim standard.form_of(cards, number) == fields[index].form
  claim standard.coding_of(cards, number) == standard.coding_of(fields[index].cards, number)

  own_card_decides(before, fields, after, index, "TFORM{number}")
  own_card_decides(before, fields, after, index, "TNULL{number}")
  own_card_decides(before, fields, after, index, "TZERO{number}")
  own_card_decides(before, fields, after, index, "TSCAL{number}")
}

proof fn forms_are_declared(cards: [Card], fields: [Field], count: Int) {
  require 0 <= count <= fields.size
  require every index, field in fields { standard.form_of(cards, index + 1) == field.form }
  claim standard.forms_of(cards, count) == forms_of(fields)[..count]

  if count > 0 { forms_are_declared(cards, fields, count - 1) }
}

proof fn no_field_moves_the_heap(fields: [Field]) {
  require every at, field in fields { field.is_described(at + 1) }
  claim lacks(cards_of(fields), "THEAP")

  if fields.size > 0 { no_field_moves_the_heap(fields[..fields.size - 1]) }
}
