// What a binary table's header and data mean, by the standard (FITS 4.0, section 7.3). Only claims
// use this. The writer's say that what it writes means its table, and the reader's say that it
// returns what a file means.

import ./card { Card }
import ./column { Column, Shape, Table }
import ./form { Descriptor, Element, Form, bytes_needed, row_size_of }
import ./header { integer_of, value_of }
import ./heap { count_at, offset_at }

// What a header says of its table. The heap's two ends are counted from the start of the data.
pub spec data Declared {
  rows: Int,
  row_size: Int,
  heap_start: Int,
  heap_end: Int,
  forms: List<Form>,
}

// Returns none if a keyword that every table needs is absent.
pub spec fn declared_by(cards: [Card]) -> Declared? {
  rows = try integer_of(cards, "NAXIS2")
  row_size = try integer_of(cards, "NAXIS1")
  Declared {
    rows,
    row_size,
    heap_start: integer_of(cards, "THEAP") else row_size * rows,
    heap_end: row_size * rows + try integer_of(cards, "PCOUNT"),
    forms: try forms_of(cards, try integer_of(cards, "TFIELDS")),
  }
}

pub spec fn forms_of(cards: [Card], count: Int) -> List<Form>? {
  claim if result is some(forms) { forms.size == max(count, 0) }

  if count <= 0 { return [] }
  (try forms_of(cards, count - 1)) + [try form_of(cards, count)]
}

pub spec fn form_of(cards: [Card], number: Int) -> Form? {
  if value_of(cards, "TFORM{number}") is :text(code) { form.parse(code) } else { none }
}

// Whether the columns add up to a row, and the data is the rows and then the heap.
pub spec fn Declared.matches(self, area: [u8]) -> Bool {
  @row_size == row_size_of(@forms)
    and 0 <= @rows
    and @row_size * @rows <= @heap_start <= @heap_end
    and @heap_end == area.size
}

// One column of a table: its form, its share of each row, and the heap that its lists are in.
pub spec data Field { form: Form, rows: Int, cells: [u8], heap: [u8] }

pub spec fn Declared.field(self, area: [u8], index: Int) -> Field {
  require 0 <= index < @forms.size

  start = row_size_of(@forms[..index])
  end = start + @forms[index].cell_size()
  Field {
    form: @forms[index],
    rows: @rows,
    cells: cells_of(between(area, 0, @row_size * @rows), @rows, @row_size, start, end),
    heap: between(area, @heap_start, @heap_end),
  }
}

// Whether each of its lists is empty, or lies inside the heap.
pub spec fn Field.has_lists_inside(self) -> Bool {
  if @form.layout is :in_heap(descriptor) {
    every row in 0..@rows {
      heap.is_inside(@cells, descriptor, row, @form.element, @heap.size)
    }
  }
}

// Whether this is how many elements each row has.
pub spec fn Field.has_shape(self, shape: Shape) -> Bool {
  match @form.layout {
    :repeated(count) => shape == :fixed(count)
    :in_heap(descriptor) => {
      shape is :lists(lengths)
        and lengths.size == @rows
        and every row, length in lengths { length == count_at(@cells, descriptor, row) }
    }
  }
}

// Its elements' bytes, row after row.
pub spec fn Field.bytes(self) -> [u8] {
  match @form.layout {
    :repeated(_) => @cells
    :in_heap(descriptor) => lists_of(@heap, @cells, descriptor, @form.element, @rows)
  }
}

// Whether it stores this column. A text column's shape counts texts, and isn't covered.
pub spec fn Field.means(self, found: Column) -> Bool {
  @has_lists_inside() and (@form.element == :character or @has_shape(found.shape))
}

// Whether a header's cards and the data after them store this table.
pub spec fn means(cards: [Card], area: [u8], found: Table) -> Bool {
  declared_by(cards) is some(declared)
    and declared.matches(area)
    and declared.rows == found.rows
    and declared.forms.size == found.columns.size
    and every index, each in found.columns { declared.field(area, index).means(each) }
}

// The bytes from `start` to `end` of each of the first rows.
pub spec fn cells_of(area: [u8], rows: Int, row_size: Int, start: Int, end: Int) -> [u8] {
  if rows <= 0 { return [] }
  at = (rows - 1) * row_size
  cells_of(area, rows - 1, row_size, start, end) + between(area, at + start, at + end)
}

// The lists that the first descriptors name, one after another.
pub spec fn lists_of(
  heap_bytes: [u8],
  cells: [u8],
  descriptor: Descriptor,
  element: Element,
  rows: Int,
) -> [u8] {
  if rows <= 0 { return [] }
  offset = offset_at(cells, descriptor, rows - 1)
  size = bytes_needed(element, count_at(cells, descriptor, rows - 1))
  lists_of(heap_bytes, cells, descriptor, element, rows - 1)
    + between(heap_bytes, offset, offset + size)
}

pub spec fn between(bytes: [u8], start: Int, end: Int) -> [u8] {
  if 0 <= start <= end <= bytes.size { bytes[start..end] } else { [] }
}
