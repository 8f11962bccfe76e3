// What a binary table's header and data mean, by the standard (FITS 4.0, section 7.3). Only claims
// use this. The writer's say that what it writes means its table, and the reader's say that it
// returns what a file means.

import ./card { Card }
import ./column { Column, Shape, Table, Values }
import ./form { Descriptor, Element, Form, bytes_needed, row_size_of }
import ./header { integer_of, is_sound, value_of }
import ./heap { count_at, offset_at }
import ./integer_format { Format }
import ./integers
import ./row_choice { RowRange, are_inside, count_of }
import ./spelling

part proofs/standard, proofs/chosen_cells, proofs/shared_cells

// ## What a header declares

// What a header says of its table. The heap's two ends are counted from the start of the data.
pub spec data Declared {
  rows: Int,
  row_size: Int,
  heap_start: Int,
  heap_end: Int,
  forms: List<Form>,
  codings: List<Coding>,
}

// How a column's stored integers stand for its values: its TNULL, and the whole number that its
// TZERO adds. The zero is none if the column has some other scaling, or gives it as a real.
pub spec data Coding { null: Int?, zero: Int? }

// Returns none if a keyword that every table needs is absent.
pub spec fn declared_by(cards: [Card]) -> Declared? {
  rows = try integer_of(cards, "NAXIS2")
  row_size = try integer_of(cards, "NAXIS1")
  count = try integer_of(cards, "TFIELDS")
  Declared {
    rows,
    row_size,
    heap_start: integer_of(cards, "THEAP") else row_size * rows,
    heap_end: row_size * rows + try integer_of(cards, "PCOUNT"),
    forms: try forms_of(cards, count),
    codings: range_list(0, count).map(index => coding_of(cards, index + 1)),
  }
}

pub spec fn forms_of(cards: [Card], count: Int) -> List<Form>? {
  claim if result is some(forms) { forms.size == max(count, 0) }

  if count <= 0 { return [] }
  (try forms_of(cards, count - 1)) + [try form_of(cards, count)]
}

pub spec fn form_of(cards: [Card], number: Int) -> Form? {
  if value_of(cards, "TFORM{number}") is :text(code) { form.parse(code) } else { none }
}

pub spec fn coding_of(cards: [Card], number: Int) -> Coding {
  Coding { null: integer_of(cards, "TNULL{number}"), zero: zero_of(cards, number) }
}

pub spec fn zero_of(cards: [Card], number: Int) -> Int? {
  if value_of(cards, "TSCAL{number}") is not :undefined | :integer(1) { return none }
  match value_of(cards, "TZERO{number}") {
    :undefined => 0
    :integer(zero) => zero
    :numeral(digits) if parsed_int(digits) is some(zero) and -(1 << 64) <= zero <= 1 << 64 => zero
    else => none
  }
}

// Whether the header leaves no doubt that the cells are the sender's own. A compressed table's hold
// packed bytes instead (section 10.3), and all of its other cards look as they should.
pub spec fn is_uncompressed(cards: [Card]) -> Bool {
  every entry in cards {
    if entry.keyword == "ZTABLE" { entry.value is not :logical(true) | :malformed(_) }
  }
}

// Whether these are no integers, or else no malformed card leaves what they stand for in doubt.
pub spec fn is_beyond_doubt(cards: [Card], number: Int, values: Values) -> Bool {
  if values is :integers(_) | :unsigned(_) | :scaled(_) {
    is_sound(cards, "TZERO{number}")
      and is_sound(cards, "TSCAL{number}")
      and is_sound(cards, "TNULL{number}")
  }
}

// ## What a column's bytes stand for

// Whether these elements store this column, as far as integers go.
pub spec fn Coding.means(self, element: Element, bytes: [u8], found: Column) -> Bool {
  match found.values {
    :integers(_) | :unsigned(_) | :scaled(_) => @gives(element, bytes, found)
    else => form.width_of(element) is none
  }
}

// Whether integers are only taken for scaled ones where the header does more than add an offset.
pub spec fn Coding.allows(self, values: Values) -> Bool {
  if values is :scaled(_) { @zero is none }
}

// Whether a reader is sure to take plain integers for that, and not for scaled ones.
pub spec fn Coding.is_plain_for(self, values: Values) -> Bool {
  if values is :integers(_) | :unsigned(_) { @zero is not none }
}

// Whether TNULL is there and stands for the column's chosen marker, if it has one.
pub spec fn Coding.marks(self, source: Column) -> Bool {
  chosen = source.marker else return true
  null = @null else return false
  match source.values {
    :integers(_) | :unsigned(_) => @zero is some(zero) and null + zero == chosen
    :scaled(_) => null == chosen
    else => false
  }
}

// Whether these elements are integers that stand for just this column's values and gaps. A scaled
// column's values are the stored integers themselves.
pub spec fn Coding.gives(self, element: Element, bytes: [u8], found: Column) -> Bool {
  width = form.width_of(element) else return false
  bytes.size == found.values.size() * width.size and every i in 0..found.values.size() {
    stored = integers.stored_at(bytes, width, i)
    found.is_missing(i) == (@null == stored)
      and (found.is_missing(i) or @stands_for(stored, found.values, i))
  }
}

spec fn Coding.stands_for(self, stored: Int, values: Values, index: Int) -> Bool {
  if values is :scaled(_) { return values.integer_at(index) == stored }
  if @zero is some(zero) { values.integer_at(index) == stored + zero }
}

// Whether none of the standard's integer types is narrower than this element, and could hold the
// column. Each comes signed and unsigned, but a scaled column has no TZERO to spare for that.
pub spec fn is_narrowest(element: Element, source: Column) -> Bool {
  width = form.width_of(element) else return true
  every other: Format {
    (start, end) = range_of(other)
    if (other.zero == 0 or source.values is not :scaled(_)) and fits(source, start, end) {
      width.size <= other.width.size
    }
  }
}

// The standard's ranges, written out again so that the claims don't depend on the code's tables.
pub spec fn range_of(format: Format) -> (Int, Int) {
  match format {
    :unsigned_8 => (0, 1 << 8)
    :signed_8 => (-(1 << 7), 1 << 7)
    :unsigned_16 => (0, 1 << 16)
    :signed_16 => (-(1 << 15), 1 << 15)
    :unsigned_32 => (0, 1 << 32)
    :signed_32 => (-(1 << 31), 1 << 31)
    :unsigned_64 => (0, 1 << 64)
    :signed_64 => (-(1 << 63), 1 << 63)
  }
}

// Whether `start..end` has a place for every value, and one to spare if any is missing. With a
// chosen marker, that's the place that has to be spare, even if none is missing.
pub spec fn fits(source: Column, start: Int, end: Int) -> Bool {
  indexes = source.values.size()
  (every i in 0..indexes {
    source.is_missing(i) or (source.values.integer_at(i) is some(value) and start <= value < end)
  })
    and match source.marker {
      some(chosen) => start <= chosen < end and is_spare(source, chosen)
      none => if source.missing.has(true) {
        any spare in start..end { is_spare(source, spare) }
      }
    }
}

// Whether no reading has this value.
pub spec fn is_spare(source: Column, value: Int) -> Bool {
  every i in 0..source.values.size() {
    source.is_missing(i) or source.values.integer_at(i) != value
  }
}

// ## The cards that a table depends on

// Whether `declared_by` may go by this keyword.
pub spec fn is_table_keyword(keyword: [u8]) -> Bool {
  keyword is "NAXIS1" | "NAXIS2" | "PCOUNT" | "THEAP" | "TFIELDS"
    or any number: Size { is_column_keyword(keyword, number) }
}

pub spec fn is_column_keyword(keyword: [u8], number: Int) -> Bool {
  keyword == "TFORM{number}"
    or keyword == "TNULL{number}"
    or keyword == "TZERO{number}"
    or keyword == "TSCAL{number}"
}

// Whether the cards say nothing of how the table or any other column is stored.
pub spec fn are_for_column(cards: [Card], number: Int) -> Bool {
  every entry in cards {
    is_followed(entry)
      and (is_column_keyword(entry.keyword, number) or not is_table_keyword(entry.keyword))
  }
}

// Whether the card is known to come back from a file, where that matters to `declared_by`. A real
// isn't, so it may only be part of a scaling.
pub spec fn is_followed(entry: Card) -> Bool {
  not is_table_keyword(entry.keyword)
    or spelling.is_simple(entry)
    or (entry.value is :real(_)
      and (entry.keyword.starts_with("TZERO") or entry.keyword.starts_with("TSCAL")))
}

// ## Where a column's bytes are

// Whether the columns add up to a row, and the data is the rows and then the heap.
pub spec fn Declared.matches(self, area: [u8]) -> Bool {
  @row_size == row_size_of(@forms)
    and 0 <= @rows
    and @row_size * @rows <= @heap_start <= @heap_end
    and @heap_end == area.size
}

pub spec fn Declared.heap(self, area: [u8]) -> [u8] { between(area, @heap_start, @heap_end) }

// A column's form, and its share of each row.
pub spec data Field { form: Form, rows: Int, cells: [u8] }

pub spec fn Declared.field(self, area: [u8], index: Int) -> Field {
  require 0 <= index < @forms.size

  start = row_size_of(@forms[..index])
  end = start + @forms[index].cell_size()
  Field {
    form: @forms[index],
    rows: @rows,
    cells: cells_of(between(area, 0, @row_size * @rows), @rows, @row_size, start, end),
  }
}

// A column's form, and its share of each row in these ranges.
pub spec fn Declared.chosen_field(self, area: [u8], index: Int, ranges: [RowRange]) -> Field {
  require 0 <= index < @forms.size

  start = row_size_of(@forms[..index])
  end = start + @forms[index].cell_size()
  Field {
    form: @forms[index],
    rows: count_of(ranges),
    cells: chosen_cells(between(area, 0, @row_size * @rows), ranges, @row_size, start, end),
  }
}

// Whether each of its lists is empty, or lies inside a heap of this size.
pub spec fn Field.has_lists_inside(self, heap_size: Int) -> Bool {
  if @form.placement is :in_heap(descriptor) {
    every row in 0..@rows {
      heap.is_inside(@cells, descriptor, row, @form.element, heap_size)
    }
  }
}

// Whether its lists lie in this stretch of the heap, in order and without overlapping.
pub spec fn Field.has_lists_in(self, start: Int, end: Int) -> Bool {
  if @form.placement is :in_heap(descriptor) {
    every row in 0..@rows {
      offset = offset_at(@cells, descriptor, row)
      start <= offset
        and @list_end(descriptor, row) <= end
        and every earlier in 0..row { @list_end(descriptor, earlier) <= offset }
    }
  }
}

// Whether all of its lists end before any of the other's starts.
pub spec fn Field.comes_before(self, other: Field) -> Bool {
  if @form.placement is :in_heap(descriptor) and other.form.placement is :in_heap(others) {
    every row in 0..@rows {
      every other_row in 0..other.rows {
        @list_end(descriptor, row) <= offset_at(other.cells, others, other_row)
      }
    }
  }
}

pub spec fn Field.list_end(self, descriptor: Descriptor, row: Int) -> Int {
  offset_at(@cells, descriptor, row)
    + bytes_needed(@form.element, count_at(@cells, descriptor, row))
}

// Whether this is how many elements each row has.
pub spec fn Field.has_shape(self, shape: Shape) -> Bool {
  match @form.placement {
    :repeated(count) => shape == :fixed(count)
    :in_heap(descriptor) => {
      shape is :lists(lengths)
        and lengths.size == @rows
        and every row, length in lengths { length == count_at(@cells, descriptor, row) }
    }
  }
}

// Its elements' bytes, row after row.
pub spec fn Field.bytes(self, heap_bytes: [u8]) -> [u8] {
  match @form.placement {
    :repeated(_) => @cells
    :in_heap(descriptor) => lists_of(heap_bytes, @cells, descriptor, @form.element, @rows)
  }
}

// Whether it stores this column. A text column's shape counts texts, and isn't covered.
pub spec fn Field.means(self, heap_bytes: [u8], coding: Coding, found: Column) -> Bool {
  @has_lists_inside(heap_bytes.size)
    and (@form.element == :character or @has_shape(found.shape))
    and coding.means(@form.element, @bytes(heap_bytes), found)
}

// Whether the data after a header that declares this stores this table.
pub spec fn Declared.means(self, area: [u8], found: Table) -> Bool {
  @matches(area)
    and @rows == found.rows
    and @forms.size == found.columns.size
    and @codings.size == found.columns.size
    and every index, each in found.columns {
      @field(area, index).means(@heap(area), @codings[index], each)
    }
}

// The same, and no column of plain integers is taken for a scaled one.
pub spec fn Declared.is_read_as(self, area: [u8], found: Table) -> Bool {
  @means(area, found) and every index, each in found.columns { @codings[index].allows(each.values) }
}

// Whether these rows of the column at this index are read as this.
pub spec fn Declared.is_chosen_as(
  self,
  area: [u8],
  index: Int,
  ranges: [RowRange],
  found: Column,
) -> Bool {
  0 <= index < @forms.size
    and @codings.size == @forms.size
    and @chosen_field(area, index, ranges).means(@heap(area), @codings[index], found)
    and @codings[index].allows(found.values)
}

// Whether it stores this table as the library promises to: a reader is sure to take plain
// integers for that, each chosen marker is declared, and no two lists overlap.
pub spec fn Declared.keeps(self, area: [u8], source: Table) -> Bool {
  @means(area, source) and every index, each in source.columns {
    field = @field(area, index)
    @codings[index].is_plain_for(each.values)
      and @codings[index].marks(each)
      and is_narrowest(field.form.element, each)
      and field.has_lists_in(0, @heap_end - @heap_start)
      and every earlier in 0..index { @field(area, earlier).comes_before(field) }
  }
}

// The bytes from `start` to `end` of each of the first rows.
pub spec fn cells_of(area: [u8], rows: Int, row_size: Int, start: Int, end: Int) -> [u8] {
  if rows <= 0 { return [] }
  at = (rows - 1) * row_size
  cells_of(area, rows - 1, row_size, start, end) + between(area, at + start, at + end)
}

// The bytes from `start` to `end` of each row in these ranges, one range after another.
pub spec fn chosen_cells(
  area: [u8],
  ranges: [RowRange],
  row_size: Int,
  start: Int,
  end: Int,
) -> [u8] {
  range = ranges.last() else return []
  chosen_cells(area, ranges[..ranges.size - 1], row_size, start, end)
    + cells_between(area, range.first - 1, range.last, row_size, start, end)
}

// The same for the rows in `first..after`, which count from 0.
pub spec fn cells_between(
  area: [u8],
  first: Int,
  after: Int,
  row_size: Int,
  start: Int,
  end: Int,
) -> [u8] {
  decreases max(after - first, 0)

  if after <= first { return [] }
  at = (after - 1) * row_size
  cells_between(area, first, after - 1, row_size, start, end) + between(area, at + start, at + end)
}

// The lists that the first descriptors name, one after another.
pub spec fn lists_of(
  heap_bytes: [u8],
  cells: [u8],
  descriptor: Descriptor,
  element: Element,
  rows: Int,
) -> [u8] {
  if rows <= 0 { return [] }
  offset = offset_at(cells, descriptor, rows - 1)
  size = bytes_needed(element, count_at(cells, descriptor, rows - 1))
  lists_of(heap_bytes, cells, descriptor, element, rows - 1)
    + between(heap_bytes, offset, offset + size)
}

pub spec fn between(bytes: [u8], start: Int, end: Int) -> [u8] {
  if 0 <= start <= end <= bytes.size { bytes[start..end] } else { [] }
}
