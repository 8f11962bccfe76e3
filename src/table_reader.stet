// Reads a binary table out of a file's bytes (FITS 4.0, section 7.3).

import ./card { Card }
import ./column { Column, Table }
import ./decoder { Stored }
import ./form { Form }
import ./header { Keywords }
import ./heap
import ./part
import ./problem { Problem }
import ./scaling { Digits }
import ./standard { Field }

// How many more values the caller has room for.
type Allowance { left: Int }

fn Allowance.spend(edit self, count: Size) fails Problem {
  if count > @left { fail Problem(:over_limit, "max_values") }
  @left -= count
}

// Reads the table that starts at this byte of the file.
//
// Lists may share their storage, so a small file can stand for a great many values. It fails before
// it would make more than `max_values` of them. Each character of a text counts as one, and so
// does an empty list.
export fn read_table(file: [u8], start: Int, max_values: Int) -> Table fails Problem {
  claim terminates
  claim if succeeds {
    every each in result.columns { each.is_whole(result.rows) }
  }

  claim if succeeds { values_in(result.columns) <= max(max_values, 0) }

  // The table is the one that the file stores, and each list lies inside the heap that it declares.
  claim if succeeds {
    part.read_part(file, start) returns found
      and standard.declared_by(found.cards) is some(declared)
      and declared.is_read_as(found.area_in(file), result)
  }

  found = part.read_part(file, start)
  if found.kind != :binary_table { fail Problem(:not_a_table, "byte {start}") }

  keywords = Keywords(found.cards)
  check_value(keywords, "BITPIX", 8)
  check_value(keywords, "NAXIS", 2)
  check_value(keywords, "GCOUNT", 1)

  forms = read_forms(keywords)
  refuse_leading_zeros(found.cards, forms.size)
  rows = keywords.count("NAXIS2")
  row_size = keywords.count("NAXIS1")
  if forms.sum(each => i128(each.cell_size())) != row_size { fail Problem(:bad_value, "NAXIS1") }

  prove header.integer_of(found.cards, "NAXIS1") == row_size
  prove header.integer_of(found.cards, "NAXIS2") == rows
  prove header.integer_of(found.cards, "PCOUNT") is some(rest) and rest >= 0
  prove row_size * rows <= found.data_size
  area = file[found.data_start..found.data_start + found.data_size]
  areas = split_areas(area, row_size * rows, keywords)
  prove standard.declared_by(found.cards) is not none
  spec declared = standard.declared_by(found.cards) else never
  prove declared.forms == forms and declared.rows == rows and declared.row_size == row_size
  prove declared.matches(area)
  prove areas.rows == standard.between(area, 0, row_size * rows)
  prove areas.heap == declared.heap(area)

  written = Digits(file[start..found.data_start])
  var allowance = Allowance { left: max_values }, columns = List<Column>(), offset: Size = 0
  for index, each in forms {
    invariant offset == form.row_size_of(forms[..index])
    invariant columns.size == index
    invariant values_in(columns) <= max_values - allowance.left
    invariant index == 0 or values_in(columns) == 0 or allowance.left >= 0
    invariant every at, done in columns {
      declared.field(area, at).means(areas.heap, declared.codings[at], done)
        and declared.codings[at].allows(done.values)
    }

    number = index + 1
    end = offset + each.cell_size()
    prove end <= row_size
    cells = gather(areas.rows, rows, row_size, offset, end)
    stored = take_out(each, number, rows, cells, areas.heap, edit allowance)
    decoded = decoder.decode(stored, keywords, written)
    columns.push(Column {
      ..decoded,
      name: keywords.text("TTYPE{number}") else "",
      unit: keywords.text("TUNIT{number}") else "",
      comment: keywords.comment("TTYPE{number}"),
    })

    offset = end
  }

  text_axes = column.text_axes_keywords(columns)
  cards = found.cards.filter(entry => {
    not header.is_structural(entry.keyword) and not text_axes.has(entry.keyword)
  })

  Table { cards, rows, columns }
}

spec fn values_in(columns: [Column]) -> Int { columns.sum(each => each.values.size()) }

fn check_value(keywords: Keywords, keyword: Str, needed: Int) fails Problem {
  if keywords.integer(keyword) != some(needed) { fail Problem(:bad_value, keyword) }
}

fn read_forms(keywords: Keywords) -> List<Form> fails Problem {
  claim if succeeds {
    header.integer_of(keywords.cards, "TFIELDS") is some(count)
      and standard.forms_of(keywords.cards, count) == result
  }

  var forms = List<Form>()
  for number in 1..=keywords.count("TFIELDS") {
    invariant forms.size == number - 1 and standard.forms_of(keywords.cards, forms.size) == forms

    keyword = "TFORM{number}"
    code = keywords.text(keyword) else fail Problem(:missing_keyword, keyword)
    forms.push(form.parse(code) else fail Problem(:bad_value, keyword))
  }

  forms
}

// The standard doesn't allow a keyword such as TZERO01, so applying it would be a guess. Ignoring
// it would change the column's values without a word.
fn refuse_leading_zeros(cards: [Card], columns: Size) fails Problem {
  for entry in cards {
    for stem in ["TZERO", "TSCAL", "TNULL"] {
      if not entry.keyword.starts_with(stem) or not header.is_structural(entry.keyword) { continue }
      written = entry.written_keyword()
      if written.upper_ascii().strip_prefix("{stem}0")?.to_u64() is some(number)
          and 1 <= number <= columns {
        fail Problem(:bad_keyword, written)
      }
    }
  }
}

data Areas { rows: [u8], heap: [u8] }

// The heap starts at THEAP, or else straight after the rows. It ends with the data, so the padding
// is no part of it.
fn split_areas(area: [u8], rows_size: Size, keywords: Keywords) -> Areas fails Problem {
  heap_start = keywords.integer("THEAP") else rows_size
  if not (rows_size <= heap_start <= area.size) { fail Problem(:bad_value, "THEAP") }
  Areas { rows: area[..rows_size], heap: area[heap_start..] }
}

// Returns a column's elements. They're its cells, or else the lists that those describe.
fn take_out(
  of: Form,
  number: Size,
  rows: Size,
  take cells: List<u8>,
  heap_bytes: [u8],
  edit allowance: Allowance,
) -> Stored fails Problem {
  proved require cells.size == of.cell_size() * rows
  claim if succeeds { result.is_whole() and result.rows == rows }
  claim if succeeds {
    result.most_values() <= old allowance.left - allowance.left
      and (allowance.left >= 0 or allowance.left == old allowance.left)
  }

  spec field = Field { form: of, rows, cells: old cells }
  claim if succeeds {
    result.number == number
      and result.element == of.element
      and field.has_lists_inside(heap_bytes.size)
      and field.has_shape(result.shape)
      and result.bytes == field.bytes(heap_bytes)
  }

  element = of.element
  match of.layout {
    :repeated(count) => {
      allowance.spend(Size.of(i128(count) * rows) else fail Problem(:too_large, "column {number}"))
      Stored { number, element, rows, shape: :fixed(count), bytes: cells }
    }
    :in_heap(descriptor) => {
      spans = heap.read_spans(cells, descriptor, element, heap_bytes.size) catch outside {
        fail Problem(:outside_heap, "column {number}, row {outside.row + 1}")
      }

      // Lists may share their bytes, so they're all counted before any is copied.
      lengths = spans.map(span => span.count)
      for length in lengths { allowance.spend(max(length, 1)) }

      var bytes = List<u8>()
      for row, span in spans {
        invariant bytes.size == form.room_for(element, lengths[..row])
        invariant bytes == standard.lists_of(heap_bytes, cells, descriptor, element, row)

        bytes.extend(heap_bytes[span.start..span.end])
      }

      Stored { number, element, rows, shape: :lists(lengths), bytes }
    }
  }
}

// Returns the bytes from `start` to `end` of each row.
fn gather(area: [u8], rows: Size, row_size: Size, start: Size, end: Size) -> List<u8> {
  proved require area.size == row_size * rows and start <= end <= row_size
  claim result.size == (end - start) * rows
  claim result == standard.cells_of(area, rows, row_size, start, end)

  var cells = List<u8>()
  if start == end { return cells }  // Rows that take no bytes can be too many to count through.

  for row in 0..rows {
    cells.extend(area[row * row_size + start..row * row_size + end])
  }

  cells
}
