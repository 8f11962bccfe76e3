// Reads a binary table out of a file's bytes (FITS 4.0, section 7.3).

import ./column { Column, Table }
import ./decoder { Stored }
import ./form { Form }
import ./header { Keywords }
import ./part
import ./problem { Problem }

// How many more values the caller has room for.
type Allowance { left: Int }

fn Allowance.spend(edit self, count: Size) fails Problem {
  if count > @left { fail Problem(:over_limit, "max_values") }
  @left -= count
}

// Reads the table that starts at this byte of the file.
//
// A small file can stand for a great many values, so it fails before it would make more than
// `max_values` of them.
export fn read_table(file: [u8], start: Int, max_values: Int) -> Table fails Problem {
  found = part.read_part(file, start)
  if found.kind != :binary_table { fail Problem(:not_a_table, "byte {start}") }

  keywords = Keywords(found.cards)
  for (keyword, needed) in [("BITPIX", 8), ("NAXIS", 2), ("GCOUNT", 1)] {
    if keywords.integer(keyword) != some(needed) { fail Problem(:bad_value, keyword) }
  }

  forms = read_forms(keywords)
  rows = keywords.count("NAXIS2")
  row_size = keywords.count("NAXIS1")
  if forms.sum(layout => i128(layout.cell_size())) != row_size {
    fail Problem(:bad_value, "NAXIS1")
  }

  area = file[found.data_start..found.data_start + found.data_size]
  var allowance = Allowance { left: max_values }, columns = List<Column>(), offset: Size = 0
  for index, layout in forms {
    number = index + 1
    end = Size.of(offset + layout.cell_size()) else fail Problem(:bad_value, "NAXIS1")
    shape: column.Shape = :fixed(layout.repeat)
    allowance.spend(shape.total(rows) else fail Problem(:too_large, "column {number}"))
    cells = gather(area, rows, row_size, offset, end)
    decoded =
      decoder.decode(Stored { number, element: layout.element, shape, bytes: cells }, keywords)
    columns.push(Column {
      ..decoded,
      name: keywords.text("TTYPE{number}") else "",
      unit: keywords.text("TUNIT{number}") else "",
      comment: keywords.comment("TTYPE{number}"),
    })

    offset = end
  }

  Table {
    cards: found.cards.filter(entry => not header.is_structural(entry.keyword)),
    rows,
    columns,
  }
}

fn read_forms(keywords: Keywords) -> List<Form> fails Problem {
  var forms = List<Form>()
  for number in 1..=keywords.count("TFIELDS") {
    keyword = "TFORM{number}"
    code = keywords.text(keyword) else fail Problem(:missing_keyword, keyword)
    forms.push(form.parse(code) else fail Problem(:bad_value, keyword))
  }

  forms
}

// Returns the bytes from `start` to `end` of each row.
fn gather(area: [u8], rows: Size, row_size: Size, start: Size, end: Size) -> List<u8> {
  var cells = List<u8>()
  if start == end { return cells }  // Rows that take no bytes can be too many to count through.

  var rest = area
  for _ in 0..rows {
    row = rest.slice(0, row_size) else panic("the part's size allows for every row")
    cells.extend(row.slice(start, end) else panic("the columns add up to a row"))
    rest = rest[row_size..]
  }

  cells
}
