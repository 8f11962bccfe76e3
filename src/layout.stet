// Works out from a table's header where its cells are (FITS 4.0, section 7.3). A fault that's found
// here leaves every column in doubt.

import ./card { Card }
import ./form { Form }
import ./header { Keywords, integer_of }
import ./keyword_rules
import ./part { Part }
import ./problem { Problem }
import ./row_choice { RowRange }
import ./scaling { Digits }
import ./standard { Declared, Field }

// A table's header, with each column's form.
pub data Heading {
  found: Part,
  keywords: Keywords,
  written: Digits,
  forms: List<Form>,
  // By a column's number, the first keyword that gives that number with leading zeros. They're in
  // the header's order.
  misnumbered: Map<Size, Text>,
}

// Whether it's the header of an uncompressed binary table that lies inside the file.
pub spec fn Heading.is_in(self, file: [u8]) -> Bool {
  cards = @found.cards
  identical(@keywords.cards, cards)
    and @found.data_start + @found.data_size <= file.size
    and part.is_table_size(cards, @found.data_size)
    and standard.is_uncompressed(cards)
    and integer_of(cards, "BITPIX") == 8
    and integer_of(cards, "NAXIS") == 2
    and integer_of(cards, "GCOUNT") == 1
    and integer_of(cards, "TFIELDS") is some(count)
    and standard.forms_of(cards, count) == @forms
}

// Reads the header of the table that starts at this byte of the file.
pub fn read_heading(file: [u8], start: Int) -> Heading fails Problem {
  claim if succeeds { result.is_in(file) }
  claim if succeeds {
    part.read_part(file, start) returns found and identical(found, result.found)
  }

  found = part.read_part(file, start)
  if found.kind != :binary_table { fail Problem(:not_a_table, "byte {start}") }
  header.refuse_compressed(found.cards)

  keywords = Keywords(found.cards)
  check_value(keywords, "BITPIX", 8)
  check_value(keywords, "NAXIS", 2)
  check_value(keywords, "GCOUNT", 1)

  forms = read_forms(keywords)
  misnumbered = keyword_rules.find_misnumbered(found.cards, forms.size)
  written = Digits(file[start..found.data_start])
  Heading { found, keywords, written, forms, misnumbered }
}

fn check_value(keywords: Keywords, keyword: Str, needed: Int) fails Problem {
  if keywords.integer(keyword) != some(needed) { fail Problem(:bad_value, keyword) }
}

fn read_forms(keywords: Keywords) -> List<Form> fails Problem {
  claim if succeeds {
    integer_of(keywords.cards, "TFIELDS") is some(count)
      and standard.forms_of(keywords.cards, count) == result
  }

  var forms = List<Form>()
  for number in 1..=keywords.count("TFIELDS") {
    invariant forms.size == number - 1 and standard.forms_of(keywords.cards, forms.size) == forms

    keyword = "TFORM{number}"
    code = keywords.text(keyword) else fail Problem(:missing_keyword, keyword)
    forms.push(form.parse(code) else fail Problem(:bad_value, keyword))
  }

  forms
}

// Returns a name or a unit, which is empty if the header doesn't give it, or none if it can't be
// read.
pub fn Heading.readable_text(self, keyword: Str) -> Text? {
  (@keywords.text(keyword) catch _ { return none }) else ""
}

// Returns the cards that don't say how the table is stored.
pub fn Heading.own_cards(self) -> List<Card> {
  holds_texts = @forms.map(each => each.element == :character)
  @found.cards.filter(entry => {
    not keyword_rules.is_structural(entry.keyword)
      and not keyword_rules.is_text_axes(entry.keyword, holds_texts)
  })
}

// A table's data, where it lies in the file.
pub data Layout {
  rows: Size,
  row_size: Size,
  // Where each column starts in a row.
  offsets: List<Size>,
  row_bytes: [u8],
  heap_bytes: [u8],
}

// Whether each of these columns lies inside each row.
pub spec fn Layout.has_room_for(self, forms: [Form]) -> Bool {
  @row_bytes.size == @row_size * @rows
    and @offsets.size == forms.size
    and every index, offset in @offsets {
      offset == form.row_size_of(forms[..index]) and offset + forms[index].cell_size() <= @row_size
    }
}

// Whether it divides this data as a header that declares this does.
pub spec fn Layout.follows(self, declared: Declared, area: [u8]) -> Bool {
  declared.matches(area)
    and @rows == declared.rows
    and @row_size == declared.row_size
    and @row_bytes == standard.between(area, 0, @row_size * @rows)
    and @heap_bytes == declared.heap(area)
}

// These rows of a column that starts at this offset in each.
pub spec fn Layout.field(self, of: Form, offset: Int, ranges: [RowRange]) -> Field {
  Field {
    form: of,
    rows: row_choice.count_of(ranges),
    cells: standard.chosen_cells(@row_bytes, ranges, @row_size, offset, offset + of.cell_size()),
  }
}

pub fn lay_out(heading: Heading, file: [u8]) -> Layout fails Problem {
  proved require heading.is_in(file)
  claim if succeeds { result.has_room_for(heading.forms) }
  claim if succeeds {
    standard.declared_by(heading.found.cards) is some(declared)
      and declared.forms == heading.forms
      and result.follows(declared, heading.found.area_in(file))
  }

  Heading { found, keywords, forms, .. } = heading
  rows = keywords.count("NAXIS2")
  row_size = keywords.count("NAXIS1")
  offsets = offsets_of(forms, row_size) else fail Problem(:bad_value, "NAXIS1")

  // The heap starts at THEAP, or else straight after the rows. It ends with the data, so the
  // padding is no part of it.
  area = file[found.data_start..found.data_start + found.data_size]
  rows_size = row_size * rows
  heap_start = keywords.integer("THEAP") else rows_size
  if not (rows_size <= heap_start <= area.size) { fail Problem(:bad_value, "THEAP") }
  Layout { rows, row_size, offsets, row_bytes: area[..rows_size], heap_bytes: area[heap_start..] }
}

// Returns none unless the columns add up to a row.
fn offsets_of(forms: [Form], row_size: Size) -> List<Size>? {
  claim if result is some(offsets) {
    form.row_size_of(forms) == row_size
      and offsets.size == forms.size
      and every index, offset in offsets {
        offset == form.row_size_of(forms[..index]) and offset + forms[index].cell_size() <= row_size
      }
  }

  var offsets = List<Size>(), offset: Size = 0
  for each in forms {
    end = offset + each.cell_size()
    if end > row_size { return none }
    offsets.push(offset)
    offset = end
  }

  if offset == row_size { offsets } else { none }
}
