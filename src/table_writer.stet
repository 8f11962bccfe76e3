// Writes a binary table: its header, its rows and then its heap (FITS 4.0, section 7.3).

import ./block
import ./card { Card }
import ./card_writer
import ./column { Column, Table }
import ./encoder { Encoded }
import ./form { Form }
import ./header { integer_card }
import ./heap
import ./problem { Problem }
import ./standard

part proofs/table_writer

// A keyword such as TFORM999 has room for only three digits.
const max_columns = 999

// What a column puts in the file.
data Field {
  form: Form,
  // Its share of each row, one row after another.
  cells: List<u8>,
  // Its share of the heap, and the length of its longest list there.
  lists: List<u8> = [],
  longest: Size = 0,
}

spec fn Field.stored(self, rows: Int) -> standard.Field {
  standard.Field { form: @form, rows, cells: @cells }
}

// Returns a table as one whole part of a file, to go after the primary header or any later part.
export fn write_table(source: Table) -> List<u8> fails Problem {
  claim if succeeds { result.size > 0 and result.size % 2880 == 0 }

  if source.columns.size > max_columns { fail Problem(:too_many_columns, "TFIELDS") }
  header.refuse_structural(source.cards)
  text_axes = column.text_axes_keywords(source.columns)
  if source.cards.first_where(entry => text_axes.has(entry.keyword)) is some(entry) {
    fail Problem(:reserved_keyword, entry.keyword)
  }

  var fields = List<Field>(), column_cards = List<Card>(), heap_size: Size = 0
  for index, each in source.columns {
    invariant are_whole(fields, source.rows)

    number = index + 1
    encoded = encoder.encode(each, number, source.rows)
    storage_cards = encoded.cards
    field = field_for(encoded, source.rows, heap_size)
    heap_size = Size.of(heap_size + field.lists.size) else fail Problem(:too_large, "PCOUNT")
    column_cards += describe(each, number, field.form.code(field.longest)) + storage_cards
    fields.push(field)
  }

  row_size = Size.of(fields.sum(field => i128(field.form.cell_size())))
    else fail Problem(:too_large, "NAXIS1")
  required: List<Card> = [
    text_card("XTENSION", "BINTABLE"),
    integer_card("BITPIX", 8),
    integer_card("NAXIS", 2),
    integer_card("NAXIS1", row_size),
    integer_card("NAXIS2", source.rows),
    integer_card("PCOUNT", heap_size),
    integer_card("GCOUNT", 1),
    integer_card("TFIELDS", fields.size),
  ]

  var bytes = header.write(required + column_cards + source.cards)
  add_data(edit bytes, fields, source.rows)
  block.pad(edit bytes, 0)
  bytes
}

fn field_for(take encoded: Encoded, rows: Size, heap_start: Size) -> Field fails Problem {
  proved require encoded.shape.takes(rows, encoded.element, encoded.bytes.size)
  claim if succeeds {
    result.form.element == old encoded.element
      and result.cells.size == result.form.cell_size() * rows
      and result.stored(rows).has_shape(old encoded.shape)
      and result.stored(rows).has_lists_in(heap_start, heap_start + result.lists.size)
  }

  // Its descriptors lead back to its bytes, whatever is in the heap around them.
  claim if succeeds {
    every heap_bytes: List<u8> {
      if appears_at(heap_bytes, result.lists, heap_start) {
        result.stored(rows).bytes(heap_bytes) == old encoded.bytes
      }
    }
  }

  Encoded { element, shape, bytes, .. } = take encoded
  match shape {
    :fixed(count) => Field { form: Form { element, layout: :repeated(count) }, cells: bytes }
    :lists(lengths) => {
      heap_end = Size.of(heap_start + bytes.size) else fail Problem(:too_large, "PCOUNT")
      spans = heap.lay_out(lengths, element, heap_start, heap_end) else never
      (descriptor, cells) = heap.write_spans(spans)
      prove every heap_bytes: List<u8> {
        if appears_at(heap_bytes, bytes, heap_start) {
          standard.lists_of(heap_bytes, cells, descriptor, element, rows) == bytes
        }
      } by {
        lists_join_up(heap_bytes, cells, descriptor, element, lengths, heap_start, rows)
      }

      longest = lengths.max() else 0
      Field { form: Form { element, layout: :in_heap(descriptor) }, cells, lists: bytes, longest }
    }
  }
}

fn describe(source: Column, number: Int, code: Str) -> List<Card> fails Problem {
  var cards = List<Card>()
  if not source.name.is_empty() or not source.comment.is_empty() {
    cards.push(text_card("TTYPE{number}", source.name, source.comment))
  }

  cards.push(text_card("TFORM{number}", code))
  if not source.unit.is_empty() { cards.push(text_card("TUNIT{number}", source.unit)) }

  // The standard doesn't let these keywords be continued, so other programs would cut them short.
  for entry in cards {
    if card_writer.lines_of(entry).size > 1 { fail Problem(:too_long, entry.keyword) }
  }

  cards
}

fn text_card(keyword: Str, text: Str, comment: Str = "") -> Card {
  Card { keyword, value: :text(text), comment }
}

// Adds the rows, and then the heap.
fn add_data(edit bytes: List<u8>, fields: [Field], rows: Size) {
  proved require are_whole(fields, rows)
  claim (old bytes).is_prefix_of(bytes) and has_fields(bytes[old bytes.size..], fields, rows)

  add_rows(edit bytes, fields, rows)
  spec with_rows = bytes
  for index, field in fields {
    invariant bytes == with_rows + heap_of(fields[..index])

    bytes.extend(field.lists)
  }

  prove bytes[old bytes.size..] == rows_of(fields, rows) + heap_of(fields)
  proof fields_come_back(fields, rows)
}

fn add_rows(edit bytes: List<u8>, fields: [Field], rows: Size) {
  proved require are_whole(fields, rows)
  claim bytes == old bytes + rows_of(fields, rows)

  // Rows that take no bytes can be too many to count through.
  if fields.all(field => field.cells.is_empty()) {
    proof rows_have_one_size(fields, rows, rows)
    return
  }

  for row in 0..rows {
    invariant bytes == old bytes + rows_of(fields, row)

    for index, field in fields {
      invariant bytes == old bytes + rows_of(fields, row) + row_of(fields[..index], row)

      size = field.cells.size / rows
      bytes.extend(field.cells[row * size..(row + 1) * size])
    }
  }
}
