// Reads a binary table out of a file's bytes (FITS 4.0, section 7.3).

import ./column { Column, Table }
import ./decoder { Stored }
import ./form { Form }
import ./heap
import ./layout { Heading, Layout }
import ./part
import ./problem { Problem }
import ./row_choice { Rows }
import ./standard

// How many more values the caller has room for.
pub data Allowance {
  left: Int,
  // Whether a column needs room for a value in each of its lists before they're looked at. A
  // selection asks for that, since repeated rows could fill the memory with descriptors. A whole
  // table's are no larger than its file, so it names a list that's outside the heap first.
  counts_lists_first: Bool = false,
}

fn Allowance.check(self, count: Size) fails Problem {
  if count > @left { fail Problem(:over_limit, "max_values") }
}

fn Allowance.spend(edit self, count: Size) fails Problem {
  @check(count)
  @left -= count
}

// Reads the table that starts at this byte of the file.
//
// Lists may share their storage, so a small file can stand for a great many values. It fails before
// it would make more than `max_values` of them. Each character of a text counts as one, and so
// does an empty list.
export fn read_table(file: [u8], start: Int, max_values: Int) -> Table fails Problem {
  claim terminates
  claim if succeeds {
    every each in result.columns { each.is_whole(result.rows) }
  }

  claim if succeeds { values_in(result.columns) <= max(max_values, 0) }

  // The table is the one that the file stores, and each list lies inside the heap that it declares.
  // It isn't compressed, and no malformed card leaves its integers in doubt.
  claim if succeeds {
    part.read_part(file, start) returns found
      and standard.is_uncompressed(found.cards)
      and standard.declared_by(found.cards) is some(declared)
      and declared.is_read_as(found.area_in(file), result)
      and every at, each in result.columns {
        standard.is_beyond_doubt(found.cards, at + 1, each.values)
      }
  }

  heading = layout.read_heading(file, start)

  // Its column would be refused anyway, but a whole table names the header's first keyword such as
  // TZERO01 ahead of any fault in the layout's sizes or in an earlier column.
  if not heading.misnumbered.is_empty() {
    fail Problem(:bad_keyword, heading.misnumbered.value_at(0))
  }

  laid = layout.lay_out(heading, file)
  rows = Rows.all(laid.rows)

  spec declared = standard.declared_by(heading.found.cards) else never
  spec area = heading.found.area_in(file)
  var allowance = Allowance { left: max_values }, columns = List<Column>()
  for index in 0..heading.forms.size {
    invariant columns.size == index
    invariant values_in(columns) <= max_values - allowance.left
    invariant index == 0 or values_in(columns) == 0 or allowance.left >= 0
    invariant every at, done in columns {
      declared.field(area, at).means(laid.heap_bytes, declared.codings[at], done)
        and declared.codings[at].allows(done.values)
        and standard.is_beyond_doubt(heading.found.cards, at + 1, done.values)
    }

    proof standard.every_row_is_the_field(declared, area, index, rows.ranges)
    columns.push(read_column(heading, laid, index, rows, edit allowance))
  }

  Table { cards: heading.own_cards(), rows: laid.rows, columns }
}

pub spec fn values_in(columns: [Column]) -> Int { columns.sum(each => each.values.size()) }

// Reads these rows of the column at this position, which counts from 0.
pub fn read_column(
  heading: Heading,
  laid: Layout,
  index: Size,
  rows: Rows,
  edit allowance: Allowance,
) -> Column fails Problem {
  proved require laid.has_room_for(heading.forms) and index < heading.forms.size
  proved require rows.among == laid.rows
  claim if succeeds { result.is_whole(rows.count) }
  claim if succeeds {
    result.values.size() <= old allowance.left - allowance.left
      and (allowance.left >= 0 or allowance.left == old allowance.left)
  }

  claim if succeeds {
    coding = standard.coding_of(heading.keywords.cards, index + 1)
    field = laid.field(heading.forms[index], laid.offsets[index], rows.ranges)
    field.means(laid.heap_bytes, coding, result) and coding.allows(result.values)
  }

  claim if succeeds {
    standard.is_beyond_doubt(heading.keywords.cards, index + 1, result.values)
  }

  number = index + 1
  stored = take_out(heading, laid, index, rows, edit allowance)
  keywords = heading.keywords
  decoded = decoder.decode(stored, keywords, heading.written)
  Column {
    ..decoded,
    name: keywords.text("TTYPE{number}") else "",
    unit: keywords.text("TUNIT{number}") else "",
    comment: keywords.comment("TTYPE{number}"),
  }
}

// Returns a column's elements, which are its cells or else the lists that those describe. All of
// its values are counted here, and the order of the checks decides which problem is named first.
fn take_out(
  heading: Heading,
  laid: Layout,
  index: Size,
  rows: Rows,
  edit allowance: Allowance,
) -> Stored fails Problem {
  proved require laid.has_room_for(heading.forms) and index < heading.forms.size
  proved require rows.among == laid.rows
  claim if succeeds { result.is_whole() and result.rows.count == rows.count }
  claim if succeeds {
    result.most_values() <= old allowance.left - allowance.left
      and (allowance.left >= 0 or allowance.left == old allowance.left)
  }

  spec field = laid.field(heading.forms[index], laid.offsets[index], rows.ranges)
  claim if succeeds {
    result.number == index + 1
      and result.element == field.form.element
      and field.has_lists_inside(laid.heap_bytes.size)
      and field.has_shape(result.shape)
      and result.bytes == field.bytes(laid.heap_bytes)
  }

  (of, offset, number) = (heading.forms[index], laid.offsets[index], index + 1)
  if of.placement is :in_heap(_) and allowance.counts_lists_first { allowance.check(rows.count) }
  if heading.misnumbered.get(number) is some(keyword) { fail Problem(:bad_keyword, keyword) }

  // The cells are counted before they're copied, since they may be most of the file.
  if of.placement is :repeated(count) {
    total = Size.of(i128(count) * rows.count) else fail Problem(:too_large, "column {number}")
    allowance.spend(total)
  }

  element = of.element
  heap_bytes = laid.heap_bytes
  cells = rows.gather(laid.row_bytes, laid.row_size, offset, offset + of.cell_size())
  match of.placement {
    :repeated(count) => Stored { number, element, rows, shape: :fixed(count), bytes: cells }
    :in_heap(descriptor) => {
      spans = heap.read_spans(cells, descriptor, element, heap_bytes.size) catch outside {
        fail Problem(:outside_heap, decoder.cell_place(number, rows, outside.row))
      }

      // Lists may share their bytes, so they're all counted before any is copied.
      lengths = spans.map(span => span.count)
      for length in lengths { allowance.spend(max(length, 1)) }

      var bytes = List<u8>()
      for row, span in spans {
        invariant bytes.size == form.room_for(element, lengths[..row])
        invariant bytes == standard.lists_of(heap_bytes, cells, descriptor, element, row)

        bytes.extend(heap_bytes[span.start..span.end])
      }

      Stored { number, element, rows, shape: :lists(lengths), bytes }
    }
  }
}
