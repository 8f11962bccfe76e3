// The rules about two calls: writing a table and then reading it, in any file that has the table's
// bytes at some place, and reading a table whole and in part.

import ./src/column { Column, Table }
import ./src/header
import ./src/form
import ./src/integers
import ./src/part
import ./src/row_choice { RowRange, count_of, row_at }
import ./src/selection { ColumnChoice, read_selection }
import ./src/standard { Coding, Declared, Field }
import ./src/table_reader { read_table }
import ./src/table_writer { write_table }

// Every integer comes back exactly, in its own column and row, and just the missing ones come back
// as missing.
// - That the table isn't refused when it's read is only tested.
// - So is the fact that a scaled column is read as scaled, which depends on the reals in its
//   header.
pub proof fn integers_come_back(source: Table, file: [u8], start: Size, max_values: Int) {
  claim if write_table(source) returns written
      and is_at(file, written, start)
      and part.read_part(file, start) returns _
      and read_table(file, start, max_values) returns back {
    back.rows == source.rows
      and back.columns.size == source.columns.size
      and every index, each in source.columns { has_come_back(each, back.columns[index]) }
  }

  if write_table(source) returns written
      and is_at(file, written, start)
      and part.read_part(file, start) returns found
      and read_table(file, start, max_values) returns back {
    declared = standard.declared_by(found.cards) else never
    prove header.read(file[start..]) returns _
    prove header.read(file[start..]) is some((cards, size))
      and identical(cards, found.cards)
      and table_writer.is_table(cards, size, file[start..], written, source)

    area = found.area_in(file)
    prove declared.keeps(area, source) and declared.is_read_as(area, back)
    prove every index, each in source.columns { has_come_back(each, back.columns[index]) } by {
      columns_are_alike(
        declared.field(area, index),
        declared.heap(area),
        declared.codings[index],
        each,
        back.columns[index],
      )
    }
  }
}

spec fn has_come_back(source: Column, back: Column) -> Bool {
  match source.values {
    :integers(_) | :unsigned(_) =>
      back.values is :integers(_) | :unsigned(_) and has_same_integers(source, back)
    :scaled(_) => if back.values is :scaled(_) { has_same_integers(source, back) }
    else => true
  }
}

spec fn has_same_integers(source: Column, back: Column) -> Bool {
  back.shape == source.shape
    and back.values.size() == source.values.size()
    and every i in 0..source.values.size() {
      back.is_missing(i) == source.is_missing(i)
        and (source.is_missing(i) or back.values.integer_at(i) == source.values.integer_at(i))
    }
}

spec fn is_at(file: [u8], written: [u8], start: Int) -> Bool {
  0 <= start <= file.size and written.is_prefix_of(file[start..])
}

// The same bytes can't mean two different columns of integers.
proof fn columns_are_alike(field: Field, heap: [u8], coding: Coding, source: Column, back: Column) {
  require field.means(heap, coding, source) and coding.is_plain_for(source.values)
  require field.means(heap, coding, back) and coding.allows(back.values)
  claim has_come_back(source, back)
}

// In a table that's written, a program that only looks for the chosen marker finds it in every gap,
// and in no reading. That a good table isn't refused is only tested.
pub proof fn just_the_gaps_have_the_marker(source: Table, file: [u8]) {
  claim if write_table(source) returns written
      and written.is_prefix_of(file)
      and header.read(file) returns found {
    found is some((cards, size))
      and standard.declared_by(cards) is some(declared)
      and declared.forms.size == source.columns.size
      and declared.codings.size == source.columns.size
      and every index, each in source.columns {
        area = standard.between(file, size, size + declared.heap_end)
        is_marked(declared.field(area, index), declared.heap(area), declared.codings[index], each)
      }
  }
}

// This goes by the stored numbers and TZERO, and not by TNULL.
spec fn is_marked(field: Field, heap: [u8], coding: Coding, source: Column) -> Bool {
  chosen = source.marker else return true
  width = form.width_of(field.form.element) else return false
  zero = (if source.values is :scaled(_) { some(0) } else { coding.zero }) else return false
  every i in 0..source.values.size() {
    source.is_missing(i) == (integers.stored_at(field.bytes(heap), width, i) + zero == chosen)
  }
}

// In a column of integers, each row of a selection has the length, the gaps and the values that the
// whole table has in the row that was asked for.
// - The values are left out if the column is scaled, or gives its TZERO or TSCAL as a real.
// - That a name chooses the right column, and that the selection isn't refused, are only tested.
pub proof fn selections_match_the_whole(
  file: [u8],
  start: Int,
  columns: [ColumnChoice],
  rows: [RowRange],
  whole_limit: Int,
  chosen_limit: Int,
) {
  claim if part.read_part(file, start) returns found
      and read_table(file, start, whole_limit) returns whole
      and read_selection(file, start, columns, rows, chosen_limit) returns chosen {
    standard.declared_by(found.cards) is some(declared)
      and declared.codings.size == whole.columns.size
      and chosen.rows == count_of(rows)
      and chosen.columns.size == columns.size
      and every at, each in chosen.columns {
        any index in 0..whole.columns.size {
          columns[at].admits(index)
            and has_rows_of(each, whole.columns[index], rows, declared.codings[index])
        }
      }
  }

  if part.read_part(file, start) returns found
      and read_table(file, start, whole_limit) returns whole
      and read_selection(file, start, columns, rows, chosen_limit) returns chosen {
    declared = standard.declared_by(found.cards) else never
    area = found.area_in(file)
    prove every at, each in chosen.columns {
      every index in 0..whole.columns.size {
        if declared.is_chosen_as(area, index, rows, each) {
          has_rows_of(each, whole.columns[index], rows, declared.codings[index])
        }
      }
    } by {
      rows_are_alike(declared, area, index, rows, each, whole)
    }
  }
}

spec fn has_rows_of(chosen: Column, whole: Column, rows: [RowRange], coding: Coding) -> Bool {
  if whole.values is :integers(_) | :unsigned(_) | :scaled(_) {
    every position in 0..count_of(rows) {
      coding.has_same_row(chosen, position, whole, row_at(rows, position) - 1)
    }
  }
}

proof fn rows_are_alike(
  declared: Declared,
  area: [u8],
  index: Int,
  rows: [RowRange],
  chosen: Column,
  whole: Table,
) {
  require declared.is_read_as(area, whole) and row_choice.are_inside(rows, declared.rows)
  require declared.is_chosen_as(area, index, rows, chosen)
  claim has_rows_of(chosen, whole.columns[index], rows, declared.codings[index])

  source = whole.columns[index]
  coding = declared.codings[index]
  if source.values is :integers(_) | :unsigned(_) | :scaled(_) {
    prove every position in 0..count_of(rows) {
      coding.has_same_row(chosen, position, source, row_at(rows, position) - 1)
    } by {
      standard.chosen_cell_is_shared(declared, area, index, rows, position)
      standard.shared_cells_are_alike(
        declared.heap(area),
        coding,
        declared.chosen_field(area, index, rows),
        chosen,
        position,
        declared.field(area, index),
        source,
        row_at(rows, position) - 1,
      )
    }
  }
}
