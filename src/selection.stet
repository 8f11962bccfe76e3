// Reads some of a table's columns and rows, and leaves the rest of the file untouched.

import ./column { Column, Table }
import ./column_cards
import ./layout { Heading }
import ./problem { Problem }
import ./row_choice { RowRange, Rows }
import ./table_reader { Allowance, read_column, values_in }

pub type ColumnChoice =
  // The first column with this name. As the standard asks, case is ignored.
  | name(Text)
  // The first column is number 1.
  | number(Int)

// Reads these columns and ranges of rows, in the order given, from the table that starts at this
// byte of the file. A row may be chosen more than once, but a column may not.
//
// A fault in a cell, or in a column's own cards, only matters if that's chosen. `max_values` counts
// the values that are returned, as it does for `read_table`. A card such as TDISP3 takes its
// column's new number, or goes if that column isn't chosen. README.md lists those cards.
export fn read_selection(
  file: [u8],
  start: Int,
  columns: [ColumnChoice],
  rows: [RowRange],
  max_values: Int,
) -> Table fails Problem {
  claim terminates
  claim if succeeds {
    every each in result.columns { each.is_whole(result.rows) }
  }

  claim if succeeds { values_in(result.columns) <= max(max_values, 0) }

  heading = layout.read_heading(file, start)
  laid = layout.lay_out(heading, file)
  indexes = find_columns(heading, columns)
  chosen = Rows(rows, laid.rows)

  var allowance = Allowance { left: max_values }, read = List<Column>()
  for index in indexes {
    // Each list counts as a value at least. Repeated rows could fill the memory with descriptors
    // before those were counted.
    if heading.forms[index].layout is :in_heap(_) { allowance.check(chosen.count) }
    read.push(read_column(heading, laid, index, chosen, edit allowance))
  }

  cards =
    column_cards.follow(heading.own_cards(), heading.forms.size, indexes, chosen.has_every_row())
  Table { cards, rows: chosen.count, columns: read }
}

// Returns each choice's position in the table, from 0.
fn find_columns(heading: Heading, choices: [ColumnChoice]) -> List<Size> fails Problem {
  claim if succeeds {
    result.size == choices.size and every index in result { index < heading.forms.size }
  }

  names = List.filled_by(heading.forms.size, index => heading.readable_text("TTYPE{index + 1}"))
  var indexes = List<Size>()
  for choice in choices {
    (found, place) = match choice {
      :name(name) => (
        names.find_where(each => each is some(known) and known.equals_no_case_ascii(name)),
        "column {name}",
      )
      :number(number) =>
        (if 1 <= number <= names.size { some(number - 1) } else { none }, "column {number}")
    }

    index = found else fail Problem(:bad_selection, place)
    if indexes.has(index) { fail Problem(:bad_selection, place) }
    indexes.push(index)
  }

  indexes
}
