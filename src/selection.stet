// Reads some of a table's columns and rows, and leaves the rest of the file untouched.

import ./column { Column, Table }
import ./keyword_rules
import ./layout { Heading }
import ./part
import ./problem { Problem }
import ./row_choice { RowRange, Rows }
import ./standard
import ./table_reader { Allowance, read_column, values_in }

pub type ColumnChoice =
  // The first column with this name. As the standard asks, case is ignored.
  | name(Text)
  // The first column is number 1.
  | number(Int)

// Whether it may stand for the column at this position, from 0. Claims don't follow names.
pub spec fn ColumnChoice.admits(self, index: Int) -> Bool {
  if self is :number(number) { index == number - 1 }
}

// Reads these columns and ranges of rows, in the order given, from the table that starts at this
// byte of the file. A row may be chosen more than once, but a column may not.
//
// A fault in a cell, or in a column's own cards, only matters if that's chosen. `max_values` counts
// the values that are returned, as it does for `read_table`. A card such as TDISP3 takes its
// column's new number, or goes if that column isn't chosen. README.md lists those cards.
export fn read_selection(
  file: [u8],
  start: Int,
  columns: [ColumnChoice],
  rows: [RowRange],
  max_values: Int,
) -> Table fails Problem {
  claim terminates
  claim if succeeds {
    every each in result.columns { each.is_whole(result.rows) }
  }

  claim if succeeds { values_in(result.columns) <= max(max_values, 0) }

  // Each column is one that was asked for in that place, as the file stores it in just those rows.
  claim if succeeds {
    part.read_part(file, start) returns found
      and standard.is_uncompressed(found.cards)
      and standard.declared_by(found.cards) is some(declared)
      and declared.matches(found.area_in(file))
      and row_choice.are_inside(rows, declared.rows)
      and result.rows == row_choice.count_of(rows)
      and result.columns.size == columns.size
      and every at, each in result.columns {
        any index in 0..declared.forms.size {
          columns[at].admits(index)
            and declared.is_chosen_as(found.area_in(file), index, rows, each)
            and standard.is_beyond_doubt(found.cards, index + 1, each.values)
        }
      }
  }

  heading = layout.read_heading(file, start)
  laid = layout.lay_out(heading, file)
  indexes = find_columns(heading, columns)
  chosen = Rows(rows, laid.rows)

  spec declared = standard.declared_by(heading.found.cards) else never
  spec area = heading.found.area_in(file)
  var allowance = Allowance { left: max_values, counts_lists_first: true }, read = List<Column>()
  for position, index in indexes {
    invariant read.size == position
    invariant values_in(read) <= max_values - allowance.left
    invariant every at, done in read {
      declared.is_chosen_as(area, indexes[at], rows, done)
        and standard.is_beyond_doubt(heading.found.cards, indexes[at] + 1, done.values)
    }

    read.push(read_column(heading, laid, index, chosen, edit allowance))
  }

  cards =
    keyword_rules.follow(heading.own_cards(), heading.forms.size, indexes, chosen.has_every_row())
  Table { cards, rows: chosen.count, columns: read }
}

// Returns each choice's position in the table, from 0.
fn find_columns(heading: Heading, choices: [ColumnChoice]) -> List<Size> fails Problem {
  claim if succeeds {
    result.size == choices.size
      and every at, index in result { index < heading.forms.size and choices[at].admits(index) }
  }

  names = List.filled_by(heading.forms.size, index => heading.readable_text("TTYPE{index + 1}"))
  var indexes = List<Size>()
  for choice in choices {
    (found, place) = match choice {
      :name(name) => (
        names.find_where(each => each is some(known) and known.equals_no_case_ascii(name)),
        "column {name}",
      )
      :number(number) =>
        (if 1 <= number <= names.size { some(number - 1) } else { none }, "column {number}")
    }

    index = found else fail Problem(:bad_selection, place)
    if indexes.has(index) { fail Problem(:bad_selection, place) }
    indexes.push(index)
  }

  indexes
}
