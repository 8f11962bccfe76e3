// Short ways to call the library, for the tests of several modules. A file's table is at byte 2880.

import ./column { Column, Table, Values }
import ./problem { Problem, Reason }
import ./row_choice { RowRange }
import ./samples { like_columns }
import ./selection { ColumnChoice, read_selection }
import ./table_reader { read_table }

// A gap has 0 in its place, as it does when it's read.
pub fn integer_column(name: Str, readings: [Int?], marker: Int? = none) -> Column {
  values: Values = :integers(readings.map(reading => reading else 0))
  Column { name, values, missing: readings.map(reading => reading is none), marker }
}

pub fn read_whole(file: [u8]) -> Table { read_table(file, 2880, 1000) }

// Reads a table that has one row and one column.
pub fn read_cell(code: Str, cards: [Str], cell: [u8]) -> Column {
  read_whole(like_columns(1, code, cell, cards)).columns[0]
}

// Takes the columns as in "TIME,3", and the rows as in "7,10-12".
pub fn select(file: [u8], columns: Str, rows: Str, max_values: Int = 1000) -> Table {
  choices: List<ColumnChoice> = items_of(columns).map(item => {
    if item.to_int() is some(number) { :number(number) } else { :name(item) }
  })

  ranges = items_of(rows).map(item => {
    (first, last) = item.cut('-')
    RowRange { first: first.to_int() else never, last: (last else first).to_int() else never }
  })

  read_selection(file, 2880, choices, ranges, max_values)
}

fn items_of(list: Str) -> List<Str> {
  if list.is_empty() { [] } else { list.split(',').list() }
}

pub fn refusal(file: [u8], columns: Str, rows: Str, max_values: Int = 1000) -> (Reason, Text)? {
  _ = select(file, columns, rows, max_values) catch Problem(problem) {
    return (problem.reason, problem.place)
  }

  none
}
