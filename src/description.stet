// Says what a table holds, from its header alone.

import ./card { Card }
import ./column { Column }
import ./layout { Heading, Layout }
import ./part
import ./problem { Problem }
import ./row_choice { Rows }
import ./standard
import ./table_reader { Allowance, read_column }

// Which of its Values a column is read as. `integers` covers `unsigned` too, since only the values
// can tell those apart.
pub type Kind = integers | scaled | reals | complex | logicals | bits | texts

// What each row has of a column.
pub data Cells {
  kind: Kind,
  // How many values that is, or none if each row has a list of its own length.
  count: Size?,
}

pub type Contents =
  | readable(Cells)
  // The column's own cards would refuse any selection that has it.
  | refused(Problem)

pub data ColumnDescription {
  // The name and the unit are empty if they're absent, or can't be read.
  name: Text,
  unit: Text,
  comment: Text,
  contents: Contents,
}

pub data Description {
  // The cards that `read_table` would return.
  cards: List<Card>,
  rows: Size,
  columns: List<ColumnDescription>,
}

// Describes the table that starts at this byte of the file. Its data has to be there, but isn't
// read.
export fn describe_table(file: [u8], start: Int) -> Description fails Problem {
  claim terminates
  claim if succeeds {
    part.read_part(file, start) returns found and standard.is_uncompressed(found.cards)
  }

  heading = layout.read_heading(file, start)
  laid = layout.lay_out(heading, file)
  columns = List.filled_by(heading.forms.size, index => {
    number = index + 1
    ColumnDescription {
      name: heading.readable_text("TTYPE{number}") else "",
      unit: heading.readable_text("TUNIT{number}") else "",
      comment: heading.keywords.comment("TTYPE{number}"),
      contents: contents_of(heading, laid, index),
    }
  })

  Description { cards: heading.own_cards(), rows: laid.rows, columns }
}

// Reading none of a column's rows goes by its cards alone, and just as any selection would.
fn contents_of(heading: Heading, laid: Layout, index: Size) -> Contents {
  proved require laid.has_room_for(heading.forms) and index < heading.forms.size

  var allowance = Allowance { left: 0 }
  empty = read_column(heading, laid, index, Rows.empty(laid.rows), edit allowance) catch problem {
    return :refused(problem)
  }

  :readable(cells_of(empty))
}

fn cells_of(source: Column) -> Cells {
  kind: Kind = match source.values {
    :integers(_) | :unsigned(_) => :integers
    :scaled(_) => :scaled
    :reals(_) => :reals
    :complex(_) => :complex
    :logicals(_) => :logicals
    :bits(_) => :bits
    :texts(_) => :texts
  }

  Cells { kind, count: if source.shape is :fixed(count) { count } else { none } }
}
